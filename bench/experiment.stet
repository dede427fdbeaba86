// Prepares an experiment's data as a caller would, and times each job. Its argument is the number
// of records. Each job's whole outcome has a checksum, so that two builds can be compared.

import parallel
import shuffle
import /tests/helpers/arguments
import /tests/helpers/scrambling { scrambled }
import ./stopwatch { Stopwatch, timed }

data WideRecord { id: u64, features: [F64; 7] }

// It reads the records on all threads, which the tests' fingerprint can't.
fn checksum<T>(records: [T], id: pure fn(T) -> u64) -> u64 {
  parallel.fold(
    records.size,
    64,
    u64(0),
    (edit sum, at) => { sum = sum +% id(records[at]) *% scrambled(at) },
    (edit sum, take later) => { sum = sum +% later },
  )
}

fn of_list(records: List<u64>) -> Text { checksum(records, record => record).hex(16) }

fn of_parts(parts: List<List<u64>>) -> Text {
  of_list(parts.map(part => checksum(part, record => record)))
}

// Returns a number that's strictly between 0 and 1.
fn uniform(index: Int, column: u64) -> F64 {
  (F64(Int(scrambled(index, column) >> 32)) + 0.5) / 4294967296.0
}

// The nth category's size is about in proportion to 1/n, and its code has nothing to do with n.
fn uneven_categories(size: Size, count: Size) -> List<u32> {
  log_of_range = F64(count + 1).ln()
  parallel.filled_by(size, index => {
    rank = (uniform(index, 1) * log_of_range).exp().to_int_clamped(1, count)
    u32(rank) *% 0x9e37_79b1
  })
}

// One weight in ten is zero, and the others follow a Pareto distribution.
fn long_tailed_weights(size: Size) -> List<F64> {
  parallel.filled_by(size, index => {
    if uniform(index, 2) < 0.1 { 0.0 } else { 1.0 / uniform(index, 3) }
  })
}

fn time_epochs(edit watch: Stopwatch, edit records: List<u64>) {
  for epoch in 1..=8 {
    (_, elapsed) = timed(() => shuffle.in_place(edit records, u64(epoch)))
    watch.report("epoch {epoch}, in place", elapsed, of_list(records))
  }

  for epoch in 9..=10 {
    watch.time("epoch {epoch}, as a copy", () => shuffle.shuffled(records, u64(epoch)), of_list)
  }
}

fn time_wide_shuffle(edit watch: Stopwatch, size: Size) {
  var records = parallel.filled_by(size, at => WideRecord { id: u64(at), features: [F64(at); 7] })
  (_, elapsed) = timed(() => shuffle.in_place(edit records, 11))
  watch.report("64-byte records, in place", elapsed, checksum(records, record => record.id).hex(16))
}

fn time_split(edit watch: Stopwatch, records: [u64], category_count: Size, shares: [Int]) {
  categories = uneven_categories(records.size, category_count)
  name = "split in {shares.size}, {category_count} categories"
  watch.time(name, () => shuffle.split(records, categories, shares, 12), of_parts)
}

fn time_samples(edit watch: Stopwatch, records: [u64]) {
  for percent in [1, 25] {
    count = records.size * percent / 100
    watch.time("sample of {percent}%", () => shuffle.sample(records, count, 13), of_list)
  }

  weights = long_tailed_weights(records.size)
  for percent in [1, 25] {
    count = records.size * percent / 100
    name = "weighted sample of {percent}%"
    watch.time(name, () => shuffle.weighted_sample(records, weights, count, 14), of_list)
  }
}

fn main() {
  size = arguments.record_count()
  var watch = Stopwatch.new(), records = parallel.filled_by(size, index => u64(index))
  time_epochs(edit watch, edit records)
  time_wide_shuffle(edit watch, size / 8)
  time_split(edit watch, records, 1000, [80, 10, 10])
  time_split(edit watch, records, 100_000, [1; 10])
  time_samples(edit watch, records)
  watch.print_total()
}
