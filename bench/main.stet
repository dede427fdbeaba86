// Times each job beside a copy of the same records. Its argument is the number of records.

import parallel
import random
import shuffle
import /tests/helpers/arguments
import ./stopwatch { print_line, timed }

// Prints the best of three runs. `work` returns part of its result, so that it can't be skipped.
fn time<E>(name: Str, work: fn() -> u64 fails E) {
  var best = 24h, check: u64 = 0
  for _ in 0..3 {
    (outcome, elapsed) = timed(work)
    (best, check) = (min(best, elapsed), outcome)
  }

  print_line(name, best, "(check {check})")
}

fn first_batched(size: Size, batch_size: Int, worker_count: Int) -> u64 {
  u64(shuffle.worker_batches(size, batch_size, worker_count, 0, 1)[0][0])
}

fn main() {
  size = arguments.record_count()
  var records = parallel.filled_by(size, index => u64(index))
  time("copy, on one thread", () => records.list()[size / 2])
  time("copy, on all threads", () => parallel.map(records, record => record)[size / 2])
  time("shuffled", () => shuffle.shuffled(records, 1)[0])
  time("order", () => u64(shuffle.order(size, 1)[0]))
  time("worker_batches of 500, 1 of 8", () => first_batched(size, 500, 8))
  time("worker_batches of 500, alone", () => first_batched(size, 500, 1))
  time("worker_batches of 4, 1 of 8", () => first_batched(size, 4, 8))
  time("worker_batches of 1, alone", () => first_batched(size, 1, 1))
  time("sample of 1%", () => shuffle.sample(records, size / 100, 1)[0])
  time("sample of 50%", () => shuffle.sample(records, size / 2, 1)[0])

  weights = parallel.filled_by(size, index => F64(index % 100))
  time("weighted_sample of 1%", () => shuffle.weighted_sample(records, weights, size / 100, 1)[0])
  time("weighted_sample of 50%", () => shuffle.weighted_sample(records, weights, size / 2, 1)[0])

  categories = parallel.filled_by(size, index => u8(index % 10))
  time(
    "split in 3, with 10 categories",
    () => shuffle.split(records, categories, [8, 1, 1], 1)[0][0],
  )
  time("in_place", () => {
    shuffle.in_place(edit records, 1)
    records[0]
  })

  time("plain Fisher-Yates, on one thread", () => {
    var generator = random.new(1)
    generator.shuffle(edit records)
    records[0]
  })
}
