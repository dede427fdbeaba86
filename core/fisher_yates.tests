import /tests/helpers/statistics { is_even, numbers_below }
import ./swaps { last_batched }

test "nothing is lost or repeated" (records: List<u8>, seed: u64) {
  var shuffled = copy records
  shuffle(edit shuffled, Stream.new(seed, :shuffling))
  expect shuffled.sorted() == records.sorted()
}

// Five records take one batch of three choices, and one single choice.
test "every order is equally likely" {
  var counts = Map<List<Int>, Int>()
  for seed in 0..12_000 {
    var records = numbers_below(5)
    shuffle(edit records, Stream.new(u64(seed), :shuffling))
    counts.increment(records)
  }

  expect is_even(counts.values(), 120)
}

test "records past the last batch are mixed in too" {
  var records = numbers_below(last_batched + 100)
  shuffle(edit records, Stream.new(1, :shuffling))
  expect records[last_batched..].all(record => record < last_batched)
}

test "runs of any sizes are shuffled as their records would be" (sizes: List<u8>, seed: u64) {
  runs = sizes.map(size => min(Int(size) % 64, tray_size))
  var records = numbers_below(runs.sum()).map(number => "{number}"), start = 0
  var out = List<Text>.filled(records.size, ""), slices = List<[Text]>()
  for size in runs {
    slices.push(records[start..start + size])
    start += size
  }

  shuffle_runs(slices, Stream.new(seed, :shuffling), edit out)
  shuffle(edit records, Stream.new(seed, :shuffling))
  expect out == records
}
