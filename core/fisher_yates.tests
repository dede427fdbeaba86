import ../tests/statistics { is_even, numbers_below }
import ./swaps { last_batched }

test "nothing is lost or repeated" (records: List<u8>, seed: u64) {
  var shuffled = copy records
  shuffle(edit shuffled, Stream.new(seed, :shuffling))
  expect shuffled.sorted() == records.sorted()
}

// Five records take one batch of three choices, and one single choice.
test "every order is equally likely" {
  var counts = Map<List<Int>, Int>()
  for seed in 0..12_000 {
    var records = numbers_below(5)
    shuffle(edit records, Stream.new(u64(seed), :shuffling))
    counts.increment(records)
  }

  expect is_even(counts.values(), 120)
}

test "records past the last batch are mixed in too" {
  var records = numbers_below(last_batched + 100)
  shuffle(edit records, Stream.new(1, :shuffling))
  expect records[last_batched..].all(record => record < last_batched)
}
