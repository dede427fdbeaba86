// The rules for samples, plain and weighted, as a caller sees them.

import shuffle { SampleError, sample, sample_indexes, shuffled, weighted_indexes, weighted_sample }
import ./helpers/statistics { fits, numbers_below }

test "a sample is the start of the shuffle" {
  records = numbers_below(each(10, 70_000)).map(number => "{number}")
  count = each(0, 1, records.size / 2, records.size)
  expect sample(records, count, 3) == shuffled(records, 3)[..count]
}

test "a sample can't be larger than its source" {
  expect sample([1, 2], 3, 0) fails :too_few_records(2)
  expect sample_indexes(0, 1, 0) fails :too_few_records(0)
  expect sample_indexes(0, 0, 0).is_empty()
  expect "{SampleError.too_few_records(2)}" == "the sample is too large: only 2 can be drawn"
}

test "a weighted sample can have each record with some weight once, and no others" (
  numbers: List<u8>,
  seed: u64,
) {
  weights = numbers.map(number => F64(number % 3))
  drawable = numbers_below(weights.size).filter(index => weights[index] != 0.0)
  expect weighted_indexes(weights, drawable.size, seed).sorted() == drawable
  expect weighted_indexes(weights, drawable.size + 1, seed) fails :too_few_records(available)
    and available == drawable.size
}

test "the first two draws follow the weights, at any scale" {
  scale = each(1.0, F64.from_bits(1), F64.max_value() / 4.0)
  weights = [1.0 * scale, 2.0 * scale, 3.0 * scale, 4.0 * scale]
  var pairs = [0; 16]
  for seed in 0..6000 {
    drawn = weighted_indexes(weights, 2, u64(seed))
    pairs[drawn[0] * 4 + drawn[1]] += 1
  }

  var counts = List<Int>(), chances = List<F64>()
  for first in 1..=4 {
    for second in 1..=4 {
      if first == second { continue }
      counts.push(pairs[(first - 1) * 4 + second - 1])
      chances.push(F64(first) / 10.0 * F64(second) / F64(10 - first))
    }
  }

  expect counts.sum() == 6000 and fits(counts, chances)
}

test "the least weight beats zero, and loses to the greatest" (seed: u64) {
  weights = [0.0, F64.from_bits(1), -0.0, F64.max_value(), 1.0]
  expect weighted_sample([10, 11, 12, 13, 14], weights, 3, seed) == [13, 14, 11]
}

test "if every weight is zero, only an empty sample can be drawn" {
  (records, weights) = ([10, 11, 12], [0.0, -0.0, 0.0])
  expect weighted_sample(records, weights, 0, 7).is_empty()
  expect weighted_sample(records, weights, 1, 7) fails :too_few_records(0)
  expect "{SampleError.too_few_records(0)}" == "the sample is too large: only 0 can be drawn"
}

test "a larger weighted sample begins with the smaller one" (seed: u64) {
  weights = List.filled_by(50, index => F64(index % 5))
  expect weighted_indexes(weights, 30, seed).starts_with(weighted_indexes(weights, 7, seed))
}

test "the first bad weight is reported, even if nothing is drawn" {
  bad = each(-1.0, 0.0 / 0.0, F64.infinity(), -F64.infinity())
  expect weighted_indexes([1.0, bad, bad], each(0, 1), 0) fails :bad_weight(1)
}

test "each record needs one weight" {
  expect weighted_sample([1, 2], [1.0], 1, 0) fails :sizes_differ
  expect weighted_sample([1], [1.0, 1.0], 1, 0) fails :sizes_differ
}

test "a refusal says what was wrong" {
  expect "{SampleError.bad_weight(3)}".contains("weight at index 3")
  expect "{SampleError.sizes_differ}".contains("one weight for each record")
}
