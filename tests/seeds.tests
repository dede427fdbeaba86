// Calls of different kinds can be given one seed, and their outcomes are unrelated.

import shuffle { grouped_split_indexes, order, split_indexes, weighted_indexes }
import ./helpers/statistics { is_even }

test "a grouped split is unrelated to the shuffle and the plain split from the same seed" {
  var counts = [0; 8]
  for seed in 0..1600 {
    by_group = grouped_split_indexes([0, 0], [0, 1], [1, 1], u64(seed))[0][0]
    plain = split_indexes([0, 0], [1, 1], u64(seed))[0][0]
    counts[4 * by_group + 2 * plain + order(2, u64(seed))[0]] += 1
  }

  expect is_even(counts, 8)
}

test "the order, a weighted sample and both splits from one seed are all unrelated" {
  var counts = Map<[Int; 4], Int>()
  for number in 0..3200 {
    seed = u64(number)
    counts.increment([
      order(2, seed)[0],
      weighted_indexes([1.0, 1.0], 1, seed)[0],
      split_indexes([0, 0], [1, 1], seed)[0][0],
      grouped_split_indexes([0, 0], [0, 1], [1, 1], seed)[0][0],
    ])
  }

  expect is_even(counts.values(), 16)
  expect counts.values().min() == 179 and counts.values().max() == 226
}
