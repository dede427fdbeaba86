// Outcomes that users' experiments depend on. If one changes, undo the change to the code.

import shuffle
import ./helpers/fingerprints { fingerprint }

test "a seed gives the order that it always has" {
  expect shuffle.order(10, 42) == [0, 2, 5, 3, 8, 7, 1, 6, 9, 4]
  expect fingerprint([shuffle.order(100_000, 42)]) == 7114981222007091806
}

test "the least and the greatest seed give the orders that they always have" {
  expect shuffle.order(10, 0) == [5, 2, 0, 7, 1, 8, 3, 9, 6, 4]
  expect shuffle.order(10, u64.max_value()) == [1, 0, 2, 5, 3, 9, 8, 4, 6, 7]
}

test "a seed gives the weighted sample that it always has" {
  weights = List.filled_by(100_000, index => F64(index % 7))
  expect fingerprint([shuffle.weighted_indexes(weights, 10_000, 42)]) == 6535471729164656770
}

test "a seed gives the split that it always has" {
  categories = List.filled_by(100_000, index => if index % 4 > 0 { -1 } else { index % 101 })
  parts = shuffle.split_indexes(categories, [7, 3, 1], 42)
  expect fingerprint(parts) == 16105447101091721314
}

test "a seed gives the grouped split that it always has" {
  categories = List.filled_by(100_000, index => if index % 4 > 0 { -1 } else { index % 101 })
  groups = List.filled_by(100_000, index => index * index % 30_011)
  parts = shuffle.grouped_split_indexes(categories, groups, [7, 3, 1], 42)
  expect fingerprint(parts) == 1417525009149694656
}

test "the README's shuffle, samples and split are what it says" {
  ids = [10, 11, 12, 13, 14, 15]
  expect shuffle.shuffled(ids, 7) == [11, 10, 13, 15, 14, 12]
  expect shuffle.sample(ids, 2, 7) == [11, 10]
  expect shuffle.weighted_sample(ids, [1.0, 0.0, 5.0, 1.0, 0.0, 2.0], 3, 7) == [12, 10, 15]

  animals = ["cat", "cat", "owl", "cat", "owl", "cat"]
  expect shuffle.split(ids, animals, [50, 50], 7) == [[11, 13, 14], [10, 12, 15]]
}

test "the README's grouped split is what it says" {
  findings = ["well", "well", "ill", "ill", "well", "well"]
  patients = ["Ann", "Bo", "Ann", "Cy", "Di", "Cy"]
  expect shuffle.grouped_split([10, 11, 12, 13, 14, 15], findings, patients, [50, 50], 7)
    == [[13, 14, 15], [10, 11, 12]]
}

test "the README's batches are what it says" {
  expect shuffle.worker_batches(12, batch_size: 2, worker_count: 3, worker: 1, seed: 7)
    == [[8, 2], [3, 0]]
}
