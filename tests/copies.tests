// How often the calls copy a record, which matters if records own much memory.

import shuffle {
  grouped_split, sample, sample_indexes, shuffled, split, weighted_indexes, weighted_sample,
}
import sim

test "one large record isn't copied once for each of the others" {
  size = 70_000
  var records = List<Text>.filled(size, "")
  records[0] = "x".repeat(100_000)
  (weights, categories) = (List.filled(size, 1.0), List.filled(size, 0))
  bytes = sim.bytes_allocated(() => {
    _ = shuffled(records, 1)
    _ = sample(records, size / 2, 1)
    _ = weighted_sample(records, weights, size / 2, 1)
    _ = split(records, categories, [3, 1], 1)
  })

  expect bytes < 100_000_000
}

test "a weighted sample of one document doesn't copy the others" {
  (documents, weights) = (List.filled(200, "x".repeat(100_000)), List.filled(200, 1.0))
  expect sim.bytes_allocated(() => { _ = weighted_sample(documents, weights, 1, 1) }) < 1_000_000
}

// They have 20 MB of text in all, and the first 200 have it all.
fn longest_first() -> List<Text> {
  List.filled_by(70_000, index => "x".repeat(if index < 200 { 100_000 } else { 0 }))
}

test "a sample of a twentieth of the documents takes less memory than all of them" {
  (documents, weights) = (longest_first(), List.filled(70_000, 1.0))
  expect sim.bytes_allocated(() => { _ = sample(documents, 3500, 1) }) < 20_000_000
  expect sim.bytes_allocated(() => { _ = weighted_sample(documents, weights, 3500, 1) })
    < 20_000_000
}

test "a split of documents that come longest first doesn't take many times their memory" {
  (documents, categories) = (longest_first(), List.filled(70_000, 0))
  expect sim.bytes_allocated(() => { _ = split(documents, categories, [1, 1], 1) }) < 100_000_000
}

const long_size = 1_000_000

// Lists of these sizes are shuffled whole, or in buckets, and a split's parts are filled both ways.
type ListSize = one | few | thousands | bucketed

table size_of(size: ListSize) -> Size {
  :one       => 1
  :few       => 20
  :thousands => 3000
  :bucketed  => 70_000
}

// Returns how many times a job copies the document at this index, by making just that one long.
fn copies_of<E>(index: Int, size: Size, job: fn([Text]) fails E) -> Int fails E {
  var documents = List<Text>.filled(size, "")
  when_short = sim.bytes_allocated(() => job(documents))
  documents[index] = "x".repeat(long_size)
  when_long = sim.bytes_allocated(() => job(documents))
  (when_long - when_short + long_size / 2) / long_size
}

test "a sample copies each record that it draws once, and no others" (
  list_size: ListSize,
  place: u32,
  percent: u8,
  seed: u64,
) {
  size = size_of(list_size)
  (index, count) = (Int(place) % size, size * (Int(percent) % 101) / 100)
  by_sample = copies_of(index, size, texts => { _ = sample(texts, count, seed) })
  expect by_sample == Int(sample_indexes(size, count, seed).has(index))

  weights = List.filled_by(size, at => F64(1 + at % 3))
  by_weight = copies_of(index, size, texts => { _ = weighted_sample(texts, weights, count, seed) })
  expect by_weight == Int(weighted_indexes(weights, count, seed).has(index))
}

test "a shuffle or a split copies no record more than a few times, wherever it is" (
  list_size: ListSize,
  place: u32,
  first_share: u8,
  seed: u64,
) {
  size = size_of(list_size)
  index = Int(place) % size
  by_shuffle = copies_of(index, size, texts => { _ = shuffled(texts, seed) })
  expect 1 <= by_shuffle <= 5

  (categories, shares) = (List.filled(size, 0), [Int(first_share), 128])
  by_split = copies_of(index, size, texts => { _ = split(texts, categories, shares, seed) })
  expect 1 <= by_split <= 5

  groups = List.filled_by(size, at => at / 3)
  by_groups =
    copies_of(index, size, texts => { _ = grouped_split(texts, categories, groups, shares, seed) })
  expect 1 <= by_groups <= 5
}
