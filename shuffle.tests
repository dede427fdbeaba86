import sim
import ./tests/statistics { fits, is_even, numbers_below }

test "a shuffle keeps every record, even equal ones" (records: List<Text>, seed: u64) {
  expect shuffled(records, seed).sorted() == records.sorted()
}

test "records of any type get the same order" {
  size = each(0, 1, 2, 1000, 70_000)
  indexes = order(size, 5)
  expect indexes.sorted() == numbers_below(size)

  var names = List.filled_by(size, index => "{index}")
  in_place(edit names, 5)
  expect names == indexes.map(index => "{index}")
}

test "another seed gives an unrelated order" {
  (first, second) = (order(70_000, 0), order(70_000, 1))
  expect numbers_below(70_000).count(at => first[at] == second[at]) < 10
}

test "in a large shuffle, a record's place says nothing of its old place or its neighbor's" {
  size = 160_000
  indexes = order(size, 11)
  var moves = [0; 400], neighbors = [0; 400], low_digits = [0; 400]
  for at in 1..size {
    moves[at * 20 / size * 20 + indexes[at] * 20 / size] += 1
    neighbors[indexes[at - 1] * 20 / size * 20 + indexes[at] * 20 / size] += 1
    low_digits[at * 20 / size * 20 + indexes[at] % 20] += 1
  }

  expect is_even(moves, 400) and is_even(neighbors, 400) and is_even(low_digits, 400)
}

test "a sample is the start of the shuffle" {
  records = numbers_below(each(10, 70_000)).map(number => "{number}")
  count = each(0, 1, records.size / 2, records.size)
  expect sample(records, count, 3) == shuffled(records, 3)[..count]
}

test "a sample can't be larger than its source" {
  expect sample([1, 2], 3, 0) fails :too_few_records(2)
  expect sample_indexes(0, 1, 0) fails :too_few_records(0)
  expect sample_indexes(0, 0, 0).is_empty()
  expect "{SampleError.too_few_records(2)}" == "the sample is too large: only 2 can be drawn"
}

test "a weighted sample can have each record with some weight once, and no others" (
  numbers: List<u8>,
  seed: u64,
) {
  weights = numbers.map(number => F64(number % 3))
  drawable = numbers_below(weights.size).filter(index => weights[index] != 0.0)
  expect weighted_indexes(weights, drawable.size, seed).sorted() == drawable
  expect weighted_indexes(weights, drawable.size + 1, seed) fails :too_few_records(available)
    and available == drawable.size
}

test "the first two draws follow the weights, at any scale" {
  scale = each(1.0, F64.from_bits(1), F64.max_value() / 4.0)
  weights = [1.0 * scale, 2.0 * scale, 3.0 * scale, 4.0 * scale]
  var pairs = [0; 16]
  for seed in 0..6000 {
    drawn = weighted_indexes(weights, 2, u64(seed))
    pairs[drawn[0] * 4 + drawn[1]] += 1
  }

  var counts = List<Int>(), chances = List<F64>()
  for first in 1..=4 {
    for second in 1..=4 {
      if first == second { continue }
      counts.push(pairs[(first - 1) * 4 + second - 1])
      chances.push(F64(first) / 10.0 * F64(second) / F64(10 - first))
    }
  }

  expect counts.sum() == 6000 and fits(counts, chances)
}

test "the least weight beats zero, and loses to the greatest" (seed: u64) {
  weights = [0.0, F64.from_bits(1), -0.0, F64.max_value(), 1.0]
  expect weighted_sample([10, 11, 12, 13, 14], weights, 3, seed) == [13, 14, 11]
}

test "the first bad weight is reported, even if nothing is drawn" {
  bad = each(-1.0, 0.0 / 0.0, F64.infinity(), -F64.infinity())
  expect weighted_indexes([1.0, bad, bad], each(0, 1), 0) fails :bad_weight(1)
}

test "each record needs one weight" {
  expect weighted_sample([1, 2], [1.0], 1, 0) fails :sizes_differ
  expect weighted_sample([1], [1.0, 1.0], 1, 0) fails :sizes_differ
}

test "a split has each record once, and keeps each category's share of each part" (
  numbers: List<u8>,
  amounts: List<u8>,
  seed: u64,
) {
  categories = numbers.map(number => number % 4)
  shares = amounts.map(amount => Int(amount)) + [1]
  parts = split(numbers_below(categories.size), categories, shares, seed)
  expect parts.flatten().sorted() == numbers_below(categories.size)

  total = shares.sum()
  for at, part in parts {
    expect part.is_sorted() and (part.size * total - categories.size * shares[at]).abs() < total
    for category in Set.of(categories) {
      exact = categories.count(other => other == category) * shares[at]
      expect (part.count(index => categories[index] == category) * total - exact).abs() < total
    }
  }
}

// The first category can be divided in 6 ways, and the second in 6, 3 for each way of rounding it.
test "with one category to round, either way by halves, every way to split is equally likely" {
  var counts = Map<List<Int>, Int>()
  for seed in 0..3600 {
    counts.increment(split_indexes([7, 8, 7, 8, 7, 8, 7], [1, 1], u64(seed))[0])
  }

  expect is_even(counts.values(), 36)
}

test "each record's chance of going to a part is that part's share" {
  categories: List<Int> = each(numbers_below(10), [0, 1, 0, 2, 1, 0, 3, 0, 4, 1, 0])
  shares: List<Int> = each([1, 1], [7, 2, 1])
  var counts = List.filled(categories.size, List.filled(shares.size, 0))
  for seed in 0..3000 {
    for at, part in split_indexes(categories, shares, u64(seed)) {
      for index in part { counts[index][at] += 1 }
    }
  }

  chances = shares.map(share => F64(share) / F64(shares.sum()))
  for by_part in counts { expect fits(by_part, chances) }
}

// Part 0 gets 1 or 2 of the four 7s, and 1 or 2 of the five 8s, and 3 records in all.
test "splits that have the same counts are equally likely" {
  categories = [7, 8, 7, 8, 8, 7, 8, 7, 8]
  var with_one = Map<List<Int>, Int>(), with_two = Map<List<Int>, Int>()
  for seed in 0..6000 {
    part = split_indexes(categories, [1, 2], u64(seed))[0]
    edit counts = if part.count(index => categories[index] == 7) == 1 { with_one } else { with_two }
    counts.increment(part)
  }

  expect is_even(with_one.values(), 4 * 10) and is_even(with_two.values(), 6 * 5)
}

// README.md gives this example. It can't be mended without changing users' splits.
test "rounding ties categories together, so some splits never happen" {
  var counts = Map<List<Int>, Int>()
  for seed in 0..3000 {
    counts.increment(split_indexes(numbers_below(10), [1, 1], u64(seed))[0])
  }

  expect is_even(counts.values(), 32)
  expect counts.all((part, _) => part.has(0) != part.has(9))
}

test "shuffling first unties the categories, so that all 252 of those splits are equally likely" {
  var counts = Map<List<Int>, Int>()
  for seed in 0..5000 {
    records = order(10, u64(seed))
    counts.increment(split(records, records, [1, 1], u64(seed))[0].sorted())
  }

  expect is_even(counts.values(), 252)
}

// README.md suggests this, since one split in very many parts can be slow.
test "equal splits in stages keep each category's share of each part" (
  numbers: List<u8>,
  first_seed: u64,
) {
  categories = numbers.map(number => number % 4)
  var parts = List<List<u8>>()
  for at, third in split(categories, categories, [1; 3], first_seed) {
    parts.append(split(third, third, [1; 2], first_seed +% u64(at + 1)))
  }

  for part in parts {
    expect (part.size * 6 - categories.size).abs() < 6
    for category in Set.of(categories) {
      size = categories.count(other => other == category)
      expect (part.count(other => other == category) * 6 - size).abs() < 6
    }
  }
}

test "a split doesn't depend on what the categories are called" (seed: u64) {
  names: List<Str> = "owl cat owl owl cat ant cat owl".words().list()
  expect split_indexes(names, [2, 1], seed) == split_indexes([1, 2, 1, 1, 2, 3, 2, 1], [2, 1], seed)
}

test "a split of nothing, or a share of zero, gives an empty part" {
  expect split_indexes(List<Int>(), [1, 1], 0).map(part => part.size) == [0, 0]
  expect split_indexes([5, 5, 6], [0, 1, 0], 0).map(part => part.size) == [0, 3, 0]
}

test "a split needs valid shares, and one category for each record" {
  expect split([1, 2], [0, 0], [3, -1], 0) fails :bad_shares
  expect split([1, 2], [0], [1, 1], 0) fails :sizes_differ
}

test "a refusal says what was wrong" {
  expect "{SampleError.bad_weight(3)}".contains("weight at index 3")
  expect "{SampleError.sizes_differ}".contains("one weight for each record")
  expect "{SplitError.sizes_differ}".contains("one category for each record")
  expect "{SplitError.bad_shares}".contains("shares can't be negative")
}

test "a larger weighted sample begins with the smaller one" (seed: u64) {
  weights = List.filled_by(50, index => F64(index % 5))
  expect weighted_indexes(weights, 30, seed).starts_with(weighted_indexes(weights, 7, seed))
}

test "one large record isn't copied once for each of the others" {
  size = 70_000
  var records = List<Text>.filled(size, "")
  records[0] = "x".repeat(100_000)
  (weights, categories) = (List.filled(size, 1.0), List.filled(size, 0))
  bytes = sim.bytes_allocated(() => {
    _ = shuffled(records, 1)
    _ = sample(records, size / 2, 1)
    _ = weighted_sample(records, weights, size / 2, 1)
    _ = split(records, categories, [3, 1], 1)
  })

  expect bytes < 100_000_000
}

test "a weighted sample of one document doesn't copy the others" {
  (documents, weights) = (List.filled(200, "x".repeat(100_000)), List.filled(200, 1.0))
  expect sim.bytes_allocated(() => { _ = weighted_sample(documents, weights, 1, 1) }) < 1_000_000
}

// They have 20 MB of text in all, and the first 200 have it all.
fn longest_first() -> List<Text> {
  List.filled_by(70_000, index => "x".repeat(if index < 200 { 100_000 } else { 0 }))
}

test "a sample of a twentieth of the documents takes less memory than all of them" {
  (documents, weights) = (longest_first(), List.filled(70_000, 1.0))
  expect sim.bytes_allocated(() => { _ = sample(documents, 3500, 1) }) < 20_000_000
  expect sim.bytes_allocated(() => { _ = weighted_sample(documents, weights, 3500, 1) })
    < 20_000_000
}

test "a split of documents that come longest first doesn't take many times their memory" {
  (documents, categories) = (longest_first(), List.filled(70_000, 0))
  expect sim.bytes_allocated(() => { _ = split(documents, categories, [1, 1], 1) }) < 100_000_000
}

const long_size = 1_000_000

// Lists of these sizes are shuffled whole, or in buckets, and a split's parts are filled both ways.
type ListSize = one | few | thousands | bucketed

table size_of(size: ListSize) -> Size {
  :one       => 1
  :few       => 20
  :thousands => 3000
  :bucketed  => 70_000
}

// Returns how many times a job copies the document at this index, by making just that one long.
fn copies_of<E>(index: Int, size: Size, job: fn([Text]) fails E) -> Int fails E {
  var documents = List<Text>.filled(size, "")
  when_short = sim.bytes_allocated(() => job(documents))
  documents[index] = "x".repeat(long_size)
  when_long = sim.bytes_allocated(() => job(documents))
  (when_long - when_short + long_size / 2) / long_size
}

test "a sample copies each record that it draws once, and no others" (
  list_size: ListSize,
  place: u32,
  percent: u8,
  seed: u64,
) {
  size = size_of(list_size)
  (index, count) = (Int(place) % size, size * (Int(percent) % 101) / 100)
  by_sample = copies_of(index, size, texts => { _ = sample(texts, count, seed) })
  expect by_sample == Int(sample_indexes(size, count, seed).has(index))

  weights = List.filled_by(size, at => F64(1 + at % 3))
  by_weight = copies_of(index, size, texts => { _ = weighted_sample(texts, weights, count, seed) })
  expect by_weight == Int(weighted_indexes(weights, count, seed).has(index))
}

test "a shuffle or a split copies no record more than a few times, wherever it is" (
  list_size: ListSize,
  place: u32,
  first_share: u8,
  seed: u64,
) {
  size = size_of(list_size)
  index = Int(place) % size
  by_shuffle = copies_of(index, size, texts => { _ = shuffled(texts, seed) })
  expect 1 <= by_shuffle <= 5

  (categories, shares) = (List.filled(size, 0), [Int(first_share), 128])
  by_split = copies_of(index, size, texts => { _ = split(texts, categories, shares, seed) })
  expect 1 <= by_split <= 5

  groups = List.filled_by(size, at => at / 3)
  by_groups =
    copies_of(index, size, texts => { _ = grouped_split(texts, categories, groups, shares, seed) })
  expect 1 <= by_groups <= 5
}
