// The plain split's rules, as a caller sees them.

import shuffle { SplitError, order, split, split_indexes }
import ./helpers/statistics { fits, is_even, numbers_below }

test "a split has each record once, and keeps each category's share of each part" (
  numbers: List<u8>,
  amounts: List<u8>,
  seed: u64,
) {
  categories = numbers.map(number => number % 4)
  shares = amounts.map(amount => Int(amount)) + [1]
  parts = split(numbers_below(categories.size), categories, shares, seed)
  expect parts.flatten().sorted() == numbers_below(categories.size)

  total = shares.sum()
  for at, part in parts {
    expect part.is_sorted() and (part.size * total - categories.size * shares[at]).abs() < total
    for category in Set.of(categories) {
      exact = categories.count(other => other == category) * shares[at]
      expect (part.count(index => categories[index] == category) * total - exact).abs() < total
    }
  }
}

test "shares that add up to the number of records are the parts' sizes" (seed: u64) {
  categories = [0, 0, 0, 0, 0, 0, 1, 1, 1, 1]
  expect split_indexes(categories, [5, 3, 2], seed).map(part => part.size) == [5, 3, 2]
}

test "reordering the shares doesn't just reorder the parts" {
  categories = [0, 0, 0, 0, 0, 0, 1, 1, 1, 1]
  expect split_indexes(categories, [5, 3, 2], 7) == [[0, 1, 2, 7, 9], [4, 5, 8], [3, 6]]
  expect split_indexes(categories, [2, 3, 5], 7) == [[1, 7], [0, 2, 9], [3, 4, 5, 6, 8]]
}

// The first category can be divided in 6 ways, and the second in 6, 3 for each way of rounding it.
test "with one category to round, either way by halves, every way to split is equally likely" {
  var counts = Map<List<Int>, Int>()
  for seed in 0..3600 {
    counts.increment(split_indexes([7, 8, 7, 8, 7, 8, 7], [1, 1], u64(seed))[0])
  }

  expect is_even(counts.values(), 36)
}

test "each record's chance of going to a part is that part's share" {
  categories: List<Int> = each(numbers_below(10), [0, 1, 0, 2, 1, 0, 3, 0, 4, 1, 0])
  shares: List<Int> = each([1, 1], [7, 2, 1])
  var counts = List.filled(categories.size, List.filled(shares.size, 0))
  for seed in 0..3000 {
    for at, part in split_indexes(categories, shares, u64(seed)) {
      for index in part { counts[index][at] += 1 }
    }
  }

  chances = shares.map(share => F64(share) / F64(shares.sum()))
  for by_part in counts { expect fits(by_part, chances) }
}

// Part 0 gets 1 or 2 of the four 7s, and 1 or 2 of the five 8s, and 3 records in all.
test "splits that have the same counts are equally likely" {
  categories = [7, 8, 7, 8, 8, 7, 8, 7, 8]
  var with_one = Map<List<Int>, Int>(), with_two = Map<List<Int>, Int>()
  for seed in 0..6000 {
    part = split_indexes(categories, [1, 2], u64(seed))[0]
    edit counts = if part.count(index => categories[index] == 7) == 1 { with_one } else { with_two }
    counts.increment(part)
  }

  expect is_even(with_one.values(), 4 * 10) and is_even(with_two.values(), 6 * 5)
}

// README.md gives this example. It can't be mended without changing users' splits.
test "rounding ties categories together, so some splits never happen" {
  var counts = Map<List<Int>, Int>()
  for seed in 0..3000 {
    counts.increment(split_indexes(numbers_below(10), [1, 1], u64(seed))[0])
  }

  expect is_even(counts.values(), 32)
  expect counts.all((part, _) => part.has(0) != part.has(9))
}

test "shuffling first unties the categories, so that all 252 of those splits are equally likely" {
  var counts = Map<List<Int>, Int>()
  for seed in 0..5000 {
    records = order(10, u64(seed))
    counts.increment(split(records, records, [1, 1], u64(seed))[0].sorted())
  }

  expect is_even(counts.values(), 252)
}

// README.md suggests this, since one split in very many parts can be slow.
test "equal splits in stages keep each category's share of each part" (
  numbers: List<u8>,
  first_seed: u64,
) {
  categories = numbers.map(number => number % 4)
  var parts = List<List<u8>>()
  for at, third in split(categories, categories, [1; 3], first_seed) {
    parts.append(split(third, third, [1; 2], first_seed +% u64(at + 1)))
  }

  for part in parts {
    expect (part.size * 6 - categories.size).abs() < 6
    for category in Set.of(categories) {
      size = categories.count(other => other == category)
      expect (part.count(other => other == category) * 6 - size).abs() < 6
    }
  }
}

test "a split doesn't depend on what the categories are called" (seed: u64) {
  names: List<Str> = "owl cat owl owl cat ant cat owl".words().list()
  expect split_indexes(names, [2, 1], seed) == split_indexes([1, 2, 1, 1, 2, 3, 2, 1], [2, 1], seed)
}

test "a split of nothing, or a share of zero, gives an empty part" {
  expect split_indexes(List<Int>(), [1, 1], 0).map(part => part.size) == [0, 0]
  expect split_indexes([5, 5, 6], [0, 1, 0], 0).map(part => part.size) == [0, 3, 0]
}

test "a split needs valid shares, and one category for each record" {
  expect split([1, 2], [0, 0], [3, -1], 0) fails :bad_shares
  expect split([1, 2], [0], [1, 1], 0) fails :sizes_differ
}

test "a refusal says what was wrong" {
  expect "{SplitError.sizes_differ}".contains("one category for each record")
  expect "{SplitError.bad_shares}".contains("shares can't be negative")
}
