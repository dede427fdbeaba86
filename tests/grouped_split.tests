// The grouped split's rules, as a caller sees them.

import shuffle { GroupedSplitError, grouped_split, grouped_split_indexes }
import sim
import ./helpers/statistics { fits, is_even, numbers_below }

fn letters(text: Str) -> List<Char> { text.char_list() }

// Returns how often each split comes out, over this many seeds.
fn outcomes<K: Key + Copy, G: Key + Copy>(
  categories: [K],
  groups: [G],
  shares: [Int],
  seeds: Size,
) -> Map<List<List<Int>>, Int> {
  var counts = Map<List<List<Int>>, Int>()
  for seed in 0..seeds {
    counts.increment(grouped_split_indexes(categories, groups, shares, u64(seed)))
  }

  counts
}

fn counts_under(group: u8, categories: [u8], groups: [u8]) -> u8 {
  held =
    Set.of(numbers_below(groups.size).filter(at => groups[at] == group).map(at => categories[at]))
  held.keys()
      .min_by(name => (categories.count(other => other == name), categories.find(name) else 0))
    else panic("the group has a record")
}

test "it has each record once, keeps groups whole, and keeps proportions to less than a group" (
  numbers: List<u8>,
  amounts: List<u8>,
  seed: u64,
) {
  (categories, groups) = (numbers.map(number => number % 3), numbers.map(number => number / 3 % 16))
  shares = amounts.map(amount => Int(amount % 9)) + [1]
  parts = grouped_split_indexes(categories, groups, shares, seed)
  expect parts.size == shares.size and parts.all(part => part.is_sorted())
  expect parts.flatten().sorted() == numbers_below(groups.size)
  expect parts.sum(part => Set.of(part.map(at => groups[at])).size) == Set.of(groups).size

  under = Map.of(Set.of(groups).keys(), group => (group, counts_under(group, categories, groups)))
  total = shares.sum()
  for category, members in groups.group_by(group => under[group]) {
    largest = members.group_by(group => group).map((_, same) => same.size).max() else 0
    for at, part in parts {
      count = part.count(index => under[groups[index]] == category)
      expect (count * total - members.size * shares[at]).abs() < largest * total
      expect shares[at] > 0 or count == 0
    }
  }
}

test "three scattered groups go to three parts, in each order equally often" {
  counts = outcomes([0; 6], letters("pqprqr"), [1, 1, 1], 1200)
  expect counts.all((parts, _) => parts.sorted() == [[0, 2], [1, 4], [3, 5]])
  expect is_even(counts.values(), 6)
}

test "a mixed group counts under its rarest category" {
  categories = List.filled_by(12, at => if at == 2 or at == 5 { "ill" } else { "well" })
  counts = outcomes(categories, letters("aaabbbcccddd"), [1, 1], 1200)
  for parts, _ in counts {
    expect parts.all(part => part.size == 6 and part.has(0) != part.has(3))
    expect parts.all(part => part.has(6) != part.has(9))
  }

  expect is_even(counts.values(), 4)
}

test "a part gets none of a category that's in fewer groups than there are parts" (seed: u64) {
  categories = List.filled_by(12, at => if at == 0 or at == 3 { "ill" } else { "well" })
  groups = letters("aaabbbcccddd")
  expect grouped_split_indexes(categories, groups, [1, 1, 1], 7)
    == [[9, 10, 11], [3, 4, 5], [0, 1, 2, 6, 7, 8]]

  parts = grouped_split_indexes(categories, groups, [1, 1, 1], seed)
  expect parts.count(part => part.all(at => categories[at] == "well")) == 1
}

test "where categories tie, a group counts under the one that appears first" {
  counts = outcomes(letters("xyyx"), letters("aabb"), [1, 1], 400)
  expect counts.all((parts, _) => parts.sorted() == [[0, 1], [2, 3]])
  expect is_even(counts.values(), 2)
}

test "proportions go by records, and large and small groups have the same chances" {
  groups = List.filled_by(2000, at => if at < 1000 { at / 10 } else { at })
  var large = [0; 3], small = [0; 3]
  for seed in 0..600 {
    parts = grouped_split_indexes([0; 2000], groups, [80, 10, 10], u64(seed))
    expect 1591 <= parts[0].size <= 1609 and parts[1..].all(part => 191 <= part.size <= 209)
    for at, part in parts {
      large[at] += Int(part.first() == 0)
      small[at] += Int(part.last() == 1999)
    }
  }

  expect fits(large, [0.8, 0.1, 0.1]) and fits(small, [0.8, 0.1, 0.1])
}

test "a lone group goes to each part for that part's share of the seeds" {
  counts = outcomes([0; 5], [0; 5], [3, 0, 1], 2000)
  all = numbers_below(5)
  expect counts.size == 2 and fits([counts[[all, [], []]], counts[[[], [], all]]], [0.75, 0.25])
}

test "all 252 halvings of ten one-record groups are equally likely" {
  counts = outcomes([0; 10], numbers_below(10), [1, 1], 5000)
  expect counts.all((parts, _) => parts[0].size == 5) and is_even(counts.values(), 252)
}

test "it needs valid shares, and one category and one group for each record" {
  expect grouped_split([1, 2, 3], [0, 1, 2], [0, 1], [1, 1], 0) fails :groups_differ
  expect grouped_split([1, 2, 3], [0, 1], [0, 1], [0, 0], 0) fails :groups_differ
  expect grouped_split_indexes([0, 1, 2], [0, 1], [1, 1], 0) fails :groups_differ
  expect grouped_split([1, 2, 3], [0, 1], [0, 1, 2], [1, 1], 0) fails :sizes_differ

  shares: List<Int> = each([0, 0], [2, -1], [], [Int.max_value(), 1])
  expect grouped_split([1, 2, 3], [0, 1, 2], [0, 1, 2], shares, 0) fails :bad_shares
  expect grouped_split_indexes([0, 1, 2], [0, 1, 2], shares, 0) fails :bad_shares
}

test "a refusal says what was wrong" {
  expect "{GroupedSplitError.groups_differ}" == "there has to be one group for each record"
  expect "{GroupedSplitError.sizes_differ}" == "there has to be one category for each record"
  expect "{GroupedSplitError.bad_shares}".contains("shares can't be negative")
}

test "no records give empty parts" {
  expect grouped_split(List<Text>(), List<Int>(), List<Text>(), [1, 1], 0) == [[], []]
}

test "it doesn't depend on the records' type, or on what groups and categories are called" (
  numbers: List<u8>,
  seed: u64,
) {
  (categories, groups) = (numbers.map(number => number % 3), numbers.map(number => number / 3 % 16))
  records = List.filled_by(numbers.size, at => "{at}")
  names = groups.map(group => "patient {99 - group}")
  expect grouped_split(records, categories.map(it => (9 - it, true)), names, [2, 1], seed)
    == grouped_split_indexes(categories, groups, [2, 1], seed)
      .map(part => part.map(at => records[at]))
}

test "its memory doesn't grow with groups or categories multiplied by parts" {
  (ids, shares) = (numbers_below(10_000), List.filled(10_000, 1))
  expect sim.bytes_allocated(() => { _ = grouped_split_indexes(ids, ids, shares, 1) }) < 10_000_000
}
