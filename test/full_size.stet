// Checks the package's rules on 200 million records, and that each outcome is the one that the
// first version gave. It takes about 4 GB of memory.

import parallel
import shuffle
import /tests/helpers/fingerprints { fingerprint }

const size = 200_000_000

type Broken { rule: Text }

Broken is Shown {
  fn text(self) -> Text { "it isn't true that {@rule}" }
}

fn check(holds: Bool, rule: Str) {
  if not holds { fail Broken { rule } }
}

// If one of these changes, undo the change to the code.
fn check_pinned(lists: [List<Int>], wanted: u64, job: Str) {
  check(fingerprint(lists) == wanted, "a seed gives the {job} that it always has")
}

// Whether the lists have this many indexes in all, and none of them twice.
fn are_distinct(lists: [List<Int>], count: Size) -> Bool {
  var seen = List<u64>.filled(size.ceil_div(64), 0)
  for indexes in lists {
    for index in indexes { seen[index / 64] |= u64(1) << (index % 64) }
  }

  lists.sum(indexes => indexes.size) == count and seen.sum(word => word.count_ones()) == count
}

fn check_shuffle() {
  orders = [shuffle.order(size, 1)]
  check(are_distinct(orders, size), "a shuffle loses and repeats nothing")
  check_pinned(orders, 4688073639881562340, "order")

  // In a fair shuffle, this has a standard deviation of about 4,100.
  order = orders[0]
  var rises = 0
  for at in 1..size { rises += Int(order[at - 1] < order[at]) }
  check((rises - size / 2).abs() < 20_000, "half of the neighbors are in rising order")

  sample = shuffle.sample_indexes(size, size / 100, 1)
  check(sample == order[..size / 100], "a sample is the start of the shuffle")
}

fn check_weighted_sample() {
  weights = parallel.filled_by(size, index => F64(index % 4))
  drawn = shuffle.weighted_indexes(weights, 600_000, 1)
  check(are_distinct([drawn], 600_000), "a weighted sample repeats nothing")
  check_pinned([drawn], 11956305048972426372, "weighted sample")
  check(drawn.all(index => weights[index] > 0.0), "a record with zero weight is never sampled")
  for weight in 1..4 {
    count = drawn.count(index => index % 4 == weight)
    check((count - 100_000 * weight).abs() < 2500, "a weighted sample follows the weights")
  }
}

fn check_split() {
  // The categories range in size from one record to a third of them.
  categories = parallel.filled_by(size, index => u8(u64(index).bit_width()))
  shares = [7, 3, 1]
  parts = shuffle.split_indexes(categories, shares, 1)
  check(are_distinct(parts, size), "each record is in one part")
  check_pinned(parts, 5159363949585052324, "split")

  var sizes = [0; 256]
  for category in categories { sizes[category] += 1 }
  for at, part in parts {
    check((part.size * 11 - size * shares[at]).abs() < 11, "a part has its share of the records")
    var counts = [0; 256]
    for index in part { counts[categories[index]] += 1 }
    for category, count in counts {
      error = count * 11 - sizes[category] * shares[at]
      check(error.abs() < 11, "a part has its share of each category")
    }
  }
}

fn check_grouped_split() {
  // Two million groups have 50 or 150 records each, and one in seven has a single ill record.
  group_of = parallel.filled_by(size, index => u32(index / 200 * 2 + Int(index % 200 >= 50)))
  is_ill = parallel.filled_by(size, index => group_of[index] % 7 == 0 and index % 200 is 3 | 99)
  shares = [7, 3, 1]
  parts = shuffle.grouped_split_indexes(is_ill, group_of, shares, 1)
  check(are_distinct(parts, size), "each record is in one part of a grouped split")
  check_pinned(parts, 10236167244613529344, "grouped split")

  var part_of = List.filled(size / 100, -1), counts = [[0; 3]; 2]
  for at, part in parts {
    for index in part {
      group = group_of[index]
      if part_of[group] == -1 { part_of[group] = at }
      check(part_of[group] == at, "a group is never broken up")
      counts[Int(group % 7 == 0)][at] += 1
    }
  }

  for by_part in counts {
    for at, count in by_part {
      error = count * 11 - by_part.sum() * shares[at]
      check(error.abs() < 150 * 11, "a part is less than a group from its share of each category")
    }
  }
}

fn main() {
  check_shuffle()
  check_weighted_sample()
  check_split()
  check_grouped_split()
}
