// Tests run parallel loops on one thread, so this script runs every call on real ones, and checks
// that the outcome is the same on each number of them.

import cores
import shuffle

const size = 5_000_003
const seed = 2027

// Threads copy and free these, so one that's shared, dropped twice or left as a placeholder shows.
data Visit { name: Text, scores: List<Int> }

// A split of this many takes two rounds.
const visit_count = 2_200_003

fn visit_at(index: Int) -> Visit {
  Visit { name: "visit {index}, whose name is on the heap", scores: List.filled(index % 3, index) }
}

// The first category's deck is large enough to be shuffled in parallel, and the others aren't.
fn categories_for(count: Size) -> List<Int> {
  List.filled_by(count, index => if index % 2 == 0 { -1 } else { index % 1001 })
}

// There are enough for them to be shuffled in parallel, and each is in several stripes.
fn groups_for(count: Size) -> List<Int> { List.filled_by(count, index => index / 3 % 200_003) }

fn weights_for(count: Size) -> List<F64> { List.filled_by(count, index => F64(index % 7)) }

// The first part is filled by several threads, and the others by one each.
const shares: List<Int> = [8, 1, 1]

// A sample of less than one bucket is drawn another way.
const few = 100

fn index_outcomes(count: Size) -> List<List<Int>> {
  [
    shuffle.order(count, seed),
    shuffle.sample_indexes(count, count / 10, seed),
    shuffle.weighted_indexes(weights_for(count), count / 10, seed),
  ]
    + shuffle.split_indexes(categories_for(count), shares, seed)
    + shuffle.grouped_split_indexes(categories_for(count), groups_for(count), shares, seed)
    + shuffle.worker_batches(count, 500, 3, 2, seed)
}

// Returns the name of a call whose records aren't the ones at the `index_outcomes`, if there's one.
fn wrong_call<T: Copy + Owned + Equal>(records: [T], wanted: [List<Int>]) -> Str? {
  count = records.size
  if not are_at(shuffle.shuffled(records, seed), wanted[0], records) { return "shuffled" }

  var moved = copy records
  shuffle.in_place(edit moved, seed)
  if not are_at(moved, wanted[0], records) { return "in_place" }

  for drawn in [few, count / 10] {
    sample = shuffle.sample(records, drawn, seed)
    if not are_at(sample, wanted[1][..drawn], records) { return "sample" }
  }

  weighted = shuffle.weighted_sample(records, weights_for(count), count / 10, seed)
  if not are_at(weighted, wanted[2], records) { return "weighted_sample" }

  // The categories own memory too.
  names = categories_for(count).map(category => "category {category}, which is on the heap")
  parts = shuffle.split(records, names, shares, seed)
  for at, indexes in wanted[3..6] {
    if not are_at(parts[at], indexes, records) { return "split" }
  }

  groups = groups_for(count).map(group => "group {group}, which is on the heap")
  grouped_parts = shuffle.grouped_split(records, names, groups, shares, seed)
  for at, indexes in wanted[6..9] {
    if not are_at(grouped_parts[at], indexes, records) { return "grouped_split" }
  }

  none
}

fn are_at<T: Equal>(found: [T], indexes: [Int], records: [T]) -> Bool {
  found.size == indexes.size and every at, index in indexes { found[at] == records[index] }
}

fn main() -> u8 {
  if cores.count() == 1 {
    Log.line("there's only one core, so no thread counts were compared")
  }

  (wanted, wanted_visits) = (index_outcomes(size), index_outcomes(visit_count))
  numbers = List.filled_by(size, index => u32(index))
  visits = List.filled_by(visit_count, visit_at)
  for threads in reverse 1..=min(cores.count(), 8) {
    cores.at_most(threads)
    if index_outcomes(size) != wanted {
      Log.line("the indexes changed on {threads} threads")
      return 1
    }

    if (wrong_call(numbers, wanted) else wrong_call(visits, wanted_visits)) is some(call) {
      Log.line("{call} gave other records than its indexes on {threads} threads")
      return 1
    }
  }

  0
}
