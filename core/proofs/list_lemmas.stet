// Terms and lemmas for proving that no record is lost or repeated. None of this is compiled.

pub spec fn joined<T: Exact>(lists: [[T]]) -> [T] { lists.flat_map(list => list) }

pub spec fn begins<T: Exact>(whole: [T], start: [T]) -> Bool {
  start.size <= whole.size and identical(whole[..start.size], start)
}

pub proof fn run_in_joined<T: Exact>(lists: [[T]], number: Int) {
  require 0 <= number < lists.size

  spec start = joined(lists[..number]).size
  spec end = start + lists[number].size
  claim end == joined(lists[..number + 1]).size
  claim end <= joined(lists).size and identical(joined(lists)[start..end], lists[number])
}

pub proof fn counts_of_joined<T: Exact>(lists: [[T]], record: T) {
  claim joined(lists).count_of(record) == lists.sum(list => list.count_of(record))
}

pub proof fn size_of_joined<T: Exact>(lists: [[T]]) {
  claim joined(lists).size == lists.sum(list => list.size)
}

pub proof fn push_to_one<T: Exact>(lists: [[T]], whole: [T], at: Int, record: T) {
  require 0 <= at < lists.size, is_permutation(joined(lists), whole)

  spec pushed = lists.with_item_at(at, lists[at] + [record])
  claim is_permutation(joined(pushed), whole + [record])

  prove every other in joined(pushed) + whole + [record] {
    joined(pushed).count_of(other) == (whole + [record]).count_of(other)
  } by {
    counts_of_joined(lists, other)
    counts_of_joined(pushed, other)
  }
}

// Whether `drawn` could be drawn from `whole` without replacement: it has no record more often.
pub spec fn is_drawn_from<T: Exact>(drawn: [T], whole: [T]) -> Bool {
  opaque
  every record in drawn { drawn.count_of(record) <= whole.count_of(record) }
}

pub proof fn drawn_count<T: Exact>(drawn: [T], whole: [T], record: T) {
  claim if is_drawn_from(drawn, whole) { drawn.count_of(record) <= whole.count_of(record) }
}

pub proof fn drawn_in_turn<T: Exact>(drawn: [T], middle: [T], whole: [T]) {
  require is_drawn_from(drawn, middle), is_drawn_from(middle, whole)
  claim is_drawn_from(drawn, whole)

  // A record's count can only grow, from `drawn` to `middle` and then to `whole`.
  prove every record in drawn { drawn.count_of(record) <= whole.count_of(record) } by {
    drawn_count(drawn, middle, record)
    drawn_count(middle, whole, record)
  }
}

pub proof fn drawn_together<T: Exact>(one: [T], one_from: [T], other: [T], other_from: [T]) {
  require is_drawn_from(one, one_from), is_drawn_from(other, other_from)
  claim is_drawn_from(one + other, one_from + other_from)
}

// The start of a list, in any order, is drawn from it.
pub proof fn drawn_start<T: Exact>(reordered: [T], whole: [T], count: Int) {
  require is_permutation(reordered, whole), 0 <= count <= reordered.size
  claim is_drawn_from(reordered[..count], whole)
}

// The step of a loop that passes over some records, and keeps the one at `at`.
pub proof fn draw_next<T: Exact>(drawn: [T], whole: [T], passed: Int, at: Int) {
  require 0 <= passed <= at < whole.size, is_drawn_from(drawn, whole[..passed])
  claim is_drawn_from(drawn + [whole[at]], whole[..at + 1])
}

pub proof fn drawn_indexes_differ(drawn: [Int], size: Int) {
  require is_drawn_from(drawn, range_list(0, size))
  claim drawn.all_distinct(index => index) and every index in drawn { 0 <= index < size }

  prove every at, index in drawn { not drawn[..at].has(index) }
}

pub proof fn count_in_range(size: Int, index: Int) {
  claim range_list(0, size).count_of(index) == Int(0 <= index < size)
}

// Whether `picked` has just the records at these indexes, in their order.
pub spec fn are_at<T: Exact>(picked: [T], indexes: [Int], records: [T]) -> Bool {
  picked.size == indexes.size and every at, index in indexes {
    0 <= index < records.size and identical(picked[at], records[index])
  }
}

// The records at different indexes are different records, even if they're equal.
pub proof fn drawn_by_index<T: Exact>(indexes: [Int], records: [T], picked: [T]) {
  require is_drawn_from(indexes, range_list(0, records.size)), are_at(picked, indexes, records)
  claim is_drawn_from(picked, records)

  prove every record in picked { picked.count_of(record) <= records.count_of(record) } by {
    at_most_each_index(indexes, records, record, records.size)
  }
}

// How many of the indexes are below `end`, and lead to this record.
pub spec fn leading_to<T: Exact>(indexes: [Int], records: [T], record: T, end: Int) -> Int {
  require end <= records.size

  indexes.count(index => 0 <= index < end and identical(records[index], record))
}

pub proof fn one_more_index<T: Exact>(indexes: [Int], records: [T], record: T, end: Int) {
  require 0 <= end < records.size
  claim leading_to(indexes, records, record, end + 1)
    == leading_to(indexes, records, record, end)
      + if identical(records[end], record) { indexes.count_of(end) } else { 0 }
}

proof fn at_most_each_index<T: Exact>(indexes: [Int], records: [T], record: T, end: Int) {
  require is_drawn_from(indexes, range_list(0, records.size)), 0 <= end <= records.size
  claim leading_to(indexes, records, record, end) <= records[..end].count_of(record)

  if end > 0 {
    at_most_each_index(indexes, records, record, end - 1)
    one_more_index(indexes, records, record, end - 1)
    count_in_range(records.size, end - 1)
  }
}
