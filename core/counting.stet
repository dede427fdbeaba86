// Terms and lemmas for proving that no record is lost or repeated. None of this is compiled.

pub spec fn joined<T: Exact>(lists: [[T]]) -> [T] { lists.flat_map(list => list) }

pub spec fn begins<T: Exact>(whole: [T], start: [T]) -> Bool {
  start.size <= whole.size and identical(whole[..start.size], start)
}

pub proof fn counts_of_joined<T: Exact>(lists: [[T]], record: T) {
  claim joined(lists).count_of(record) == lists.sum(list => list.count_of(record))
}

pub proof fn size_of_joined<T: Exact>(lists: [[T]]) {
  claim joined(lists).size == lists.sum(list => list.size)
}

pub proof fn push_to_one<T: Exact>(lists: [[T]], whole: [T], at: Int, record: T) {
  require 0 <= at < lists.size, is_permutation(joined(lists), whole)

  spec pushed = lists.with_item_at(at, lists[at] + [record])
  claim is_permutation(joined(pushed), whole + [record])

  prove every other in joined(pushed) + whole + [record] {
    joined(pushed).count_of(other) == (whole + [record]).count_of(other)
  } by {
    counts_of_joined(lists, other)
    counts_of_joined(pushed, other)
    permutation_count_of(joined(lists), whole, other)
  }
}
