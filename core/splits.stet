// What the plain and the grouped split have in common. Each draws a part for every record in its
// own way, and then the records are copied into their parts.

import ./narrow { Narrow, widened }
import ./partition { Rounds, partition }
import ./proofs/list_lemmas { joined }
import ./proofs/sort_lemmas { by_keys, having }

// Each record's part, and each part's size.
pub data Assignment<Part: Narrow> { part_of: List<Part>, sizes: List<Int> }

// Whether it has a size for each of this many parts, and they're the true ones.
pub spec fn Assignment.has_sizes(self, part_count: Int) -> Bool {
  @sizes.size == part_count
    and every part, size in @sizes { size == widened(@part_of).count_of(part) }
}

// Each part's records, in their original order. Proofs also have each record's part.
pub data Split<T: Owned> { parts: List<List<T>>, part_of: ProofOnly<List<Int>> }

pub fn Assignment.split<Part: Narrow, T: Copy + Owned>(
  self,
  record_at: pure fn(Int) -> T,
) -> Split<T> {
  parts = partition(@part_of, @sizes, Rounds.for_parts(@sizes.size), record_at)
  Split { parts, part_of: proof_only(widened(@part_of)) }
}

// Whether each list has just the records that `part_of` gives it, in their original order.
pub spec fn are_parts<T: Exact>(lists: [[T]], records: [T], part_of: [Int]) -> Bool {
  records.size == part_of.size
    and every part, list in lists { identical(list, having(records, part_of, part)) }
}

pub proof fn parts_keep_all<T: Exact>(lists: [[T]], records: [T], part_of: [Int]) {
  require are_parts(lists, records, part_of), every part in part_of { 0 <= part < lists.size }
  claim is_permutation(joined(lists), records)

  prove every count in 0..=lists.size {
    identical(joined(lists[..count]), by_keys(records, part_of, count))
  }

  sort_lemmas.keeps_all(records, part_of, lists.size)
}
