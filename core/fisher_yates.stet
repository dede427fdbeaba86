// The Fisher-Yates shuffle, for records that fit in one core's cache.

import ./streams { Stream }

// Up to this position, the choices for three records fit in one random word with bits to spare.
const last_batched = 1 << 20

// Swaps each record with one at or before its position. One word makes the choices for three
// records, as the digits of a number in mixed radix (Brackett-Rozinsky and Lemire, 2024).
pub fn shuffle<T>(edit records: [T], choices: Stream) {
  claim is_permutation(records, old records)

  var stream = copy choices, at = 1
  while at + 3 <= min(records.size, last_batched) {
    (first, second, third) = (u64(at + 1), u64(at + 2), u64(at + 3))
    word = stream.next_unbiased(first * second * third)
    records.swap(at, Int(word.mul_high(first)))
    records.swap(at + 1, Int((word *% first).mul_high(second)))
    records.swap(at + 2, Int((word *% first *% second).mul_high(third)))
    at += 3
  }

  for position in at..records.size { records.swap(position, stream.below(position + 1)) }
}
