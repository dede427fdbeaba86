// The Fisher-Yates shuffle, for records that fit in one core's cache.

import ./streams { Stream }
import ./swaps { Swaps, max_ready, next_three }

// Below this size, it isn't worth setting up the vector code.
const fewest_for_vectors = 256

// Swaps each record with one at or before its position.
pub fn shuffle<T>(edit records: [T], choices: Stream) {
  tested claim is_permutation(records, old records)

  if records.size < fewest_for_vectors {
    shuffle_few(edit records, choices)
    return
  }

  var planned = Swaps.new(choices, records.size)
  for start in 0..records.size by max_ready {
    planned.with_next(min(max_ready, records.size - start), partners => {
      for offset, partner in partners { records.swap(start + offset, Int(partner)) }
    })
  }
}

fn shuffle_few<T>(edit records: [T], choices: Stream) {
  require records.size < fewest_for_vectors
  tested claim is_permutation(records, old records)

  var stream = copy choices, at = 1
  while at + 3 <= records.size {
    for offset, partner in next_three(edit stream, at) { records.swap(at + offset, Int(partner)) }
    at += 3
  }

  for position in at..records.size { records.swap(position, stream.below(position + 1)) }
}
