// The Fisher-Yates shuffle, for records that fit in one core's cache.

import ./piles { tray_size }
import ./streams { Stream }
import ./swaps { Swaps, max_ready, next_three }

// Below this size, it isn't worth setting up the vector code.
const fewest_for_vectors = 256

// Swaps each record with one at or before its position.
pub fn shuffle<T>(edit records: [T], choices: Stream) {
  tested claim is_permutation(records, old records)

  if records.size < fewest_for_vectors {
    shuffle_few(edit records, choices)
    return
  }

  var planned = Swaps.new(choices, records.size)
  for start in 0..records.size by max_ready {
    planned.with_next(min(max_ready, records.size - start), partners => {
      for offset, partner in partners { records.swap(start + offset, Int(partner)) }
    })
  }
}

// Fills `out` with the runs' records, in the order that `shuffle` would give them. It reads each
// record just as its turn comes, so that waiting for memory overlaps with swapping.
pub fn shuffle_runs<T: Copy + Owned>(runs: [[T]], choices: Stream, edit out: [T]) {
  var planned = Swaps.new(choices, out.size), filled: Size = 0
  for number, run in runs {
    // Runs are too short and too far apart for the processor to see them coming. Asking for them a
    // line at a time is much faster than in bursts.
    later = runs[min(number + 5, runs.size - 1)]
    planned.with_next(run.size, partners => {
      if run.size == tray_size {
        edit front = out[..filled + tray_size]
        later.prefetch(tray_size - 1)
        for line in 0..tray_size / 8 {
          later.prefetch(8 * line)
          front.prefetch(filled + 8 * (16 + line))
          for lane in 0..8 {
            offset = 8 * line + lane
            insert(edit front, filled + offset, partners[offset], run[offset])
          }
        }
      } else {
        for line in 0..=tray_size / 8 { later.prefetch(8 * line) }
        for offset, record in run { insert(edit out, filled + offset, partners[offset], record) }
      }
    })

    filled += run.size
  }
}

// Has the effect of storing the record at `position`, and swapping it with its partner.
inline fn insert<T>(edit records: [T], position: Size, partner: u64, take record: T) {
  require position < records.size

  if partner < u64(position) {
    records[position] = replace(edit records[partner], record)
  } else {
    records[position] = record
  }
}

fn shuffle_few<T>(edit records: [T], choices: Stream) {
  require records.size < fewest_for_vectors
  tested claim is_permutation(records, old records)

  var stream = copy choices, at = 1
  while at + 3 <= records.size {
    for offset, partner in next_three(edit stream, at) { records.swap(at + offset, Int(partner)) }
    at += 3
  }

  for position in at..records.size { records.swap(position, stream.below(position + 1)) }
}
