// The Fisher-Yates shuffle, for records that fit in one core's cache.

import ./piles { tray_size }
import ./proofs/list_lemmas { joined }
import ./streams { Stream }
import ./swaps { Swaps, max_ready, next_three }

// Below this size, it isn't worth setting up the vector code.
const fewest_for_vectors = 256

// Swaps each record with one at or before its position.
pub fn shuffle<T>(edit records: [T], choices: Stream) {
  claim is_permutation(records, old records)

  if records.size < fewest_for_vectors {
    shuffle_few(edit records, choices)
    return
  }

  var planned = Swaps.new(choices, records.size)
  for start in 0..records.size by max_ready {
    planned.with_next(min(max_ready, records.size - start), partners => {
      for offset, partner in partners { records.swap(start + offset, Int(partner)) }
    })
  }
}

// Fills `out` with the runs' records, in the order that `shuffle` would give them. It reads each
// record just as its turn comes, so that waiting for memory overlaps with swapping.
pub fn shuffle_runs<T: Copy + Owned>(runs: [[T]], choices: Stream, edit out: [T]) {
  claim if joined(runs).size == out.size { is_permutation(out, joined(runs)) }

  var planned = Swaps.new(choices, out.size), filled: Size = 0
  for number, run in runs {
    invariant is_permutation(out[..filled], joined(runs[..number]))

    later = runs[min(number + 4, runs.size - 1)]
    planned.with_next(run.size, partners => {
      // The two calls are the same, but the first is unrolled.
      if run.size == tray_size {
        insert_run(edit out, filled, partners, run[..tray_size], later)
      } else {
        insert_run(edit out, filled, partners, run, later)
      }
    })

    filled += run.size
  }
}

// Has the effect of storing the run at `start`, and swapping each record with its partner.
inline fn insert_run<T: Copy + Owned>(
  edit out: [T],
  start: Size,
  partners: [u64],
  run: [T],
  later: [T],
) {
  require partners.size == run.size, start + run.size <= out.size
  claim is_permutation(out[..start + run.size], (old out)[..start] + run)

  for offset in 0..run.size {
    invariant is_permutation(out[..start + offset], (old out)[..start] + run[..offset])

    // Runs are too short and too far apart for the processor to see them coming. Asking for a
    // record at a time suits records of any size, and is much faster than asking in bursts.
    position = start + offset
    later.prefetch(offset)
    out.prefetch(position + 64)

    partner = partners[offset]
    if partner < u64(position) {
      out[position] = replace(edit out[partner], run[offset])
    } else {
      out[position] = run[offset]
    }
  }
}

fn shuffle_few<T>(edit records: [T], choices: Stream) {
  require records.size < fewest_for_vectors
  claim is_permutation(records, old records)

  var stream = copy choices, at = 1
  while at + 3 <= records.size {
    for offset, partner in next_three(edit stream, at) { records.swap(at + offset, Int(partner)) }
    at += 3
  }

  for position in at..records.size { records.swap(position, stream.below(position + 1)) }
}
