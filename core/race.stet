// Weighted sampling as a race (Efraimidis and Spirakis, 2006). Each record finishes at a random
// exponential time divided by its weight. The order in which they finish is distributed just as if
// they were drawn one at a time, each with a chance in proportion to its weight.

import parallel
import ./finish_times { chance_at, earliest_key, exponential, time_key }
import ./streams { Stream }

const block_size = 1 << 16

// One record in this many is probed, to guess when enough of them will have finished.
const probe_spacing = 256

const no_cutoff = Int.max_value()

data Finisher { time: Int, index: Size }

spec fn has_weight(weights: [F64], index: Int) -> Bool {
  0 <= index < weights.size and weights[index] > 0.0
}

// Returns the indexes of the first `count` records to finish, in order, or of all that do if there
// are fewer. A tie goes to the lower index. The weights have to be finite.
pub fn winners(weights: [F64], count: Size, stream: Stream) -> List<Int> {
  claim result.size <= count
  claim every index in result { has_weight(weights, index) }

  var finishers = finish_enough(weights, count, stream, guess_cutoffs(weights, count, stream))
  parallel.sort_by_int(edit finishers, finisher => finisher.time)
  parallel.map(finishers.first_items(count), finisher => Int(finisher.index))
}

// Tries each cutoff until `count` records finish by one. A bad guess only costs time and memory.
fn finish_enough(weights: [F64], count: Size, stream: Stream, cutoffs: [Int]) -> List<Finisher> {
  claim every finisher in result { has_weight(weights, finisher.index) }

  for cutoff in cutoffs {
    finishers = finish_by(weights, stream, cutoff)
    if finishers.size >= count { return finishers }
  }

  finish_by(weights, stream, no_cutoff)
}

// Returns ever later times by which `count` records have probably finished. The first is four
// standard deviations to the safe side.
fn guess_cutoffs(weights: [F64], count: Size, stream: Stream) -> List<Int> {
  var times = parallel.filled_by(weights.size / probe_spacing, number => {
    // A random probe can't fall in step with a pattern in the weights.
    var probes = stream.child(1).child(number)
    index = number * probe_spacing + probes.below(probe_spacing)
    if weights[index] > 0.0 {
      time_key(exponential(chance_at(stream.child(0), index)), weights[index])
    } else {
      no_cutoff
    }
  })

  parallel.sort_by_int(edit times, time => time)
  expected = count / probe_spacing
  var cutoffs = List<Int>(), rank = expected + 4 * expected.isqrt() + 8
  while rank < times.size and times[rank] != no_cutoff {
    cutoffs.push(times[rank])
    rank *= 2
  }

  cutoffs
}

// Returns the records that finish by the cutoff, in order of index.
fn finish_by(weights: [F64], stream: Stream, cutoff: Int) -> List<Finisher> {
  claim every finisher in result { has_weight(weights, finisher.index) }

  blocks = parallel.filled_by(weights.size.ceil_div(block_size), number => {
    finish_block(weights, number * block_size, stream.child(0), cutoff)
  })

  blocks.flatten()
}

fn finish_block(weights: [F64], start: Size, chances: Stream, cutoff: Int) -> List<Finisher> {
  claim every finisher in result { has_weight(weights, finisher.index) }

  var finishers = List<Finisher>()
  for index in start..min(start + block_size, weights.size) {
    weight = weights[index]
    chance = chance_at(chances, index)

    // One branch rules out most records, with no logarithm or division.
    if (weight > 0.0) & (earliest_key(chance, weight) <= cutoff) {
      time = time_key(exponential(chance), weight)
      if time <= cutoff { finishers.push(Finisher { time, index }) }
    }
  }

  finishers
}
