// Finds the records of one stripe that finish a weighted race by a cutoff. A cheap test rules out
// most of the others, and the rest are packed into heats, whose times vectors work out together.

import ./finish_times { Deadline, chance_at, chance_of, exponential, time_key }
import ./marks { each_mark }
import ./streams { Stream, row_size }

// The first weight that's negative, infinite or not a number.
pub data BadWeight { offset: Size }

pub inline fn is_valid(weight: F64) -> Bool {
  claim result == (weight >= 0.0 and weight.is_finite())

  (weight >= 0.0) & (weight <= F64.max_value())
}

pub spec fn are_valid(weights: [F64], start: Int, end: Int) -> Bool {
  0 <= start and end <= weights.size and every at in start..end { is_valid(weights[at]) }
}

pub spec fn is_bad(weights: [F64], at: Int) -> Bool {
  0 <= at < weights.size and not is_valid(weights[at])
}

// The weights are read this many at a time, and a heat is run once it has this many records.
const piece_size = 256

type Heat {
  offsets: [Int; 2 * piece_size] = [0; 2 * piece_size],
  weights: [F64; 2 * piece_size] = [1.0; 2 * piece_size],
  waits: [F64; 2 * piece_size] = [0.0; 2 * piece_size],
  times: [Int; 2 * piece_size] = [0; 2 * piece_size],
}

// Passes `visit` the time and offset of each record that finishes by the cutoff, in order of
// offset. Each of those offsets, and a few others, is first passed to `foresee`.
pub inline fn each_finisher(
  weights: [F64],
  chances: Stream,
  cutoff: Int,
  foresee: fn(Int),
  visit: fn(Int, Int),
) fails BadWeight {
  claim if succeeds { are_valid(weights, 0, weights.size) }
  claim if fails BadWeight(bad) { is_bad(weights, bad.offset) }

  deadline = Deadline.new(cutoff)
  var heat = Heat {}, size = 0
  for start in 0..weights.size by piece_size {
    invariant are_valid(weights, 0, min(start, weights.size))

    var hopeful = [u64(0); piece_size / 64]
    piece = weights[start..min(start + piece_size, weights.size)]
    if not mark_hopeful(piece, chances.after(start), deadline, edit hopeful) {
      at = piece.find_where(weight => not is_valid(weight)) else panic("the piece has a bad weight")
      fail BadWeight { offset: start + at }
    }

    each_mark(hopeful, at => {
      (heat.offsets[size], heat.weights[size]) = (start + at, piece[at])
      foresee(start + at)
      size += 1
    })

    if size >= piece_size or start + piece.size == weights.size {
      var in_time = [u64(0); 2 * piece_size / 64]
      heat.run(size, chances, cutoff, edit in_time)
      each_mark(in_time, at => visit(heat.times[at], heat.offsets[at]))
      size = 0
    }
  }
}

// Marks the records that may meet the deadline, and returns whether all of the weights are valid.
simd fn mark_hopeful(
  weights: [F64],
  chances: Stream,
  deadline: Deadline,
  edit marks: [u64],
) -> Bool {
  claim result == are_valid(weights, 0, weights.size)

  var rows = chances.rows(), invalid = [u64(0); row_size]
  for number in 0..weights.size / 64 {
    invariant (invalid == [0; row_size]) == are_valid(weights, 0, 64 * number)

    group = weights.chunk(number, 64)
    var group_marks: u64 = 0
    for row in 0..64 / row_size {
      invariant (invalid == [0; row_size]) == are_valid(weights, 0, 64 * number + row_size * row)

      weights.prefetch(64 * number + row_size * row + 256)
      words = rows.next()
      var row_marks: u8 = 0
      for lane in 0..row_size {
        is_hopeful = deadline.may_be_met(chance_of(words[lane]), group[row_size * row + lane])
        row_marks |= if is_hopeful { u8(1) << lane } else { 0 }
      }

      for lane in 0..row_size {
        invalid[lane] = if is_valid(group[row_size * row + lane]) { invalid[lane] } else { 1 }
      }

      group_marks |= u64(row_marks) << (row_size * row)
    }

    marks[number] = group_marks
  }

  for at in weights.size.round_down(64)..weights.size {
    invariant (invalid == [0; row_size]) == are_valid(weights, 0, at)

    if not is_valid(weights[at]) { return false }
    if deadline.may_be_met(chance_at(chances, at), weights[at]) {
      marks[at / 64] |= u64(1) << (at % 64)
    }
  }

  invalid == [0; row_size]
}

// Works out the times of the first `size` records, and marks those that are by the cutoff.
simd fn Heat.run(edit self, size: Size, chances: Stream, cutoff: Int, edit marks: [u64]) {
  // A time is a long chain of steps. In three shorter loops, the processor can overlap more of
  // them.
  rows = size.ceil_div(row_size)
  for row in 0..rows {
    offsets = @offsets.chunk(row, row_size)
    edit waits = @waits.chunk(row, row_size)
    for lane in 0..row_size { waits[lane] = chance_at(chances, offsets[lane]) }
  }

  for edit wait in @waits[..rows * row_size] { wait = exponential(wait) }
  for row in 0..rows {
    weights = @weights.chunk(row, row_size)
    waits = @waits.chunk(row, row_size)
    var times = [0; row_size], in_time: u8 = 0
    for lane in 0..row_size { times[lane] = time_key(waits[lane], weights[lane]) }
    for lane in 0..row_size {
      in_time |= if times[lane] <= cutoff { u8(1) << lane } else { 0 }
    }

    edit out = @times.chunk(row, row_size)
    for lane in 0..row_size { out[lane] = times[lane] }
    marks[row / 8] |= u64(in_time) << (row_size * (row % 8))
  }

  // The last row may have lanes that are left from an earlier heat.
  if size % 64 > 0 { marks[size / 64] &= (u64(1) << (size % 64)) - 1 }
}
