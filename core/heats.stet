// Finds the records of one stripe that finish a weighted race by a cutoff. A cheap test rules out
// most of the others, and the rest are packed into heats, whose times vectors work out together.

import ./finish_times { Deadline, chance_at, chance_of, exponential, time_key }
import ./marks { each_mark, is_marked }
import ./piles { Dealer }
import ./proofs/list_lemmas { are_at, is_drawn_from, leading_to }
import ./ranking { Finisher, indexes_of }
import ./streams { Stream, row_size }

part proofs/heats

// The first weight that's negative, infinite or not a number.
pub data BadWeight { index: Size }

pub inline fn is_valid(weight: F64) -> Bool {
  claim result == (weight >= 0.0 and weight.is_finite())

  (weight >= 0.0) & (weight <= F64.max_value())
}

pub spec fn are_valid(weights: [F64], start: Int, end: Int) -> Bool {
  0 <= start and end <= weights.size and every at in start..end { is_valid(weights[at]) }
}

pub spec fn is_bad(weights: [F64], at: Int) -> Bool {
  0 <= at < weights.size and not is_valid(weights[at])
}

// The weights are read this many at a time, and a heat is run once it has this many records.
const piece_size = 256

type Heat {
  indexes: [Int; 2 * piece_size] = [0; 2 * piece_size],
  weights: [F64; 2 * piece_size] = [1.0; 2 * piece_size],
  waits: [F64; 2 * piece_size] = [0.0; 2 * piece_size],
  times: [Int; 2 * piece_size] = [0; 2 * piece_size],
}

// Deals each record from `start` to `end` that finishes by the cutoff, in order, to the pile for
// its time.
pub inline fn deal_finishers(
  edit dealer: Dealer<Finisher>,
  weights: [F64],
  start: Size,
  end: Size,
  chances: Stream,
  cutoff: Int,
  pile_of: pure fn(Int) -> u16,
) fails BadWeight {
  require start <= end <= weights.size

  spec piles = old dealer.ledger.piles.size
  spec is_ready = (old dealer).spills(piles)
    and old dealer.ledger.dealt.is_empty()
    and every time: Int { pile_of(time) < piles }
  claim if succeeds { are_valid(weights, start, end) }
  claim if fails BadWeight(bad) { is_bad(weights, bad.index) }
  claim if succeeds and is_ready {
    dealer.spills(piles)
      and is_drawn_from(indexes_of(dealer.ledger.dealt), drawable(weights, start, end))
  }

  deadline = Deadline.new(cutoff)
  var heat = Heat {}, size = 0
  spec var passed: Int = start
  for first in start..end by piece_size {
    // The records before `passed` have been dealt or ruled out, and the heat has only later ones.
    invariant start <= passed and are_entered(heat.indexes, size, weights, passed, min(first, end))

    // Only records with some weight have been dealt, and none of them twice.
    invariant if is_ready {
      dealer.spills(piles)
        and is_drawn_from(indexes_of(dealer.ledger.dealt), drawable(weights, start, passed))
    }

    var hopeful = [u64(0); piece_size / 64]
    piece = weights[first..min(first + piece_size, end)]
    if not mark_hopeful(piece, chances.after(first), deadline, edit hopeful) {
      at = piece.find_where(weight => not is_valid(weight)) else panic("the piece has a bad weight")
      fail BadWeight { index: first + at }
    }

    each_mark(hopeful, at => {
      invariant are_entered(heat.indexes, size, weights, passed, first + min(at, piece.size))

      prove at < piece.size and piece[at] > 0.0
      (heat.indexes[size], heat.weights[size]) = (first + at, piece[at])
      size += 1
    })

    if size >= piece_size or first + piece.size == end {
      var in_time = [u64(0); 2 * piece_size / 64]
      heat.run(size, chances, cutoff, edit in_time)
      each_mark(in_time, at => {
        invariant start <= passed <= first + piece.size
        invariant every later in at..size { passed <= heat.indexes[later] }
        invariant if is_ready {
          dealer.spills(piles)
            and is_drawn_from(indexes_of(dealer.ledger.dealt), drawable(weights, start, passed))
        }

        prove is_marked(in_time, at)
        (time, index) = (heat.times[at], heat.indexes[at])
        proof if is_ready {
          draw_next(indexes_of(dealer.ledger.dealt), weights, start, passed, index)
        }

        dealer.deal(pile_of(time), Finisher { time, index })
        spec passed = index + 1
      })

      size = 0
    }
  }

  proof if is_ready {
    draw_later(indexes_of(dealer.ledger.dealt), weights, start, passed, end)
  }
}

// The indexes from `start` to `end` whose weights are positive.
pub spec fn drawable(weights: [F64], start: Int, end: Int) -> [Int] {
  require 0 <= start <= end <= weights.size

  range_list(start, end).filter(index => weights[index] > 0.0)
}

// The records at those indexes.
pub spec fn with_weight<T: Exact>(records: [T], weights: [F64], start: Int, end: Int) -> [T] {
  require 0 <= start <= end <= weights.size, records.size == weights.size

  drawable(weights, start, end).map(index => records[index])
}

// Marks the records that may meet the deadline, and returns whether all of the weights are valid.
simd fn mark_hopeful(
  weights: [F64],
  chances: Stream,
  deadline: Deadline,
  edit marks: [u64],
) -> Bool {
  spec was_clear = (old marks).all(word => word == 0)
  claim result == are_valid(weights, 0, weights.size)
  claim if was_clear { marks_no_zero(marks, weights) }

  var rows = chances.rows(), invalid = [u64(0); row_size]
  for number in 0..weights.size / 64 {
    invariant if was_clear { marks_no_zero(marks, weights) }

    group = weights.chunk(number, 64)
    var group_marks: u64 = 0
    for row in 0..64 / row_size {
      invariant (invalid == [0; row_size]) == are_valid(weights, 0, 64 * number + row_size * row)
      invariant marks_no_zero_from(group_marks, weights, 64 * number)

      weights.prefetch(64 * number + row_size * row + 256)
      words = rows.next()
      var row_marks: u8 = 0
      for lane in 0..row_size {
        is_hopeful = deadline.may_be_met(chance_of(words[lane]), group[row_size * row + lane])
        row_marks |= if is_hopeful { u8(1) << lane } else { 0 }
      }

      for lane in 0..row_size {
        invalid[lane] = if is_valid(group[row_size * row + lane]) { invalid[lane] } else { 1 }
      }

      group_marks |= u64(row_marks) << (row_size * row)
    }

    marks[number] = group_marks
  }

  for at in weights.size.round_down(64)..weights.size {
    if not is_valid(weights[at]) { return false }
    if deadline.may_be_met(chance_at(chances, at), weights[at]) {
      marks[at / 64] |= u64(1) << (at % 64)
    }
  }

  invalid == [0; row_size]
}

// Works out the times of the first `size` records, and marks those that are by the cutoff.
simd fn Heat.run(edit self, size: Size, chances: Stream, cutoff: Int, edit marks: [u64]) {
  spec was_clear = (old marks).all(word => word == 0)
  claim if was_clear {
    every at in size..64 * marks.size { not is_marked(marks, at) }
  }

  // A time is a long chain of steps. In three shorter loops, the processor can overlap more of
  // them.
  rows = size.ceil_div(row_size)
  for row in 0..rows {
    indexes = @indexes.chunk(row, row_size)
    edit waits = @waits.chunk(row, row_size)
    for lane in 0..row_size { waits[lane] = chance_at(chances, indexes[lane]) }
  }

  for edit wait in @waits[..rows * row_size] { wait = exponential(wait) }
  for row in 0..rows {
    invariant if was_clear {
      every number in size.ceil_div(64)..marks.size { marks[number] == 0 }
    }

    weights = @weights.chunk(row, row_size)
    waits = @waits.chunk(row, row_size)
    var times = [0; row_size], in_time: u8 = 0
    for lane in 0..row_size { times[lane] = time_key(waits[lane], weights[lane]) }
    for lane in 0..row_size {
      in_time |= if times[lane] <= cutoff { u8(1) << lane } else { 0 }
    }

    edit out = @times.chunk(row, row_size)
    for lane in 0..row_size { out[lane] = times[lane] }
    marks[row / 8] |= u64(in_time) << (row_size * (row % 8))
  }

  // The last row may have lanes that are left from an earlier heat.
  if size % 64 > 0 { marks[size / 64] &= (u64(1) << (size % 64)) - 1 }
}
