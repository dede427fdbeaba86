// Weighted sampling as a race (Efraimidis and Spirakis, 2006). Each record finishes at a random
// exponential time divided by its weight. The order in which they finish is distributed just as if
// they were drawn one at a time, each with a chance in proportion to its weight.
//
// A few records are probed, to guess when enough will have finished. One pass over the weights then
// deals those that finish by that cutoff onto piles, by time, and each pile is sorted in cache.

import parallel
import ./finish_times { chance_at, exponential, time_key }
import ./heats { are_valid, each_finisher, is_bad, is_valid }
import ./piles { Dealer, PileCount, Piles, max_dealt, max_piles }
import ./placeholders { placeholders }
import ./ranking { Cells, Finisher }
import ./streams { Stream }

// At most one record in this many is probed.
const probe_spacing = 256

// More probes than this would cost more time than their better guesses would save.
const max_probes = 1 << 17

const no_cutoff = Int.max_value()

// How the work is shared out, which doesn't affect the outcome.
pub data Pieces { stripe_size: Int where 1 <= it <= max_dealt, pile_size: Int where it >= 1 }

pub fn Pieces.for_size(size: Size) -> Pieces {
  stripe_size = size.ceil_div(32).round_up(64).clamp(1 << 16, max_dealt)
  Pieces { stripe_size, pile_size: 1 << 15 }
}

pub type Refusal = too_few_records(available: Size) | bad_weight(index: Size)

// Returns the first `count` records to finish, in order. A tie goes to the lower index. Records
// travel with their times, since fetching them at random afterward is slower than sorting them.
pub fn winners<T: Copy + Owned>(
  weights: [F64],
  count: Size,
  stream: Stream,
  pieces: Pieces,
  prefetch: pure fn(Int),
  record_at: pure fn(Int) -> T,
) -> List<T> fails Refusal {
  claim if succeeds { are_valid(weights, 0, weights.size) }
  claim if fails :bad_weight(index) { is_bad(weights, index) }

  // A plan that lets too few finish only costs time.
  probes = probe(weights, stream)
  var rank = safe_rank(count, weights.size)
  loop {
    plan = Plan.new(probes, rank, weights.size, pieces)
    stripes = finish_by(weights, stream, plan, pieces, prefetch, record_at)
    bounds = piles.bounds(stripes, plan.pile_count)
    finished = bounds[plan.pile_count]
    if finished >= count { return first_ranked(stripes, bounds, plan, count, record_at) }
    if plan.cutoff == no_cutoff { fail :too_few_records(finished) }
    rank *= 2
  }
}

fn spacing_for(size: Size) -> Size { max(probe_spacing, size / max_probes) }

// Returns the times of some evenly spread records, in order, with `no_cutoff` for a zero weight.
fn probe(weights: [F64], stream: Stream) -> List<Int> {
  spacing = spacing_for(weights.size)
  var times = parallel.filled_by(weights.size / spacing, number => {
    index = probed_index(stream, number, spacing)
    if weights[index] > 0.0 and is_valid(weights[index]) {
      time_key(exponential(chance_at(stream.child(0), index)), weights[index])
    } else {
      no_cutoff
    }
  })

  parallel.sort_by_int(edit times, time => time)
  times
}

// A random probe can't fall in step with a pattern in the weights.
fn probed_index(stream: Stream, number: Int, spacing: Size) -> Int {
  var offsets = stream.child(1).child(number)
  number * spacing + offsets.below(spacing)
}

// Returns the rank of a probe by whose time `count` records have probably finished. It's four
// standard deviations to the safe side.
fn safe_rank(count: Size, size: Size) -> Size {
  expected = min(count, size) / spacing_for(size)
  expected + 4 * expected.isqrt() + 8
}

// Which records to keep, and which pile each goes on. A later time never has an earlier pile.
type Plan {
  cutoff: Int,
  expected: Size,
  cells: Cells,
  pile_of_cell: List<u16>,
  pile_count: PileCount,
}

// Cuts off at the probe that has this rank, if any does, and gives each pile about the same number
// of the probes up to it.
fn Plan.new(all_probes: [Int], rank: Size, size: Size, pieces: Pieces) -> Plan {
  cutoff = all_probes.get(rank) else no_cutoff
  probes = all_probes[..all_probes.partition_point(time => time != no_cutoff)].first_items(rank + 1)
  expected = probes.size * spacing_for(size)
  pile_count = (expected / pieces.pile_size).clamp(1, max_piles)
  cells = Cells.new(probes.first() else 0, probes.last() else 0, 32 * pile_count)
  var earlier = 0
  pile_of_cell = List.filled_by(cells.count, cell => {
    while earlier < probes.size and cells.cell_of(probes[earlier]) < cell { earlier += 1 }
    u16(earlier * pile_count / (probes.size + 1))
  })

  Plan { cutoff, expected, cells, pile_of_cell, pile_count }
}

inline fn Plan.pile_of(self, time: Int) -> u16 { @pile_of_cell[@cells.cell_of(time)] }

// Returns the times of a pile's cells. The first and last piles also have any that are beyond them.
fn Plan.range_of(self, pile: Int) -> (Int, Int) {
  first = @pile_of_cell.partition_point(other => Int(other) < pile)
  end = @pile_of_cell.partition_point(other => Int(other) <= pile)
  (@cells.start_of(first), @cells.start_of(end))
}

// Deals the records that finish by the plan's cutoff.
fn finish_by<T: Copy + Owned>(
  weights: [F64],
  stream: Stream,
  plan: Plan,
  pieces: Pieces,
  prefetch: pure fn(Int),
  record_at: pure fn(Int) -> T,
) -> List<Piles<Finisher<T>>> fails Refusal {
  claim if succeeds { are_valid(weights, 0, weights.size) }
  claim if fails refusal { refusal is :bad_weight(index) and is_bad(weights, index) }

  stripe_count = weights.size.ceil_div(pieces.stripe_size)
  stripes = parallel.filled_by(stripe_count, number => {
    start = number * pieces.stripe_size
    end = min(start + pieces.stripe_size, weights.size)
    finish_stripe(
      weights,
      start,
      end,
      stream,
      plan,
      plan.expected / stripe_count,
      prefetch,
      record_at,
    )
  })

  prove every number in 0..stripe_count {
    are_valid(
      weights,
      number * pieces.stripe_size,
      min((number + 1) * pieces.stripe_size, weights.size),
    )
  }

  prove every number in 0..=stripe_count {
    are_valid(weights, 0, min(number * pieces.stripe_size, weights.size))
  }

  stripes
}

fn finish_stripe<T: Copy + Owned>(
  weights: [F64],
  start: Size,
  end: Size,
  stream: Stream,
  plan: Plan,
  expected: Size,
  prefetch: pure fn(Int),
  record_at: pure fn(Int) -> T,
) -> Piles<Finisher<T>> fails Refusal {
  claim if succeeds { are_valid(weights, start, end) }
  claim if fails refusal { refusal is :bad_weight(index) and is_bad(weights, index) }

  var dealer = Dealer<Finisher<T>>.new(plan.pile_count, 0, expected, at => Finisher {
    time: 0,
    record: record_at((start + at) % weights.size),
  })

  each_finisher(
    weights[start..end],
    stream.child(0).after(start),
    plan.cutoff,
    offset => prefetch(start + offset),
    (time, offset) => dealer.deal(plan.pile_of(time), Finisher {
      time,
      record: record_at(start + offset),
    }),
  ) catch bad {
    fail Refusal.bad_weight(start + bad.offset)
  }

  dealer.finish()
}

fn first_ranked<T: Copy + Owned>(
  stripes: [Piles<Finisher<T>>],
  bounds: [Int],
  plan: Plan,
  count: Size,
  record_at: pure fn(Int) -> T,
) -> List<T> {
  var records = placeholders(count, record_at)

  // allow(slow-guard): it checks the bounds once, and there is only one for each pile.
  parallel.parts(edit records, bounds.map(bound => min(bound, count)), (pile, edit out) => {
    (earliest, latest) = plan.range_of(pile)
    ranking.rank(piles.spilled_runs(stripes, pile), earliest, latest, edit out)
  })

  records
}
