// Weighted sampling as a race (Efraimidis and Spirakis, 2006). Each record finishes at a random
// exponential time divided by its weight. The order in which they finish is distributed just as if
// they were drawn one at a time, each with a chance in proportion to its weight.
//
// A few records are probed, to guess when enough will have finished. One pass over the weights then
// deals those that finish by that cutoff onto piles, by time, and each pile is sorted in cache.

import parallel
import ./finish_times { chance_at, exponential, time_key }
import ./heats { are_valid, deal_finishers, drawable, is_bad, is_valid }
import ./piles {
  Dealer, PileCount, Piles, all_dealt, gathered, gathered_below, max_dealt, max_piles,
}
import ./proofs/list_lemmas { is_drawn_from }
import ./ranking { Cells, Finisher, indexes_of }
import ./streams { Stream }

part proofs/race

// At most one record in this many is probed.
const probe_spacing = 256

// More probes than this would cost more time than their better guesses would save.
const max_probes = 1 << 17

const no_cutoff = Int.max_value()

// How the work is shared out, which doesn't affect the outcome.
pub data Pieces { stripe_size: Int where 1 <= it <= max_dealt, pile_size: Int where it >= 1 }

pub fn Pieces.for_size(size: Size) -> Pieces {
  stripe_size = size.ceil_div(32).round_up(64).clamp(1 << 16, max_dealt)
  Pieces { stripe_size, pile_size: 1 << 15 }
}

pub type Refusal = too_few_records(available: Size) | bad_weight(index: Size)

// Returns the first `count` indexes to finish, in order. A tie goes to the lower index.
pub fn winners(weights: [F64], count: Size, stream: Stream, pieces: Pieces) -> List<Int>
    fails Refusal {
  claim if succeeds { are_valid(weights, 0, weights.size) }
  claim if fails :bad_weight(index) { is_bad(weights, index) }
  claim if succeeds {
    result.size == count and is_drawn_from(result, drawable(weights, 0, weights.size))
  }

  // A plan that lets too few finish only costs time.
  probes = probe(weights, stream)
  var rank = safe_rank(count, weights.size)
  loop {
    plan = Plan.new(probes, rank, weights.size, pieces)
    stripes = finish_by(weights, stream, plan, pieces)
    bounds = piles.bounds(stripes, plan.pile_count)
    finished = bounds[plan.pile_count]
    if finished >= count {
      first = first_ranked(stripes, bounds, plan, count)
      return first
    }

    if plan.cutoff == no_cutoff { fail :too_few_records(finished) }
    rank *= 2
  }
}

fn spacing_for(size: Size) -> Size { max(probe_spacing, size / max_probes) }

// Returns the times of some evenly spread records, in order, with `no_cutoff` for a zero weight.
fn probe(weights: [F64], stream: Stream) -> List<Int> {
  spacing = spacing_for(weights.size)
  var times = parallel.filled_by(weights.size / spacing, number => {
    index = probed_index(stream, number, spacing)
    if weights[index] > 0.0 and is_valid(weights[index]) {
      time_key(exponential(chance_at(stream.child(0), index)), weights[index])
    } else {
      no_cutoff
    }
  })

  parallel.sort_by_int(edit times, time => time)
  times
}

// A random probe can't fall in step with a pattern in the weights.
fn probed_index(stream: Stream, number: Int, spacing: Size) -> Int {
  var offsets = stream.child(1).child(number)
  number * spacing + offsets.below(spacing)
}

// Returns the rank of a probe by whose time `count` records have probably finished. It's four
// standard deviations to the safe side.
fn safe_rank(count: Size, size: Size) -> Size {
  expected = min(count, size) / spacing_for(size)
  expected + 4 * expected.isqrt() + 8
}

// Which records to keep, and which pile each goes on. A later time never has an earlier pile.
type Plan {
  cutoff: Int,
  expected: Size,
  cells: Cells,
  pile_of_cell: List<u16>,
  pile_count: PileCount,
}
  claim @pile_of_cell.size == @cells.count
  claim @pile_count > 0 and every pile in @pile_of_cell { pile < @pile_count }

// Cuts off at the probe that has this rank, if any does, and gives each pile about the same number
// of the probes up to it.
fn Plan.new(all_probes: [Int], rank: Size, size: Size, pieces: Pieces) -> Plan {
  cutoff = all_probes.get(rank) else no_cutoff
  probes = all_probes[..all_probes.partition_point(time => time != no_cutoff)].first_items(rank + 1)
  expected = probes.size * spacing_for(size)
  pile_count = (expected / pieces.pile_size).clamp(1, max_piles)
  cells = Cells.new(probes.first() else 0, probes.last() else 0, 32 * pile_count)
  var earlier = 0
  pile_of_cell = List.filled_by(cells.count, cell => {
    while earlier < probes.size and cells.cell_of(probes[earlier]) < cell { earlier += 1 }
    u16(earlier * pile_count / (probes.size + 1))
  })

  Plan { cutoff, expected, cells, pile_of_cell, pile_count }
}

inline fn Plan.pile_of(self, time: Int) -> u16 {
  claim never panics

  @pile_of_cell[@cells.cell_of(time)]
}

// Returns the times of a pile's cells. The first and last piles also have any that are beyond them.
fn Plan.range_of(self, pile: Int) -> (Int, Int) {
  first = @pile_of_cell.partition_point(other => Int(other) < pile)
  end = @pile_of_cell.partition_point(other => Int(other) <= pile)
  (@cells.start_of(first), @cells.start_of(end))
}

// Deals the records that finish by the plan's cutoff.
fn finish_by(weights: [F64], stream: Stream, plan: Plan, pieces: Pieces) -> List<Piles<Finisher>>
    fails Refusal {
  claim if succeeds {
    (every stripe in result { stripe.is_spilled(plan.pile_count) })
      and is_drawn_from(indexes_of(all_dealt(result)), drawable(weights, 0, weights.size))
  }

  claim if succeeds { are_valid(weights, 0, weights.size) }
  claim if fails refusal { refusal is :bad_weight(index) and is_bad(weights, index) }

  stripe_count = weights.size.ceil_div(pieces.stripe_size)
  stripes = parallel.filled_by(stripe_count, number => {
    start = number * pieces.stripe_size
    end = min(start + pieces.stripe_size, weights.size)
    finish_stripe(weights, start, end, stream, plan, plan.expected / stripe_count)
  })

  proof valid_by_stripes(weights, stripe_count, pieces.stripe_size)

  proof drawn_by_stripes(stripes, weights, pieces.stripe_size)
  stripes
}

fn finish_stripe(
  weights: [F64],
  start: Size,
  end: Size,
  stream: Stream,
  plan: Plan,
  expected: Size,
) -> Piles<Finisher> fails Refusal {
  require start <= end <= weights.size

  claim if succeeds {
    result.is_spilled(plan.pile_count)
      and is_drawn_from(indexes_of(result.ledger.dealt), drawable(weights, start, end))
  }

  claim if succeeds { are_valid(weights, start, end) }
  claim if fails refusal { refusal is :bad_weight(index) and is_bad(weights, index) }

  var dealer =
    Dealer<Finisher>.new(plan.pile_count, 0, expected, _ => Finisher { time: 0, index: 0 })

  deal_finishers(
    edit dealer,
    weights,
    start,
    end,
    stream.child(0),
    plan.cutoff,
    time => plan.pile_of(time),
  ) catch bad {
    fail Refusal.bad_weight(bad.index)
  }

  dealer.finish()
}

fn first_ranked(stripes: [Piles<Finisher>], bounds: [Int], plan: Plan, count: Size) -> List<Int> {
  spec is_ready = (every stripe in stripes { stripe.is_spilled(plan.pile_count) })
    and bounds.size == plan.pile_count + 1
    and bounds[0] == 0
    and bounds[plan.pile_count] >= count
  claim result.size == count
  claim if is_ready { is_drawn_from(result, indexes_of(all_dealt(stripes))) }

  var indexes = parallel.filled_by(count, _ => 0)
  ends = bounds.map(bound => min(bound, count))
  spec var filled = indexes[..0]

  // allow(slow-guard): it checks the bounds once, and there is only one for each pile.
  parallel.parts(edit indexes, ends, (pile, edit out) => {
    invariant if is_ready { identical(indexes[..ends[pile]], filled) }
    invariant if is_ready {
      is_drawn_from(filled, indexes_of(gathered_below(stripes, pile)))
    }

    (earliest, latest) = plan.range_of(pile)
    ranking.rank(piles.spilled_runs(stripes, pile), earliest, latest, edit out)

    spec filled = filled + out
  })

  proof if is_ready {
    ranked = indexes_of(gathered_below(stripes, plan.pile_count))
    piles.gathers_all(stripes, plan.pile_count)
    list_lemmas.drawn_in_turn(indexes, ranked, indexes_of(all_dealt(stripes)))
  }

  indexes
}
