// Terms and lemmas for proving that the piles keep their records.

part of piles

// One pile may be `full`, which means that its tray hasn't been emptied yet.
spec fn Dealer.has_trays(self, full: Int) -> Bool {
  @ledger.piles.size <= max_piles
    and @trays.size == @ledger.piles.size * tray_size
    and @staying <= @ledger.piles.size
    and is_permutation(joined(@ledger.piles), @ledger.dealt)
    and (@owners.size + Int(full >= 0)) * tray_size
        + @ledger.piles.sum(records => records.size % tray_size)
      == @ledger.dealt.size
    and every pile, records in @ledger.piles {
      runs = run_count(@owners, pile)
      runs == records.size / tray_size - Int(pile == full)
        and is_tray(@trays, pile, @tops[pile], records, runs)
    }
}

spec fn Dealer.has_runs(self, home: [T]) -> Bool {
  every number, pile in @owners {
    pile < @ledger.piles.size
      and if pile < @staying {
        is_run(home, number, @ledger.piles[pile], rank_of(@owners, number))
      } else {
        is_run(
          @spilled,
          spills_in(@owners[..number], @staying),
          @ledger.piles[pile],
          rank_of(@owners, number),
        )
      }
  } and @spilled.size == spills_in(@owners, @staying) * tray_size
}

spec fn run_count(owners: [u16], pile: Int) -> Int { owners.count(owner => owner == pile) }

spec fn spills_in(owners: [u16], staying: Int) -> Int { owners.count(owner => owner >= staying) }

// How many runs of its pile came before this one.
spec fn rank_of(owners: [u16], number: Int) -> Int {
  require 0 <= number < owners.size

  run_count(owners[..number], owners[number])
}

// Whether the chunk at `place` is the pile's run that has this rank.
spec fn is_run<T: Exact>(source: [T], place: Int, pile: [T], rank: Int) -> Bool {
  0 <= place < source.size / tray_size
    and 0 <= rank < pile.size / tray_size
    and identical(
      source[place * tray_size..(place + 1) * tray_size],
      pile[rank * tray_size..(rank + 1) * tray_size],
    )
}

// Whether a pile's tray has all of its records that come after this many runs.
spec fn is_tray<T: Exact>(trays: [T], pile: Int, top: Int, records: [T], runs: Int) -> Bool {
  0 <= pile * tray_size <= top <= trays.size
    and 0 <= runs * tray_size <= records.size
    and top - pile * tray_size == records.size - runs * tray_size
    and identical(trays[pile * tray_size..top], records[runs * tray_size..])
}

spec fn Dealer.is_full(self, pile: Int) -> Bool {
  0 <= pile < @ledger.piles.size and @has_trays(pile) and @ledger.piles[pile].size % tray_size == 0
}

spec fn Piles.has_sizes(self, pile: Int) -> Bool {
  @starts.size == @ledger.piles.size + 1
    and @tops.size == @ledger.piles.size
    and 0 <= pile < @ledger.piles.size
    and @starts[pile + 1] - @starts[pile] == @ledger.piles[pile].size / tray_size
    and @starts[pile + 1] <= @places.size
    and is_tray(
      @trays,
      pile,
      @tops[pile],
      @ledger.piles[pile],
      @ledger.piles[pile].size / tray_size,
    )
}

spec fn Piles.has_pile(self, pile: Int) -> Bool {
  @has_sizes(pile) and every at in Int(@starts[pile])..Int(@starts[pile + 1]) {
    is_run(
      if pile < @staying { @ledger.home } else { @spilled },
      @places[at],
      @ledger.piles[pile],
      at - @starts[pile],
    )
  }
}

// If each dealer drew from its own stripe of the records, then together they drew from the records.
pub proof fn drawn_by_stripes<T: Owned>(dealt: [Piles<T>], records: [T], stripe_size: Int) {
  require stripe_size > 0,
    every number, piles in dealt {
      start = number * stripe_size
      start <= records.size
        and is_drawn_from(
          piles.ledger.dealt,
          records[start..min(start + stripe_size, records.size)],
        )
    }

  claim is_drawn_from(all_dealt(dealt), records[..min(dealt.size * stripe_size, records.size)])

  if dealt.size > 0 {
    earlier = dealt[..dealt.size - 1]
    last = dealt[dealt.size - 1]
    start = earlier.size * stripe_size
    end = min(start + stripe_size, records.size)
    drawn_by_stripes(earlier, records, stripe_size)
    list_lemmas.drawn_together(
      all_dealt(earlier),
      records[..start],
      last.ledger.dealt,
      records[start..end],
    )
  }
}

pub proof fn gathers_more<T: Owned>(dealt: [Piles<T>], fewer: Int, more: Int) {
  require fewer <= more
  claim begins(gathered_below(dealt, more), gathered_below(dealt, fewer))
}

pub proof fn gathers_same<T: Owned>(one: [Piles<T>], other: [Piles<T>], count: Int) {
  require one.size == other.size,
    every at, piles in one { identical(piles.ledger.piles, other[at].ledger.piles) }
  claim every pile in 0..=count {
    identical(gathered_below(one, pile), gathered_below(other, pile))
  }

  prove every pile in 0..count { identical(gathered(one, pile), gathered(other, pile)) } by {
    flat_map_same(one, piles => piles.pile(pile), other, piles => piles.pile(pile))
  }
}

// Going by pile finds the same records as going by dealer.
pub proof fn gathers_all<T: Owned>(dealt: [Piles<T>], count: Int) {
  require count >= 0
  require every piles in dealt { piles.ledger.piles.size == count and piles.is_whole() }

  claim is_permutation(gathered_below(dealt, count), all_dealt(dealt))

  if dealt.size > 0 {
    earlier = dealt[..dealt.size - 1]
    gathers_all(earlier, count)
    gathers_last(dealt, count)
  } else {
    prove every pile in 0..=count { gathered_below(dealt, pile).size == 0 }
  }
}

proof fn gathers_last<T: Owned>(dealt: [Piles<T>], count: Int) {
  require dealt.size > 0, 0 <= count <= dealt[dealt.size - 1].ledger.piles.size
  claim is_permutation(
    gathered_below(dealt, count),
    gathered_below(dealt[..dealt.size - 1], count)
      + joined(dealt[dealt.size - 1].ledger.piles[..count]),
  )

  if count > 0 { gathers_last(dealt, count - 1) }
}
