// Deals records onto numbered piles in one pass, keeping their order within each pile.
//
// Each pile has a small tray, and all of the trays fit in cache. A full tray is emptied as one run,
// so memory is only written a few whole cache lines at a time. A run either goes to a list of
// spilled runs, or stays home, over records that have already been dealt.

import ./proofs/list_lemmas { begins, is_drawn_from, joined }

part proofs/piles

pub const tray_size = 32
pub const max_piles = 4096

pub type PileCount = Int where 0 <= it <= max_piles

// Runs are numbered with a u32, so a larger job needs several dealers.
pub const max_dealt = 1 << 32

// What proofs know of a dealing: the records that belong on each pile, all of them in the order
// dealt, and once it has ended, what was left at home.
pub spec data Ledger<T> { piles: List<List<T>>, dealt: List<T>, home: List<T> }

pub type Dealer<T: Owned> {
  trays: List<T>,

  // The index in `trays` for each pile's next record.
  tops: [u32; max_piles],

  // The pile of each run, in the order that they were filled.
  owners: List<u16> = [],

  // The piles below this number stay home.
  pub readonly staying: PileCount,
  spilled: List<T> = [],
  pub readonly ledger: ProofOnly<Ledger<T>>,
}

// Whether every record that was dealt is still in its place, in a tray, in `spilled` or at home.
pub spec fn Dealer.has_all(self, home: [T]) -> Bool { @has_trays(-1) and @has_runs(home) }

// The same, for a dealer that has this many piles and spills them all.
pub spec fn Dealer.spills(self, count: Int) -> Bool {
  opaque
  @has_all([]) and @staying == 0 and @ledger.piles.size == count
}

// `size` is about how many records will be dealt. The trays start with placeholders, which aren't.
pub inline fn Dealer.new<T: Copy + Owned>(
  count: PileCount,
  staying: PileCount,
  size: Size,
  placeholder_at: fn(Int) -> T,
) -> Dealer<T> {
  require 0 < count, staying <= count
  claim result.ledger.piles.size == count
    and result.ledger.dealt.is_empty()
    and result.staying == staying
  claim result.has_trays(-1) and result.owners.is_empty() and result.spilled.is_empty()

  var dealer = Dealer {
    trays: List.filled_by(count * tray_size, placeholder_at),
    tops: [0; max_piles],
    staying,
    ledger: proof_only(Ledger { piles: range_list(0, count).map(_ => []), dealt: [], home: [] }),
  }

  for pile in 0..count { dealer.tops[pile] = u32(pile * tray_size) }
  dealer.owners.reserve(size / tray_size)
  dealer.spilled.reserve(size / count * (count - staying))
  dealer
}

// Deals `home[start..]`, for as many records as there are piles given. Records have to be dealt in
// order from the first, since runs overwrite them.
pub fn Dealer.deal_home<T: Copy + Owned>(edit self, edit home: [T], start: Size, piles: [u16]) {
  require start + piles.size <= home.size

  spec is_ready = (old self).has_all(old home)
    and old @ledger.dealt.size == start
    and piles.all(pile => pile < old @ledger.piles.size)
  claim if is_ready { @has_dealt(home, old self, old home, start + piles.size) }

  for group in 0..piles.size / 8 {
    invariant if is_ready { @has_dealt(home, old self, old home, start + 8 * group) }

    home.prefetch(start + 8 * group + 256)
    for lane in 0..8 {
      invariant if is_ready {
        @has_dealt(home, old self, old home, start + 8 * group + lane)
      }

      @deal_from(edit home, start + 8 * group + lane, piles[8 * group + lane])
    }
  }

  for offset in piles.size.round_down(8)..piles.size {
    invariant if is_ready { @has_dealt(home, old self, old home, start + offset) }

    @deal_from(edit home, start + offset, piles[offset])
  }
}

// Whether the dealer has gone on from `earlier` to deal the `original` records up to `end`, and has
// left the rest of them alone.
pub spec fn Dealer.has_dealt(self, home: [T], earlier: Dealer<T>, original: [T], end: Int) -> Bool {
  @has_all(home)
    and @ledger.piles.size == earlier.ledger.piles.size
    and earlier.ledger.dealt.size <= end <= home.size
    and home.size == original.size
    and identical(@ledger.dealt, earlier.ledger.dealt + original[earlier.ledger.dealt.size..end])
    and identical(home[end..], original[end..])
}

inline fn Dealer.deal_from<T: Copy + Owned>(edit self, edit home: [T], at: Int, pile: u16) {
  claim if (old self).has_all(old home)
      and old @ledger.dealt.size == at
      and pile < old @ledger.piles.size {
    @has_dealt(home, old self, old home, at + 1)
  }

  spec is_ready = @has_all(home) and @ledger.dealt.size == at and pile < @ledger.piles.size
  if not @add(pile, home[at]) { return }

  // So a run that stays home only overwrites records that have been dealt.
  prove if is_ready { (@owners.size + 1) * tray_size <= at + 1 }
  prove if is_ready { @has_runs(home) }
  if Int(pile) < @staying { @keep_tray(pile, edit home) } else { @spill_tray(pile) }
}

// Deals one record, for a dealer that spills every pile.
pub inline fn Dealer.deal<T: Copy + Owned>(edit self, pile: u16, take record: T) {
  spec count = old @ledger.piles.size
  claim identical(@ledger.dealt, old @ledger.dealt + [record])
  claim if (old self).spills(count) and pile < count { @spills(count) }

  if @add(pile, record) { @spill_tray(pile) }
}

// Returns whether the pile's tray is now full.
inline fn Dealer.add(edit self, pile: u16, take record: T) -> Bool {
  claim @ledger.piles.size == old @ledger.piles.size
    and identical(@ledger.dealt, old @ledger.dealt + [record])
  claim if (old self).has_trays(-1) and pile < @ledger.piles.size {
    @has_trays(if result { Int(pile) } else { -1 })
      and identical(
        @ledger.piles,
        (old @ledger.piles).with_item_at(pile, (old @ledger.piles)[pile] + [record]),
      )
      and if result { @ledger.piles[pile].size % tray_size == 0 }
  }

  proof if @has_trays(-1) and pile < @ledger.piles.size {
    list_lemmas.push_to_one(@ledger.piles, @ledger.dealt, pile, record)
  }

  @ledger = proof_only(
    Ledger {
      ..@ledger,
      piles: if pile < @ledger.piles.size {
        @ledger.piles.with_item_at(pile, @ledger.piles[pile] + [record])
      } else {
        @ledger.piles
      },
      dealt: @ledger.dealt + [record],
    }
  )

  top = @tops[pile]

  // A store that misses the cache holds up all later ones, unless its line is already on its way.
  @trays.prefetch(top)
  @trays[top] = record
  @tops[pile] = top + 1
  (top + 1) % tray_size == 0
}

inline fn Dealer.spill_tray<T: Copy + Owned>(edit self, pile: u16) {
  claim if (old self).is_full(pile) {
    @has_trays(-1) and identical(@spilled, old @spilled + @ledger.piles[pile].last_items(tray_size))
  }

  claim @owners == old @owners + [pile]

  @spilled.extend(@trays.chunk(pile, tray_size))
  @end_run(pile)
}

// Run number n goes in chunk n, which was read lately and is still in cache.
inline fn Dealer.keep_tray<T: Copy + Owned>(edit self, pile: u16, edit home: [T]) {
  spec start = old @owners.size * tray_size
  claim if (old self).is_full(pile) {
    @has_trays(-1)
      and start + tray_size <= home.size
      and identical(
        home,
        (old home)[..start]
          + @ledger.piles[pile].last_items(tray_size)
          + (old home)[start + tray_size..],
      )
  }

  claim @owners == old @owners + [pile]

  tray = @trays.chunk(pile, tray_size)
  edit place = home.chunk(@owners.size, tray_size)
  for at in 0..tray_size { place[at] = tray[at] }
  @end_run(pile)
}

inline fn Dealer.end_run(edit self, pile: u16) {
  claim if (old self).is_full(pile) { @has_trays(-1) }
  claim @owners == old @owners + [pile]

  @owners.push(pile)
  @tops[pile] = u32(pile) * tray_size
}

// What a dealer has dealt. A pile's runs are the chunks at
// `places[starts[pile]..starts[pile + 1]]`, at home or in `spilled`, and then what's left in its
// tray.
pub type Piles<T: Owned> {
  places: List<u32>,
  starts: List<u32>,
  pub readonly staying: PileCount,
  spilled: List<T>,
  trays: List<T>,
  tops: List<u32>,

  pub readonly ledger: ProofOnly<Ledger<T>>,
}

// Whether every pile's records are in their places.
pub spec fn Piles.is_whole(self) -> Bool {
  opaque
  @staying <= @ledger.piles.size
    and @spilled.size % tray_size == 0
    and is_permutation(joined(@ledger.piles), @ledger.dealt)
    and every pile in 0..@ledger.piles.size { @has_pile(pile) }
}

pub spec fn Piles.is_spilled(self, count: Int) -> Bool {
  @is_whole() and @staying == 0 and @ledger.piles.size == count
}

// Only the claims read `_home`.
pub fn Dealer.finish(take self, _home: [T] = []) -> Piles<T> {
  spec is_ready = old @has_all(_home)
  claim identical(result.ledger.piles, @ledger.piles)
    and identical(result.ledger.dealt, @ledger.dealt)

  claim identical(result.ledger.home, _home) and result.staying == @staying
  claim if is_ready { result.is_whole() }

  count = @trays.size / tray_size
  var starts = List<u32>.filled(count + 1, 0)
  for number, pile in @owners {
    invariant starts[0] == 0
    invariant every other in 0..count { starts[other + 1] == run_count(@owners[..number], other) }

    starts[Int(pile) + 1] += 1
  }

  for pile in 0..count {
    invariant every other in 0..pile {
      starts[other + 1] == starts[other] + run_count(@owners, other)
    }

    invariant every other in pile..count { starts[other + 1] == run_count(@owners, other) }
    invariant starts[pile] == @owners.count(owner => owner < pile)
    invariant every other in 0..=pile { starts[other] <= starts[pile] }
    invariant every later in 0..=pile {
      every other in 0..later { starts[other + 1] <= starts[later] }
    }

    starts[pile + 1] += starts[pile]
  }

  var places = List<u32>.filled(@owners.size, 0), next = copy starts, spills = 0
  for number, pile in @owners {
    invariant spills == spills_in(@owners[..number], @staying)
    invariant every other in 0..count {
      next[other] == starts[other] + run_count(@owners[..number], other)
    }

    invariant every other in 0..count { next[other] <= starts[other + 1] }
    invariant if is_ready {
      every other in 0..count {
        every at in Int(starts[other])..Int(next[other]) {
          is_run(
            if other < @staying { _home } else { @spilled },
            places[at],
            @ledger.piles[other],
            at - starts[other],
          )
        }
      }
    }

    prove run_count(@owners[..number], pile) < run_count(@owners, pile)
    stays = Int(pile) < @staying
    places[next[pile]] = u32(if stays { number } else { spills })
    next[pile] += 1
    spills += Int(not stays)
  }

  tops = @tops[..count].list()
  Piles {
    places,
    starts,
    staying: @staying,
    spilled: take @spilled,
    trays: take @trays,
    tops,
    ledger: proof_only(Ledger { ..@ledger, home: _home }),
  }
}

pub fn Piles.size_of(self, pile: Int) -> Size {
  claim if @is_whole() and 0 <= pile < @ledger.piles.size { result == @ledger.piles[pile].size }

  Int(@starts[pile + 1] - @starts[pile]) * tray_size + @tops[pile] % tray_size
}

// Adds a pile's runs to the list, in order. `home` is only read if the pile stayed there.
pub fn Piles.list_runs(self, pile: Int, home: [T], edit runs: List<[T]>) {
  from self, home

  spec is_ready = @is_whole()
    and 0 <= pile < @ledger.piles.size
    and (pile >= @staying or begins(home, @ledger.home))
  claim if is_ready {
    identical(joined(runs), joined(old runs) + @ledger.piles[pile])
  }

  source = if pile < @staying { home } else { @spilled[..] }
  for rank, place in @places[@starts[pile]..@starts[pile + 1]] {
    invariant if is_ready {
      identical(joined(runs), joined(old runs) + @ledger.piles[pile][..rank * tray_size])
    }

    runs.push(source.chunk(place, tray_size))
  }

  runs.push(@trays[pile * tray_size..@tops[pile]])
}

// Spills the piles that stayed home, so that it can be overwritten.
pub fn Piles.leave_home<T: Copy + Owned>(edit self, home: [T]) {
  spec is_ready = (old self).is_whole() and identical(old @ledger.home, home)
  claim identical(@ledger.piles, old @ledger.piles)
    and identical(@ledger.dealt, old @ledger.dealt)
    and @staying == 0
  claim if is_ready { @is_whole() }

  for done, edit place in @places[..@starts[@staying]] {
    invariant if is_ready {
      @spilled.size % tray_size == 0 and every pile in 0..@ledger.piles.size {
        every at in Int(@starts[pile])..Int(@starts[pile + 1]) {
          is_run(
            if pile < @staying and at >= done { home } else { @spilled },
            @places[at],
            @ledger.piles[pile],
            at - @starts[pile],
          )
        }
      }
    }

    run = home.chunk(place, tray_size)
    place = u32(@spilled.size / tray_size)
    @spilled.extend(run)
  }

  @staying = 0
}

pub spec fn Piles.pile(self, pile: Int) -> [T] {
  if 0 <= pile < @ledger.piles.size { @ledger.piles[pile] } else { [] }
}

// The records of one pile from each dealer in turn.
pub spec fn gathered<T: Owned>(dealt: [Piles<T>], pile: Int) -> [T] {
  dealt.flat_map(piles => piles.pile(pile))
}

// The same for each of the first `count` piles in turn.
pub spec fn gathered_below<T: Owned>(dealt: [Piles<T>], count: Int) -> [T] {
  if count <= 0 {
    []
  } else {
    gathered_below(dealt, count - 1) + gathered(dealt, count - 1)
  }
}

pub spec fn all_dealt<T: Owned>(dealt: [Piles<T>]) -> [T] {
  dealt.flat_map(piles => piles.ledger.dealt)
}

// Joins the dealers' piles that have the same number, and returns where each of the first `count`
// would start in a list of them all, and then their end.
pub fn bounds<T: Owned>(dealt: [Piles<T>], count: Size) -> List<Int> {
  spec is_ready = every piles in dealt { piles.is_whole() and count <= piles.ledger.piles.size }
  claim result.size == count + 1
  claim if is_ready {
    every pile, bound in result { bound == gathered_below(dealt, pile).size }
  }

  var totals = List.filled(count + 1, 0)
  for piles in dealt {
    for pile in 0..count { totals[pile + 1] += piles.size_of(pile) }
  }

  for pile in 0..count {
    invariant if is_ready {
      (every other in 0..=pile { totals[other] == gathered_below(dealt, other).size })
        and every other in pile..count { totals[other + 1] == gathered(dealt, other).size }
    }

    totals[pile + 1] += totals[pile]
  }

  totals
}

// Returns the runs of one pile from each dealer in turn. None of them can have stayed home.
pub fn spilled_runs<T: Owned>(dealt: [Piles<T>], pile: Int) -> List<[T]> {
  spec is_ready = every piles in dealt {
    piles.is_whole() and piles.staying <= pile < piles.ledger.piles.size
  }

  claim if is_ready { identical(joined(result), gathered(dealt, pile)) }

  var runs = List<[T]>()
  for piles in dealt { piles.list_runs(pile, [], edit runs) }

  runs
}
