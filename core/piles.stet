// Deals records onto numbered piles in one pass, keeping their order within each pile.
//
// Each pile has a small tray, and all of the trays fit in cache. A full tray is emptied as one run,
// so memory is only written a few whole cache lines at a time. A run either goes to a list of
// spilled runs, or stays home, over records that have already been dealt.

pub const tray_size = 32
pub const max_piles = 4096

pub type PileCount = Int where 0 <= it <= max_piles

// Runs are numbered with a u32, so a larger job needs several dealers.
pub const max_dealt = 1 << 32

pub type Dealer<T: Owned> {
  trays: List<T>,

  // The index in `trays` for each pile's next record.
  tops: [u32; max_piles],

  // The pile of each run, in the order that they were filled.
  owners: List<u16> = [],

  // The piles below this number stay home.
  staying: PileCount,
  spilled: List<T> = [],
}

// `size` is about how many records will be dealt. The trays start with placeholders, which aren't.
pub inline fn Dealer.new<T: Copy + Owned>(
  count: PileCount,
  staying: PileCount,
  size: Size,
  placeholder_at: fn(Int) -> T,
) -> Dealer<T> {
  require 0 < count, staying <= count

  var dealer = Dealer {
    trays: List.filled_by(count * tray_size, placeholder_at),
    tops: [0; max_piles],
    staying,
  }

  for pile in 0..count { dealer.tops[pile] = u32(pile * tray_size) }
  dealer.owners.reserve(size / tray_size)
  dealer.spilled.reserve(size / count * (count - staying))
  dealer
}

// Deals `home[start..]`, for as many records as there are piles given. Records have to be dealt in
// order from the first, since runs overwrite them.
pub fn Dealer.deal_home<T: Copy + Owned>(edit self, edit home: [T], start: Size, piles: [u16]) {
  require start + piles.size <= home.size

  for group in 0..piles.size / 8 {
    home.prefetch(start + 8 * group + 256)
    for lane in 0..8 {
      @deal_from(edit home, start + 8 * group + lane, piles[8 * group + lane])
    }
  }

  for offset in piles.size.round_down(8)..piles.size {
    @deal_from(edit home, start + offset, piles[offset])
  }
}

inline fn Dealer.deal_from<T: Copy + Owned>(edit self, edit home: [T], at: Int, pile: u16) {
  if not @add(pile, home[at]) { return }
  if Int(pile) < @staying { @keep_tray(pile, edit home) } else { @spill_tray(pile) }
}

// Deals one record, for a dealer that spills every pile.
pub inline fn Dealer.deal<T: Copy + Owned>(edit self, pile: u16, take record: T) {
  if @add(pile, record) { @spill_tray(pile) }
}

// Returns whether the pile's tray is now full.
inline fn Dealer.add(edit self, pile: u16, take record: T) -> Bool {
  top = @tops[pile]

  // A store that misses the cache holds up all later ones, unless its line is already on its way.
  @trays.prefetch(top)
  @trays[top] = record
  @tops[pile] = top + 1
  (top + 1) % tray_size == 0
}

inline fn Dealer.spill_tray<T: Copy + Owned>(edit self, pile: u16) {
  @spilled.extend(@trays.chunk(pile, tray_size))
  @end_run(pile)
}

// Run number n goes in chunk n, which was read lately and is still in cache.
inline fn Dealer.keep_tray<T: Copy + Owned>(edit self, pile: u16, edit home: [T]) {
  tray = @trays.chunk(pile, tray_size)
  edit place = home.chunk(@owners.size, tray_size)
  for at in 0..tray_size { place[at] = tray[at] }
  @end_run(pile)
}

inline fn Dealer.end_run(edit self, pile: u16) {
  @owners.push(pile)
  @tops[pile] = u32(pile) * tray_size
}

// What a dealer has dealt. A pile's runs are the chunks at
// `places[starts[pile]..starts[pile + 1]]`, at home or in `spilled`, and then what's left in its
// tray.
pub type Piles<T: Owned> {
  places: List<u32>,
  starts: List<u32>,
  pub readonly staying: PileCount,
  spilled: List<T>,
  trays: List<T>,
  tops: List<u32>,
}

pub fn Dealer.finish(take self) -> Piles<T> {
  count = @trays.size / tray_size
  var starts = List<u32>.filled(count + 1, 0)
  for pile in @owners { starts[Int(pile) + 1] += 1 }
  for pile in 0..count { starts[pile + 1] += starts[pile] }

  var places = List<u32>.filled(@owners.size, 0), next = copy starts, spills = 0
  for number, pile in @owners {
    stays = Int(pile) < @staying
    places[next[pile]] = u32(if stays { number } else { spills })
    next[pile] += 1
    spills += Int(not stays)
  }

  tops = @tops[..count].list()
  Piles { places, starts, staying: @staying, spilled: take @spilled, trays: take @trays, tops }
}

pub fn Piles.size_of(self, pile: Int) -> Size {
  Int(@starts[pile + 1] - @starts[pile]) * tray_size + @tops[pile] % tray_size
}

// Adds a pile's runs to the list, in order. `home` is only read if the pile stayed there.
pub fn Piles.list_runs(self, pile: Int, home: [T], edit runs: List<[T]>) {
  from self, home

  source = if pile < @staying { home } else { @spilled[..] }
  for place in @places[@starts[pile]..@starts[pile + 1]] {
    runs.push(source.chunk(place, tray_size))
  }

  runs.push(@trays[pile * tray_size..@tops[pile]])
}

// Spills the piles that stayed home, so that it can be overwritten.
pub fn Piles.leave_home<T: Copy + Owned>(edit self, home: [T]) {
  for edit place in @places[..@starts[@staying]] {
    run = home.chunk(place, tray_size)
    place = u32(@spilled.size / tray_size)
    @spilled.extend(run)
  }

  @staying = 0
}

// Joins the dealers' piles that have the same number, and returns where each of the first `count`
// would start in a list of them all, and then their end.
pub fn bounds<T: Owned>(dealt: [Piles<T>], count: Size) -> List<Int> {
  var totals = List.filled(count + 1, 0)
  for piles in dealt {
    for pile in 0..count { totals[pile + 1] += piles.size_of(pile) }
  }

  for pile in 0..count { totals[pile + 1] += totals[pile] }
  totals
}

// Returns the runs of one pile from each dealer in turn. None of them can have stayed home.
pub fn spilled_runs<T: Owned>(dealt: [Piles<T>], pile: Int) -> List<[T]> {
  var runs = List<[T]>()
  for piles in dealt { piles.list_runs(pile, [], edit runs) }
  runs
}
