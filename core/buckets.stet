// The parallel shuffle. Each record is dealt to a random bucket, and then each bucket is shuffled.
// That makes every order equally likely (Rao, 1961, and Sandelius, 1962).
//
// Threads never share a place to write. In the first pass, each stripe of the input is dealt onto a
// pile for each bucket. In the second, each bucket collects its pile from every stripe, and is
// shuffled as it does. That pass fills the list from the front, a wave of buckets at a time. So a
// stripe can keep the piles of the waves that end before it, and only half of the records are
// spilled.

import masks
import parallel
import ./fisher_yates
import ./marks { each_mark, is_marked }
import ./piles {
  Dealer, PileCount, Piles, all_dealt, gathered, gathered_below, max_dealt, tray_size,
}
import ./proofs/list_lemmas { begins, is_drawn_from, joined }
import ./streams { Stream, row_size }

part proofs/buckets

// The outcome depends on the number of buckets, but not on the size of a stripe or a wave.
pub data Layout {
  bucket_bits: Int where 0 <= it <= 12,
  stripe_size: Int where 1 <= it <= max_dealt,
  wave_size: Int where 1 <= it <= 4096,
}

// More buckets fit the cache better, but so do fewer trays, and about sqrt(size) / 8 balances the
// two. The choice mustn't depend on the machine or the records' type, since it decides the order.
pub fn Layout.for_size(size: Size) -> Layout {
  bucket_bits = if size < 1 << 16 { 0 } else { min(u64(size).bit_width() / 2 - 3, 12) }
  buckets = 1 << bucket_bits

  // A stripe is much larger than its trays, and a wave has enough buckets to share among threads.
  stripes = (size / (16 * buckets * tray_size)).clamp(1, 64)
  stripe_size = size.ceil_div(stripes).round_up(tray_size).clamp(1, max_dealt)
  Layout { bucket_bits, stripe_size, wave_size: max(buckets / 16, 32) }
}

pub fn Layout.bucket_count(self) -> PileCount { 1 << @bucket_bits }

// Returns about how many of `size` records go to each bucket.
pub fn Layout.bucket_size(self, size: Size) -> Size { size.ceil_div(@bucket_count()) }

// Buckets are chosen for this many records at a time.
const piece_size = 1024

// A word has the buckets of four records.
const buckets_per_row = 4 * row_size

pub fn shuffle<T: Copy + Owned>(edit records: [T], stream: Stream, layout: Layout) {
  claim is_permutation(records, old records)

  if layout.bucket_bits == 0 {
    fisher_yates.shuffle(edit records, bucket_stream(stream, 0))
    return
  }

  var stripes = deal_stripes(edit records, stream, layout)
  bounds = piles.bounds(stripes, layout.bucket_count())
  proof piles.gathers_all(stripes, layout.bucket_count())
  spec dealt = stripes
  for number, edit stripe in stripes {
    invariant are_dealt(stripes, records, layout)

    // The guess can be wrong, though with the real layout it's over ten standard deviations out.
    if bounds[stripe.staying] > number * layout.stripe_size {
      stripe.leave_home(records.chunk_up_to(number, layout.stripe_size))
    }
  }

  proof piles.gathers_same(stripes, dealt, layout.bucket_count())

  // Some records have been overwritten, but the buckets have them all.
  prove is_permutation(gathered_below(stripes, layout.bucket_count()), old records)
  collect_buckets(edit records, stripes, bounds, stream, layout)
}

fn deal_stripes<T: Copy + Owned>(
  edit records: [T],
  stream: Stream,
  layout: Layout,
) -> List<Piles<T>> {
  claim are_dealt(result, records, layout) and identical(all_dealt(result), old records)

  size = records.size
  stripe_size = layout.stripe_size
  stripe_bounds = List.filled_by(size.ceil_div(stripe_size) + 1, at => min(at * stripe_size, size))

  // allow(slow-guard): it checks the bounds once, and there is only one for each stripe.
  parallel.map_parts(edit records, stripe_bounds, (number, edit stripe) => {
    start = number * stripe_size
    deal_stripe(edit stripe, start, buckets_before(start, size, layout), stream, layout)
  })
}

fn collect_buckets<T: Copy + Owned>(
  edit records: [T],
  stripes: [Piles<T>],
  bounds: [Int],
  stream: Stream,
  layout: Layout,
) {
  spec is_ready = are_dealt(stripes, old records, layout)
    and bounds.size == layout.bucket_count() + 1
    and (every bucket, bound in bounds { bound == gathered_below(stripes, bucket).size })
    and bounds[layout.bucket_count()] == old records.size
  claim if is_ready {
    is_permutation(records, gathered_below(stripes, layout.bucket_count()))
  }

  for first in 0..layout.bucket_count() by layout.wave_size {
    invariant if is_ready {
      is_collected(records, old records, stripes, min(first, layout.bucket_count()))
    }

    wave = bounds[first..=min(first + layout.wave_size, layout.bucket_count())]
    records.edit_split(wave[wave.size - 1], (front, back) => {
      back_start = front.size
      prove if is_ready { gathered_below(stripes, first).size <= back_start } by {
        piles.gathers_more(stripes, first, first + wave.size - 1)
      }

      prove if is_ready { identical(back, (old records)[back_start..]) }
      prove if is_ready { are_at_home(stripes, back, back_start, layout) }
      collect_wave(edit front, back, stripes, first, wave, stream, layout)
    })
  }
}

// Fills the end of `front` with the buckets from `first` on, between these bounds.
fn collect_wave<T: Copy + Owned>(
  edit front: [T],
  back: [T],
  stripes: [Piles<T>],
  first: Size,
  bounds: [Int],
  stream: Stream,
  layout: Layout,
) {
  spec end = first + bounds.size - 1
  spec is_ready = are_at_home(stripes, back, old front.size, layout)
    and first < end <= layout.bucket_count()
    and (every offset, bound in bounds { bound == gathered_below(stripes, first + offset).size })
    and bounds[bounds.size - 1] == old front.size
    and bounds[0] <= old front.size
    and is_permutation((old front)[..bounds[0]], gathered_below(stripes, first))
  claim if is_ready { is_permutation(front, gathered_below(stripes, end)) }

  back_start = front.size
  spec var filled = if is_ready { front[..bounds[0]] } else { front }

  // allow(slow-guard): it checks the bounds once, and there is only one for each bucket.
  parallel.parts(edit front, bounds, (offset, edit out) => {
    invariant if is_ready { identical(front[..bounds[offset]], filled) }
    invariant if is_ready {
      is_permutation(filled, gathered_below(stripes, first + offset))
    }

    runs = bucket_runs(stripes, first + offset, out.size, back, back_start, layout)
    fisher_yates.shuffle_runs(runs, bucket_stream(stream, first + offset), edit out)

    spec filled = filled + out
  })
}

// Returns the runs that have a bucket's `size` records.
fn bucket_runs<T: Owned>(
  stripes: [Piles<T>],
  bucket: Int,
  size: Size,
  back: [T],
  back_start: Size,
  layout: Layout,
) -> List<[T]> {
  spec is_ready =
    are_at_home(stripes, back, back_start, layout) and 0 <= bucket < layout.bucket_count()
  claim if is_ready { identical(joined(result), gathered(stripes, bucket)) }

  var runs = List<[T]>()
  runs.reserve(size / tray_size + stripes.size)
  for number, stripe in stripes {
    home = if bucket < stripe.staying {
      back[number * layout.stripe_size - back_start..]
    } else {
      back[..0]
    }

    stripe.list_runs(bucket, home, edit runs)
  }

  runs
}

// Guesses how many buckets will end before this position, in whole waves, with a bucket to spare.
fn buckets_before(position: Size, size: Size, layout: Layout) -> PileCount {
  require position < size

  expected = position / layout.bucket_size(size)
  max(expected - 1, 0).round_down(layout.wave_size)
}

fn deal_stripe<T: Copy + Owned>(
  edit stripe: [T],
  start: Size,
  staying: PileCount,
  stream: Stream,
  layout: Layout,
) -> Piles<T> {
  claim result.is_whole() and result.ledger.piles.size == layout.bucket_count()
  claim identical(result.ledger.dealt, old stripe) and identical(result.ledger.home, stripe)

  var dealer =
    Dealer<T>.new(layout.bucket_count(), staying, stripe.size, at => stripe[at % stripe.size])
  spec empty = dealer
  each_piece(stream, layout, start, stripe.size, (offset, buckets) => {
    invariant dealer.has_dealt(stripe, empty, old stripe, min(offset, stripe.size))

    dealer.deal_home(edit stripe, offset, buckets)
  })

  dealer.finish(stripe)
}

// Passes `visit` the buckets of `size` records from position `start`, a piece at a time, along with
// each piece's offset from there.
pub inline fn each_piece(
  stream: Stream,
  layout: Layout,
  start: Size,
  size: Size,
  visit: fn(Int, [u16]),
) {
  var buckets = [u16(0); piece_size + buckets_per_row]
  skipped = start % 4
  for offset in 0..size by piece_size {
    end = skipped + min(piece_size, size - offset)
    words = dealing_stream(stream).after((start + offset) / 4)
    fill_buckets(
      words,
      u16(layout.bucket_count() - 1),
      edit buckets[..end.round_up(buckets_per_row)],
    )
    visit(offset, buckets[skipped..end])
  }
}

simd fn fill_buckets(stream: Stream, mask: u16, edit buckets: [u16]) {
  claim every at in 0..buckets.size.round_down(buckets_per_row) { buckets[at] <= mask }

  var rows = stream.rows()
  for row in 0..buckets.size / buckets_per_row {
    words = rows.next()
    edit out = buckets.chunk(row, buckets_per_row)
    for lane in 0..buckets_per_row {
      out[lane] = u16.wrap(words[lane / 4] >> (16 * (lane % 4))) & mask
    }
  }
}

// Returns the first `count` of `size` positions, as `shuffle` would order them. It deals only the
// positions in the buckets that it needs, and passes over the others.
pub fn first_shuffled(size: Size, count: Size, stream: Stream, layout: Layout) -> List<Int> {
  require count <= size

  spec all = range_list(0, size)
  claim result.size == count and is_drawn_from(result, all)

  if count == 0 { return [] }
  if layout.bucket_bits == 0 {
    var positions = List.filled_by(size, position => position)
    fisher_yates.shuffle(edit positions, bucket_stream(stream, 0))
    return positions[..count].list()
  }

  // With a spare bucket, the first try nearly always has enough. All the buckets always do.
  fewest = count.ceil_div(layout.bucket_size(size))
  for kept in min(fewest + 1, layout.bucket_count())..=layout.bucket_count() {
    stripes = parallel.filled_by(size.ceil_div(layout.stripe_size), number => {
      start = number * layout.stripe_size
      deal_kept(start, min(start + layout.stripe_size, size), kept, stream, layout)
    })

    proof piles.drawn_by_stripes(stripes, all, layout.stripe_size)
    proof piles.gathers_all(stripes, kept)
    bounds = piles.bounds(stripes, kept)
    needed = bounds.find_where(bound => bound >= count) else continue
    var first = parallel.filled_by(bounds[needed], _ => 0)
    collect_kept(edit first, stripes, bounds[..=needed], stream)
    proof {
      piles.gathers_more(stripes, needed, kept)
      list_lemmas.drawn_start(first, gathered_below(stripes, needed), count)
      list_lemmas.drawn_in_turn(first[..count], gathered_below(stripes, needed), all_dealt(stripes))
      list_lemmas.drawn_in_turn(first[..count], all_dealt(stripes), all)
    }

    first.truncate(count)
    return first
  }

  panic("every record is in some bucket")
}

// Deals the positions from `start` to `end` whose buckets are below `kept`.
fn deal_kept(
  start: Size,
  end: Size,
  kept: PileCount,
  stream: Stream,
  layout: Layout,
) -> Piles<Int> {
  require start < end

  spec positions = range_list(start, end)
  claim result.is_spilled(kept) and is_drawn_from(result.ledger.dealt, positions)

  size = end - start
  var dealer = Dealer<Int>.new(kept, 0, layout.bucket_size(size) * kept, _ => 0)
  spec var passed = 0
  each_piece(stream, layout, start, size, (offset, buckets) => {
    invariant 0 <= passed <= min(offset, size) and dealer.spills(kept)

    var found = [u64(0); piece_size / 64]
    mark_below(buckets, u16(kept), edit found)
    each_mark(found, at => {
      invariant 0 <= passed <= offset + min(at, buckets.size) and dealer.spills(kept)

      proof list_lemmas.draw_next(dealer.ledger.dealt, positions, passed, offset + at)
      dealer.deal(buckets[at], start + offset + at)
      spec passed = offset + at + 1
    })
  })

  proof list_lemmas.drawn_in_turn(dealer.ledger.dealt, positions[..passed], positions)
  dealer.finish()
}

// Fills `out` with the first buckets, between these bounds.
fn collect_kept(edit out: [Int], stripes: [Piles<Int>], bounds: [Int], stream: Stream) {
  spec count = bounds.size - 1
  spec is_ready = count >= 0
    and (every stripe in stripes {
      stripe.is_whole() and stripe.staying == 0 and count <= stripe.ledger.piles.size
    })
    and (every bucket, bound in bounds { bound == gathered_below(stripes, bucket).size })
    and bounds[count] == old out.size
  claim if is_ready { is_permutation(out, gathered_below(stripes, count)) }

  spec var filled = out[..0]

  // allow(slow-guard): it checks the bounds once, and there is only one for each bucket.
  parallel.parts(edit out, bounds, (bucket, edit positions) => {
    invariant if is_ready { identical(out[..bounds[bucket]], filled) }
    invariant if is_ready { is_permutation(filled, gathered_below(stripes, bucket)) }

    runs = piles.spilled_runs(stripes, bucket)
    fisher_yates.shuffle_runs(runs, bucket_stream(stream, bucket), edit positions)

    spec filled = filled + positions
  })
}

simd fn mark_below(buckets: [u16], limit: u16, edit marks: [u64]) {
  spec was_clear = (old marks).all(word => word == 0)
  claim if was_clear { are_marked_below(marks, buckets, limit, buckets.size) }

  whole = buckets.size / 64
  for number in 0..whole {
    invariant if was_clear { are_marked_below(marks, buckets, limit, 64 * number) }

    row = buckets.chunk(number, 64)
    marks[number] = masks.bitmask_x64(lane => row[lane] < limit)
  }

  for lane, bucket in buckets[64 * whole..] {
    invariant if was_clear { are_marked_below(marks, buckets, limit, 64 * whole + lane) }

    marks[whole] |= u64(Int(bucket < limit)) << lane
  }
}

fn dealing_stream(stream: Stream) -> Stream { stream.child(0) }
pub fn bucket_stream(stream: Stream, bucket: Int) -> Stream { stream.child(1 + bucket) }
