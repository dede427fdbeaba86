// The parallel shuffle. Each record is dealt to a random bucket, and then each bucket is shuffled.
// That makes every order equally likely (Rao, 1961, and Sandelius, 1962).
//
// Threads never share a place to write. In the first pass, each stripe of the input is dealt onto a
// pile for each bucket. In the second, each bucket collects its pile from every stripe, and is
// shuffled as it does. That pass fills the list from the front, a wave of buckets at a time. So a
// stripe can keep the piles of the waves that end before it, and only half of the records are
// spilled.

import masks
import parallel
import ./fisher_yates
import ./marks { each_mark }
import ./narrow { Narrow }
import ./piles { Dealer, PileCount, Piles, max_dealt, tray_size }
import ./placeholders { placeholders }
import ./streams { Stream, row_size }

// The outcome depends on the number of buckets, but not on the size of a stripe or a wave.
pub data Layout {
  bucket_bits: Int where 0 <= it <= 12,
  stripe_size: Int where 1 <= it <= max_dealt,
  wave_size: Int where 1 <= it <= 4096,
}

// More buckets fit the cache better, but so do fewer trays, and about sqrt(size) / 8 balances the
// two. The choice mustn't depend on the machine or the records' type, since it decides the order.
pub fn Layout.for_size(size: Size) -> Layout {
  bucket_bits = if size < 1 << 16 { 0 } else { min(u64(size).bit_width() / 2 - 3, 12) }
  buckets = 1 << bucket_bits

  // A stripe is much larger than its trays, and a wave has enough buckets to share among threads.
  stripes = (size / (16 * buckets * tray_size)).clamp(1, 64)
  stripe_size = size.ceil_div(stripes).round_up(tray_size).clamp(1, max_dealt)
  Layout { bucket_bits, stripe_size, wave_size: max(buckets / 16, 32) }
}

fn Layout.bucket_count(self) -> PileCount { 1 << @bucket_bits }

// Returns about how many of `size` records go to each bucket.
pub fn Layout.bucket_size(self, size: Size) -> Size { size.ceil_div(@bucket_count()) }

// Buckets are chosen for this many records at a time.
const piece_size = 1024

// A word has the buckets of four records.
const buckets_per_row = 4 * row_size

pub fn shuffle<T: Copy + Owned>(edit records: [T], stream: Stream, layout: Layout) {
  if layout.bucket_bits == 0 {
    fisher_yates.shuffle(edit records, bucket_stream(stream, 0))
    return
  }

  size = records.size
  stripe_size = layout.stripe_size
  stripe_bounds = List.filled_by(size.ceil_div(stripe_size) + 1, at => min(at * stripe_size, size))

  // allow(slow-guard): it checks the bounds once, and there is only one for each stripe.
  var stripes = parallel.map_parts(edit records, stripe_bounds, (number, edit stripe) => {
    start = number * stripe_size
    deal_stripe(edit stripe, start, buckets_before(start, size, layout), stream, layout)
  })

  bounds = piles.bounds(stripes, layout.bucket_count())
  for number, edit stripe in stripes {
    // The guess can be wrong, though with the real layout it's over ten standard deviations out.
    if bounds[stripe.staying] > number * stripe_size {
      stripe.leave_home(records.chunk_up_to(number, stripe_size))
    }
  }

  for first in 0..layout.bucket_count() by layout.wave_size {
    wave = bounds[first..=min(first + layout.wave_size, layout.bucket_count())]
    records.edit_split(wave[wave.size - 1], (front, back) => {
      back_start = front.size

      // allow(slow-guard): it checks the bounds once, and there is only one for each bucket.
      parallel.parts(edit front, wave, (offset, edit out) => {
        bucket = first + offset
        var runs = List<[T]>()
        runs.reserve(out.size / tray_size + stripes.size)
        for number, stripe in stripes {
          home = if bucket < stripe.staying {
            back[number * stripe_size - back_start..]
          } else {
            back[..0]
          }

          stripe.list_runs(bucket, home, edit runs)
        }

        fisher_yates.shuffle_runs(runs, bucket_stream(stream, bucket), edit out)
      })
    })
  }
}

// Guesses how many buckets will end before this position, in whole waves, with a bucket to spare.
fn buckets_before(position: Size, size: Size, layout: Layout) -> PileCount {
  require position < size

  expected = position / layout.bucket_size(size)
  max(expected - 1, 0).round_down(layout.wave_size)
}

fn deal_stripe<T: Copy + Owned>(
  edit stripe: [T],
  start: Size,
  staying: PileCount,
  stream: Stream,
  layout: Layout,
) -> Piles<T> {
  var dealer =
    Dealer<T>.new(layout.bucket_count(), staying, stripe.size, at => stripe[at % stripe.size])
  each_piece(stream, layout, start, stripe.size, (offset, buckets) => {
    dealer.deal_home(edit stripe, offset, buckets)
  })

  dealer.finish()
}

// Passes `visit` the buckets of `size` records from position `start`, a piece at a time, along with
// each piece's offset from there.
inline fn each_piece(
  stream: Stream,
  layout: Layout,
  start: Size,
  size: Size,
  visit: fn(Size, [u16]),
) {
  var buckets = [u16(0); piece_size + buckets_per_row]
  skipped = start % 4
  for offset in 0..size by piece_size {
    end = skipped + min(piece_size, size - offset)
    words = dealing_stream(stream).after((start + offset) / 4)
    fill_buckets(
      words,
      u16(layout.bucket_count() - 1),
      edit buckets[..end.round_up(buckets_per_row)],
    )
    visit(offset, buckets[skipped..end])
  }
}

simd fn fill_buckets(stream: Stream, mask: u16, edit buckets: [u16]) {
  var rows = stream.rows()
  for row in 0..buckets.size / buckets_per_row {
    words = rows.next()
    edit out = buckets.chunk(row, buckets_per_row)
    for lane in 0..buckets_per_row {
      out[lane] = u16.wrap(words[lane / 4] >> (16 * (lane % 4))) & mask
    }
  }
}

// Fills the deck with `quotas[0]` zeros, `quotas[1]` ones and so on, in the order that `shuffle`
// would give. Equal cards needn't be dealt, so it only counts how many go to each bucket.
pub fn shuffle_deck<Card: Narrow>(
  edit deck: [Card],
  quotas: [Int],
  stream: Stream,
  layout: Layout,
) {
  // With this many kinds of card, the counts would be more work than the cards.
  if layout.bucket_bits == 0 or quotas.size > layout.bucket_size(deck.size) {
    fill_deck(edit deck, quotas.size, kind => (kind, quotas[kind]))
    shuffle(edit deck, stream, layout)
    return
  }

  var stretches = List<Stretch>(), end = 0
  for kind, quota in quotas {
    for dealt in 0..quota by layout.stripe_size {
      stretches.push(Stretch {
        kind,
        start: end + dealt,
        size: min(layout.stripe_size, quota - dealt),
      })
    }

    end += quota
  }

  counts = parallel.map(stretches, stretch => count_buckets(stretch, stream, layout))
  var bounds = List.filled(layout.bucket_count() + 1, 0)
  for bucket in 0..layout.bucket_count() {
    bounds[bucket + 1] = bounds[bucket] + counts.sum(row => row[bucket])
  }

  // allow(slow-guard): it checks the bounds once, and there is only one for each bucket.
  parallel.parts(edit deck, bounds, (bucket, edit cards) => {
    fill_deck(edit cards, stretches.size, at => (stretches[at].kind, counts[at][bucket]))
    fisher_yates.shuffle(edit cards, bucket_stream(stream, bucket))
  })
}

// Some equal cards that are next to each other in an unshuffled deck.
data Stretch { kind: Int, start: Size, size: Size }

// Lays out groups of equal cards in turn. `group` gives each one's kind and size.
inline fn fill_deck<Card: Narrow>(
  edit deck: [Card],
  group_count: Size,
  group: fn(Int) -> (Int, Int),
) {
  var filled = 0
  for number in 0..group_count {
    (kind, size) = group(number)
    deck[filled..filled + size].fill(Card.narrowed(kind))
    filled += size
  }
}

fn count_buckets(stretch: Stretch, stream: Stream, layout: Layout) -> List<Int> {
  var counts = List.filled(layout.bucket_count(), 0)
  each_piece(stream, layout, stretch.start, stretch.size, (_, buckets) => {
    for bucket in buckets { counts[bucket] += 1 }
  })

  counts
}

// Returns the first `count` of `size` records, as `shuffle` would order them. It deals only the
// records in the buckets that it needs, and passes over the others.
pub fn first_shuffled<T: Copy + Owned>(
  size: Size,
  count: Size,
  stream: Stream,
  layout: Layout,
  record_at: pure fn(Int) -> T,
) -> List<T> {
  require count <= size

  if count == 0 { return [] }
  if layout.bucket_bits == 0 {
    var positions = List.filled_by(size, position => position)
    fisher_yates.shuffle(edit positions, bucket_stream(stream, 0))
    return positions[..count].map(position => record_at(position))
  }

  // With a spare bucket, the first try nearly always has enough. All the buckets always do.
  fewest = count.ceil_div(layout.bucket_size(size))
  for kept in min(fewest + 1, layout.bucket_count())..=layout.bucket_count() {
    stripes = parallel.filled_by(size.ceil_div(layout.stripe_size), number => {
      start = number * layout.stripe_size
      stripe_size = min(layout.stripe_size, size - start)
      var dealer = Dealer<T>.new(
        kept,
        0,
        layout.bucket_size(stripe_size) * kept,
        at => record_at(start + at % stripe_size),
      )
      each_piece(stream, layout, start, stripe_size, (offset, buckets) => {
        each_below(
          buckets,
          u16(kept),
          at => dealer.deal(buckets[at], record_at(start + offset + at)),
        )
      })

      dealer.finish()
    })

    bounds = piles.bounds(stripes, kept)
    needed = bounds.find_where(bound => bound >= count) else continue
    var first = placeholders(bounds[needed], record_at)

    // allow(slow-guard): it checks the bounds once, and there is only one for each bucket.
    parallel.parts(edit first, bounds[..=needed], (bucket, edit out) => {
      fisher_yates.shuffle_runs(
        piles.spilled_runs(stripes, bucket),
        bucket_stream(stream, bucket),
        edit out,
      )
    })

    first.truncate(count)
    return first
  }

  panic("every record is in some bucket")
}

// Passes `visit` the index of each bucket that's below the limit, in order.
inline fn each_below(buckets: [u16], limit: u16, visit: fn(Size)) {
  var found = [u64(0); piece_size / 64]
  mark_below(buckets, limit, edit found)
  each_mark(found, visit)
}

simd fn mark_below(buckets: [u16], limit: u16, edit marks: [u64]) {
  whole = buckets.size / 64
  for number in 0..whole {
    row = buckets.chunk(number, 64)
    marks[number] = masks.bitmask_x64(lane => row[lane] < limit)
  }

  for lane, bucket in buckets[64 * whole..] { marks[whole] |= u64(Int(bucket < limit)) << lane }
}

fn dealing_stream(stream: Stream) -> Stream { stream.child(0) }
fn bucket_stream(stream: Stream, bucket: Int) -> Stream { stream.child(1 + bucket) }
