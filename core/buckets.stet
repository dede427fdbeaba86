// The parallel shuffle. Each record is dealt to a random bucket, and then each bucket is shuffled.
// That makes every order equally likely (Rao, 1961, and Sandelius, 1962).
//
// Threads never share a place to write. In the first pass, each stripe of the input is dealt onto a
// pile for each bucket. In the second, each bucket collects its pile from every stripe, and is
// shuffled as it does. That pass fills the list from the front, a wave of buckets at a time. So a
// stripe can keep the piles of the waves that end before it, and only half of the records are
// spilled.

import parallel
import ./fisher_yates
import ./grouping { BlockSize, group, max_block_size }
import ./piles { Dealer, PileCount, Piles, max_dealt, tray_size }
import ./streams { Stream, row_size }

// The outcome depends on the number of buckets, but not on the size of a stripe or a wave.
pub data Layout {
  bucket_bits: Int where 0 <= it <= 12,
  stripe_size: Int where 1 <= it <= max_dealt,
  wave_size: Int where 1 <= it <= 4096,
  block_size: BlockSize = max_block_size,
}

// More buckets fit the cache better, but so do fewer trays, and about sqrt(size) / 8 balances the
// two. The choice mustn't depend on the machine or the records' type, since it decides the order.
pub fn Layout.for_size(size: Size) -> Layout {
  bucket_bits = if size < 1 << 16 { 0 } else { min(u64(size).bit_width() / 2 - 3, 12) }
  buckets = 1 << bucket_bits

  // A stripe is much larger than its trays, and a wave has enough buckets to share among threads.
  stripe_size = size.ceil_div(64).round_up(piece_size).clamp(16 * buckets * tray_size, max_dealt)
  Layout { bucket_bits, stripe_size, wave_size: max(buckets / 16, 32) }
}

fn Layout.bucket_count(self) -> PileCount { 1 << @bucket_bits }

// Buckets are chosen for this many records at a time.
const piece_size = 1024

// A word has the buckets of four records.
const buckets_per_row = 4 * row_size

// Bucket b's run is `records[starts[b]..starts[b + 1]]`.
type Block<T: Owned> { records: List<T>, starts: List<u32> }

inline fn Block.run(self, bucket: Int) -> [T] { @records[@starts[bucket]..@starts[bucket + 1]] }

pub fn shuffle<T: Copy + Owned>(edit records: [T], stream: Stream, layout: Layout) {
  if layout.bucket_bits == 0 {
    fisher_yates.shuffle(edit records, bucket_stream(stream, 0))
    return
  }

  size = records.size
  stripe_size = layout.stripe_size
  stripe_bounds = List.filled_by(size.ceil_div(stripe_size) + 1, at => min(at * stripe_size, size))

  // allow(slow-guard): it checks the bounds once, and there is only one for each stripe.
  var stripes = parallel.map_parts(edit records, stripe_bounds, (number, edit stripe) => {
    start = number * stripe_size
    deal_stripe(edit stripe, start, buckets_before(start, size, layout), stream, layout)
  })

  bounds = pile_bounds(stripes, layout.bucket_count())
  for number, edit stripe in stripes {
    // The guess can be wrong, though with the real layout it's over ten standard deviations out.
    if bounds[stripe.staying] > number * stripe_size {
      stripe.leave_home(records.chunk_up_to(number, stripe_size))
    }
  }

  for first in 0..layout.bucket_count() by layout.wave_size {
    wave = bounds[first..=min(first + layout.wave_size, layout.bucket_count())]
    records.edit_split(wave[wave.size - 1], (front, back) => {
      back_start = front.size

      // allow(slow-guard): it checks the bounds once, and there is only one for each bucket.
      parallel.parts(edit front, wave, (offset, edit out) => {
        bucket = first + offset
        var runs = List<[T]>()
        runs.reserve(out.size / tray_size + stripes.size)
        for number, stripe in stripes {
          home = if bucket < stripe.staying {
            back[number * stripe_size - back_start..]
          } else {
            back[..0]
          }

          stripe.list_runs(bucket, home, edit runs)
        }

        fisher_yates.shuffle_runs(runs, bucket_stream(stream, bucket), edit out)
      })
    })
  }
}

// Guesses how many buckets will end before this position, in whole waves, with a bucket to spare.
fn buckets_before(position: Size, size: Size, layout: Layout) -> PileCount {
  require position < size

  expected = position / size.ceil_div(layout.bucket_count())
  max(expected - 1, 0).round_down(layout.wave_size)
}

fn deal_stripe<T: Copy + Owned>(
  edit stripe: [T],
  start: Size,
  staying: PileCount,
  stream: Stream,
  layout: Layout,
) -> Piles<T> {
  var dealer = Dealer<T>.new(layout.bucket_count(), staying, stripe.size, stripe[0])
  each_piece(stream, layout, start, stripe.size, (offset, buckets) => {
    dealer.deal_home(edit stripe, offset, buckets)
  })

  dealer.finish()
}

// Passes `visit` the buckets of `size` records from position `start`, a piece at a time, along with
// each piece's offset from there.
inline fn each_piece(
  stream: Stream,
  layout: Layout,
  start: Size,
  size: Size,
  visit: fn(Size, [u16]),
) {
  var buckets = [u16(0); piece_size + buckets_per_row]
  skipped = start % 4
  for offset in 0..size by piece_size {
    end = skipped + min(piece_size, size - offset)
    words = dealing_stream(stream).after((start + offset) / 4)
    fill_buckets(
      words,
      u16(layout.bucket_count() - 1),
      edit buckets[..end.round_up(buckets_per_row)],
    )
    visit(offset, buckets[skipped..end])
  }
}

simd fn fill_buckets(stream: Stream, mask: u16, edit buckets: [u16]) {
  var rows = stream.rows()
  for row in 0..buckets.size / buckets_per_row {
    words = rows.next()
    edit out = buckets.chunk(row, buckets_per_row)
    for lane in 0..buckets_per_row {
      out[lane] = u16.wrap(words[lane / 4] >> (16 * (lane % 4))) & mask
    }
  }
}

// Returns where each of the first `count` buckets starts in the output, and then their end.
fn pile_bounds<T: Owned>(stripes: [Piles<T>], count: Size) -> List<Int> {
  var bounds = List.filled(count + 1, 0)
  for stripe in stripes {
    for bucket in 0..count { bounds[bucket + 1] += stripe.size_of(bucket) }
  }

  for bucket in 0..count { bounds[bucket + 1] += bounds[bucket] }
  bounds
}

// Returns the first `count` of the positions `0..size`, as `shuffle` would order them. It deals
// only the positions in the buckets that it needs, and passes over the others.
pub fn first_positions(size: Size, count: Size, stream: Stream, layout: Layout) -> List<Int> {
  require count <= size

  if count == 0 { return [] }

  // With a spare bucket, the first try nearly always has enough. All the buckets always do.
  fewest = count.ceil_div(size.ceil_div(layout.bucket_count()))
  for kept in min(fewest + 1, layout.bucket_count())..=layout.bucket_count() {
    blocks = parallel.filled_by(size.ceil_div(layout.block_size), number => {
      start = number * layout.block_size
      buckets = choose_buckets(stream, layout, start, min(layout.block_size, size - start))
      deal_positions(start, buckets, kept)
    })

    bounds = bucket_bounds(blocks, kept)
    if bounds[kept] >= count {
      var positions = List.filled(bounds[kept], 0)
      collect(blocks, bounds, stream, edit positions)
      positions.truncate(count)
      return positions
    }
  }

  panic("every position is in some bucket")
}

fn dealing_stream(stream: Stream) -> Stream { stream.child(0) }
fn bucket_stream(stream: Stream, bucket: Int) -> Stream { stream.child(1 + bucket) }

// Returns the buckets of `size` records from position `start`. A word has those of four records.
fn choose_buckets(stream: Stream, layout: Layout, start: Size, size: Size) -> List<u32> {
  words = dealing_stream(stream)
  mask = u32(layout.bucket_count() - 1)
  skipped = start % 4
  var buckets = List<u32>.filled((skipped + size).round_up(4), 0)
  for number in 0..buckets.size / 4 {
    word = words.word_at(start / 4 + number)
    for lane in 0..4 {
      buckets[4 * number + lane] = u32.wrap(word >> (16 * lane)) & mask
    }
  }

  buckets.remove_range(0, skipped)
  buckets.truncate(size)
  buckets
}

// Deals the positions from `start`, but only those that go to the first `kept` buckets.
fn deal_positions(start: Size, buckets: [u32], kept: Size) -> Block<Int> {
  // Storing every offset, and keeping only some, avoids a branch that can't be predicted.
  var offsets = List<u16>.filled(buckets.size, 0), found = 0
  for offset, bucket in buckets {
    offsets[found] = u16(offset)
    found += Int(Int(bucket) < kept)
  }

  grouping = group(offsets[..found].map(offset => buckets[offset]), kept)
  Block { records: grouping.offsets.map(at => start + offsets[at]), starts: grouping.starts }
}

// Returns where each of the first `bucket_count` buckets starts in the output, and then their end.
fn bucket_bounds<T: Owned>(blocks: [Block<T>], bucket_count: Size) -> List<Int> {
  var bounds = List.filled(bucket_count + 1, 0)
  for block in blocks {
    for bucket, start in block.starts[..bounds.size] { bounds[bucket] += start }
  }

  bounds
}

fn collect<T: Copy + Owned>(blocks: [Block<T>], bounds: [Int], stream: Stream, edit out: [T]) {
  // allow(slow-guard): it checks the bounds once, and there is only one for each bucket.
  parallel.parts(edit out, bounds, (bucket, edit records) => {
    var filled = 0
    for number, block in blocks {
      // Runs are too short and too far apart for the processor to see them coming.
      if blocks.get(number + 16) is some(later) { later.starts.prefetch(bucket) }
      if blocks.get(number + 6) is some(later) { prefetch(later.run(bucket)) }

      run = block.run(bucket)
      edit place = records[filled..filled + run.size]
      for at, record in run { place[at] = record }
      filled += run.size
    }

    fisher_yates.shuffle(edit records, bucket_stream(stream, bucket))
  })
}

// The step is one cache line of 8-byte records.
inline fn prefetch<T>(records: [T]) {
  for at in 0..records.size by 8 { records.prefetch(at) }
}
