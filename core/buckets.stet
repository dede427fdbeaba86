// The parallel shuffle. Each record is dealt to a random bucket, and then each bucket is shuffled.
// That makes every order equally likely (Rao, 1961, and Sandelius, 1962).
//
// Threads never share a place to write. In the first pass, each block of the input is copied out in
// the order of its records' buckets. In the second, each bucket collects its run from every block,
// and is shuffled while it's still in cache.

import parallel
import ./fisher_yates
import ./grouping { BlockSize, group, max_block_size }
import ./streams { Stream }

// The outcome depends on the number of buckets, but not on the size of a block.
pub data Layout { bucket_bits: Int where 0 <= it <= 16, block_size: BlockSize }

// More buckets fit the cache better, but have shorter runs, and about sqrt(size) / 8 balances the
// two. The choice mustn't depend on the machine or the records' type, since it decides the order.
pub fn Layout.for_size(size: Size) -> Layout {
  bucket_bits = if size < 1 << 16 { 0 } else { min(u64(size).bit_width() / 2 - 3, 12) }
  Layout { bucket_bits, block_size: max_block_size }
}

fn Layout.bucket_count(self) -> Size { 1 << @bucket_bits }

// Bucket b's run is `records[starts[b]..starts[b + 1]]`.
type Block<T: Owned> { records: List<T>, starts: List<u32> }

inline fn Block.run(self, bucket: Int) -> [T] { @records[@starts[bucket]..@starts[bucket + 1]] }

pub fn shuffle<T: Copy + Owned>(edit records: [T], stream: Stream, layout: Layout) {
  if layout.bucket_bits == 0 {
    fisher_yates.shuffle(edit records, bucket_stream(stream, 0))
    return
  }

  blocks = parallel.filled_by(records.size.ceil_div(layout.block_size), number => {
    block = records.chunk_up_to(number, layout.block_size)
    deal(block, choose_buckets(stream, layout, number * layout.block_size, block.size), layout)
  })

  collect(blocks, bucket_bounds(blocks, layout.bucket_count()), stream, edit records)
}

// Returns the first `count` of the positions `0..size`, as `shuffle` would order them. It deals
// only the positions in the buckets that it needs, and passes over the others.
pub fn first_positions(size: Size, count: Size, stream: Stream, layout: Layout) -> List<Int> {
  require count <= size

  if count == 0 { return [] }

  // With a spare bucket, the first try nearly always has enough. All the buckets always do.
  fewest = count.ceil_div(size.ceil_div(layout.bucket_count()))
  for kept in min(fewest + 1, layout.bucket_count())..=layout.bucket_count() {
    blocks = parallel.filled_by(size.ceil_div(layout.block_size), number => {
      start = number * layout.block_size
      buckets = choose_buckets(stream, layout, start, min(layout.block_size, size - start))
      deal_positions(start, buckets, kept)
    })

    bounds = bucket_bounds(blocks, kept)
    if bounds[kept] >= count {
      var positions = List.filled(bounds[kept], 0)
      collect(blocks, bounds, stream, edit positions)
      positions.truncate(count)
      return positions
    }
  }

  panic("every position is in some bucket")
}

fn dealing_stream(stream: Stream) -> Stream { stream.child(0) }
fn bucket_stream(stream: Stream, bucket: Int) -> Stream { stream.child(1 + bucket) }

// Returns the buckets of `size` records from position `start`. A word has those of four records.
fn choose_buckets(stream: Stream, layout: Layout, start: Size, size: Size) -> List<u32> {
  words = dealing_stream(stream)
  mask = u32(layout.bucket_count() - 1)
  skipped = start % 4
  var buckets = List<u32>.filled((skipped + size).round_up(4), 0)
  for number in 0..buckets.size / 4 {
    word = words.word_at(start / 4 + number)
    for lane in 0..4 {
      buckets[4 * number + lane] = u32.wrap(word >> (16 * lane)) & mask
    }
  }

  buckets.remove_range(0, skipped)
  buckets.truncate(size)
  buckets
}

fn deal<T: Copy + Owned>(records: [T], buckets: [u32], layout: Layout) -> Block<T> {
  grouping = group(buckets, layout.bucket_count())
  prefetch(records)
  Block { records: grouping.offsets.map(offset => records[offset]), starts: grouping.starts }
}

// Deals the positions from `start`, but only those that go to the first `kept` buckets.
fn deal_positions(start: Size, buckets: [u32], kept: Size) -> Block<Int> {
  // Storing every offset, and keeping only some, avoids a branch that can't be predicted.
  var offsets = List<u16>.filled(buckets.size, 0), found = 0
  for offset, bucket in buckets {
    offsets[found] = u16(offset)
    found += Int(Int(bucket) < kept)
  }

  grouping = group(offsets[..found].map(offset => buckets[offset]), kept)
  Block { records: grouping.offsets.map(at => start + offsets[at]), starts: grouping.starts }
}

// Returns where each of the first `bucket_count` buckets starts in the output, and then their end.
fn bucket_bounds<T: Owned>(blocks: [Block<T>], bucket_count: Size) -> List<Int> {
  var bounds = List.filled(bucket_count + 1, 0)
  for block in blocks {
    for bucket, start in block.starts[..bounds.size] { bounds[bucket] += start }
  }

  bounds
}

fn collect<T: Copy + Owned>(blocks: [Block<T>], bounds: [Int], stream: Stream, edit out: [T]) {
  // allow(slow-guard): it checks the bounds once, and there is only one for each bucket.
  parallel.parts(edit out, bounds, (bucket, edit records) => {
    var filled = 0
    for number, block in blocks {
      // Runs are too short and too far apart for the processor to see them coming.
      if blocks.get(number + 16) is some(later) { later.starts.prefetch(bucket) }
      if blocks.get(number + 6) is some(later) { prefetch(later.run(bucket)) }

      run = block.run(bucket)
      edit place = records[filled..filled + run.size]
      for at, record in run { place[at] = record }
      filled += run.size
    }

    fisher_yates.shuffle(edit records, bucket_stream(stream, bucket))
  })
}

// The step is one cache line of 8-byte records.
inline fn prefetch<T>(records: [T]) {
  for at in 0..records.size by 8 { records.prefetch(at) }
}
