// Copies records into a list for each part, keeping their order.
//
// A thread can only write to one stretch of one list, and a pass over the records for each part
// would read them many times. So this goes in rounds that fit in the shared cache. First each of a
// round's blocks is grouped by part, and then each part collects its run from every block.

import masks
import parallel
import ./narrow { Narrow }
import ./placeholders { placeholders }

// How the work is shared out, which doesn't affect the outcome.
pub data Rounds { block_size: Int where 1 <= it <= 1 << 20, blocks: Int where 1 <= it <= 1 << 10 }

// A block has a start for each part, so it should be much larger than their number.
pub fn Rounds.for_parts(count: Size) -> Rounds {
  Rounds { block_size: (16 * count).clamp(1 << 15, 1 << 20), blocks: 64 }
}

// Part p's run is `records[starts[p]..starts[p + 1]]`.
type Block<T: Owned> { records: List<T>, starts: List<u32> }

inline fn Block.run(self, part: Int) -> [T] { @records[@starts[part]..@starts[part + 1]] }

// Puts record i in part `parts[i]`. `sizes` has the number of records in each part.
pub fn partition<T: Copy + Owned, Part: Narrow>(
  parts: [Part],
  sizes: [Int],
  rounds: Rounds,
  record_at: pure fn(Int) -> T,
) -> List<List<T>> {
  var lists = List.filled_by(sizes.size, _ => Growing { records: List<T>(), filled: 0 })
  if parts.is_empty() { return lists.map(_ => List<T>()) }

  for part, edit list in lists {
    if sizes[part] > parts.size / 8 and sizes[part] > rounds.block_size {
      list.records = placeholders(sizes[part], record_at)
    } else {
      list.records.reserve_exact(sizes[part])
    }
  }

  block_size = min(rounds.block_size, parts.size)
  var blocks = parallel.filled_by(min(rounds.blocks, parts.size.ceil_div(block_size)), number => {
    start = min(number * block_size, parts.size - block_size)
    records = List.filled_by(block_size, at => record_at(start + at))
    Block { records, starts: List.filled(sizes.size + 1, u32(0)) }
  })

  for first in 0..parts.size by blocks.size * block_size {
    blocks.parallel_each((number, edit block) => {
      start = min(first + number * block_size, parts.size)
      block.group(parts[start..].first_items(block_size), at => record_at(start + at))
    })

    lists.parallel_each((part, edit list) => list.collect(blocks, part))
  }

  var result = List<List<T>>()
  for list in take lists { result.push(list.records) }
  result
}

// A stable counting sort.
inline fn Block.group<T: Copy + Owned, Part: Narrow>(
  edit self,
  parts: [Part],
  record_at: fn(Int) -> T,
) {
  @starts.fill(0)
  edit tops = @starts[1..]
  count_parts(parts, edit tops)
  var total: u32 = 0
  for edit top in tops { (top, total) = (total, total + top) }

  // Each part's top ends at the next part's start.
  edit records = @records[..]
  for at, part in parts {
    top = tops[part.widened()]
    records[top] = record_at(at)
    tops[part.widened()] = top + 1
  }
}

// With this few parts, it's quicker to have vectors count each in turn.
const few_parts = 16

simd fn count_parts<Part: Narrow>(parts: [Part], edit counts: [u32]) {
  if counts.size > few_parts {
    for part in parts { counts[part.widened()] += 1 }
    return
  }

  for number, edit count in counts {
    wanted = Part.narrowed(number)
    for group in parts.chunks(64) {
      if group.size == 64 {
        count += u32(masks.bitmask_x64(lane => group[lane] == wanted).count_ones())
      } else {
        count += u32(group.count(part => part == wanted))
      }
    }
  }
}

// A large part's list is made at its full size, so that several threads can fill it. One thread
// extends a small part's, which saves writing it twice.
type Growing<T: Owned> { records: List<T>, filled: Size }

fn Growing.collect<T: Copy + Owned>(edit self, blocks: [Block<T>], part: Int) {
  if @filled == @records.size {
    for block in blocks { @records.extend(block.run(part)) }
    @filled = @records.size
    return
  }

  var bounds: List<Int> = [@filled]
  for block in blocks {
    @filled += block.run(part).size
    bounds.push(@filled)
  }

  // allow(slow-guard): it checks the bounds once, and there is only one for each block.
  parallel.parts(edit @records, bounds, (number, edit place) => {
    run = blocks[number].run(part)[..place.size]
    for at in 0..place.size { place[at] = run[at] }
  })
}
