// Copies records into a list for each part, keeping their order.
//
// A thread can only write to one stretch of one list, and a pass over the records for each part
// would read them many times. So this goes in rounds that fit in the shared cache. First each of a
// round's blocks is grouped by part, and then each part collects its run from every block.

import masks
import parallel
import ./narrow { Narrow, widened }
import ./proofs/sort_lemmas { are_placed, having, start_of }

part proofs/partition

// How the work is shared out, which doesn't affect the outcome.
pub data Rounds { block_size: Int where 1 <= it <= 1 << 20, blocks: Int where 1 <= it <= 1 << 10 }

// A block has a start for each part, so it should be much larger than their number.
pub fn Rounds.for_parts(count: Size) -> Rounds {
  Rounds { block_size: (16 * count).clamp(1 << 15, 1 << 20), blocks: 64 }
}

// Part p's run is `records[starts[p]..starts[p + 1]]`.
type Block<T: Owned> { records: List<T>, starts: List<u32> }

inline fn Block.run(self, part: Int) -> [T] { @records[@starts[part]..@starts[part + 1]] }

// Puts record i in part `parts[i]`. `sizes` has the number of records in each part.
pub fn partition<T: Copy + Owned, Part: Narrow>(
  parts: [Part],
  sizes: [Int],
  rounds: Rounds,
  record_at: pure fn(Int) -> T,
) -> List<List<T>> {
  spec records = range_list(0, parts.size).map(index => record_at(index))
  spec keys = widened(parts)
  spec is_ready = (every key in keys { 0 <= key < sizes.size })
    and every part, size in sizes { size == keys.count_of(part) }
  claim result.size == sizes.size
  claim if is_ready {
    every part, list in result { identical(list, having(records, keys, part)) }
  }

  var lists = List.filled_by(sizes.size, _ => Growing { records: List<T>(), filled: 0 })
  if parts.is_empty() { return lists.map(_ => List<T>()) }

  // A list has to hold something before threads can overwrite it, and records are all that's at
  // hand. None is used twice, since it could own any amount of memory.
  var used = 0
  for part, edit list in lists {
    if sizes[part] > parts.size / 8 and sizes[part] > rounds.block_size {
      list.records = parallel.filled_by(sizes[part], at => record_at(used + at))
      used += sizes[part]
    } else {
      list.records.reserve_exact(sizes[part])
    }
  }

  block_size = min(rounds.block_size, parts.size)
  var blocks = parallel.filled_by(min(rounds.blocks, parts.size.ceil_div(block_size)), number => {
    start = min(number * block_size, parts.size - block_size)
    records = List.filled_by(block_size, at => record_at(start + at))
    Block { records, starts: List.filled(sizes.size + 1, u32(0)) }
  })

  round_size = blocks.size * block_size
  for first in 0..parts.size by round_size {
    spec done = min(first, parts.size)

    invariant if is_ready {
      every part, list in lists {
        holds(list.records, list.filled, having(records[..done], keys[..done], part), sizes[part])
      }
    }

    group_round(edit blocks, parts, first, block_size, sizes.size, record_at)
    spec end = min(first + round_size, parts.size)
    prove every part in 0..sizes.size {
      identical(
        having(records[..end], keys[..end], part),
        having(records[..first], keys[..first], part)
          + having(records[first..end], keys[first..end], part),
      )
    } by {
      sort_lemmas.having_join(records, keys, part, first, end)
    }

    collect_round(edit lists, blocks)
  }

  spec full = lists
  var result = List<List<T>>()
  for part, list in take lists {
    invariant result.size == part
      and every at in 0..part { identical(result[at], full[at].records) }

    result.push(list.records)
  }

  result
}

// Groups a block of records in each block, from record `first` on.
inline fn group_round<T: Copy + Owned, Part: Narrow>(
  edit blocks: [Block<T>],
  parts: [Part],
  first: Size,
  block_size: Size,
  _part_count: Size,
  record_at: pure fn(Int) -> T,
) {
  require first <= parts.size

  spec records = range_list(0, parts.size).map(index => record_at(index))
  spec keys = widened(parts)
  spec end = min(first + old blocks.size * block_size, parts.size)
  spec do_fit = every block in old blocks { block.fits(block_size, _part_count) }
  claim if do_fit {
    every block in blocks { block.fits(block_size, _part_count) }
  }

  claim if do_fit {
    every part in 0.._part_count {
      identical(runs_of(blocks, part), having(records[first..end], keys[first..end], part))
    }
  }

  blocks.parallel_each((number, edit block) => {
    invariant if do_fit {
      every each in blocks { each.fits(block_size, _part_count) }
    }

    invariant if do_fit {
      every at in 0..number {
        from = min(first + at * block_size, parts.size)
        to = min(from + block_size, parts.size)
        is_grouped(blocks[at].records, blocks[at].starts, records[from..to], keys[from..to])
      }
    }

    start = min(first + number * block_size, parts.size)
    stop = min(start + block_size, parts.size)
    block.group(parts[start..stop], at => record_at(start + at))
    prove identical(
      range_list(0, stop - start).map(at => record_at(start + at)),
      records[start..stop],
    )
    prove widened(parts[start..stop]) == keys[start..stop]
  })

  proof if do_fit {
    prove every part in 0.._part_count {
      identical(runs_of(blocks, part), having(records[first..end], keys[first..end], part))
    } by {
      runs_by_blocks(blocks, records, keys, first, block_size, part)
    }
  }
}

// A stable counting sort.
inline fn Block.group<T: Copy + Owned, Part: Narrow>(
  edit self,
  parts: [Part],
  record_at: fn(Int) -> T,
) {
  spec items = range_list(0, parts.size).map(at => record_at(at))
  spec keys = widened(parts)
  claim @records.size == old @records.size and @starts.size == old @starts.size
  claim if parts.size <= @records.size { is_grouped(@records, @starts, items, keys) }

  @starts.fill(0)
  edit tops = @starts[1..]
  count_parts(parts, edit tops)
  var total: u32 = 0
  for part, edit top in tops {
    invariant total == start_of(keys, part)
    invariant every other in 0..part { tops[other] == start_of(keys, other) }

    proof sort_lemmas.next_start(keys, part)
    (top, total) = (total, total + top)
  }

  // Each part's top ends at the next part's start.
  edit records = @records[..]
  for at, part in parts {
    // Each part's records so far are in order, between its start and its top.
    invariant if parts.size <= records.size { are_placed(records, tops, items, keys, at) }

    top = tops[part.widened()]
    proof if parts.size <= records.size { sort_lemmas.place_next(records, tops, items, keys, at) }

    records[top] = record_at(at)
    tops[part.widened()] = top + 1
  }

  prove every part in 0..tops.size {
    start_of(keys, part + 1) == start_of(keys, part) + keys.count_of(part)
  }

  prove start_of(keys, 0) == 0
  prove if parts.size <= @records.size {
    every part in 0..@starts.size - 1 { @starts[part + 1] == start_of(keys, part + 1) }
  }

  prove if parts.size <= @records.size {
    every part, start in @starts { start == start_of(keys, part) }
  }
}

// With this few parts, it's quicker to have vectors count each in turn.
const few_parts = 16

simd fn count_parts<Part: Narrow>(parts: [Part], edit counts: [u32]) {
  spec keys = widened(parts)
  claim every number, count in counts { count == (old counts)[number] + keys.count_of(number) }

  if counts.size > few_parts {
    for part in parts { counts[part.widened()] += 1 }

    return
  }

  for number, edit count in counts { count += count_equal(parts, Part.narrowed(number)) }
}

inline fn count_equal<Part: Narrow>(parts: [Part], wanted: Part) -> u32 {
  claim result == widened(parts).count_of(wanted.widened())

  var count: u32 = 0
  for start in 0..parts.size by 64 {
    invariant count == widened(parts[..min(start, parts.size)]).count_of(wanted.widened())

    group = parts[start..].first_items(64)
    if group.size == 64 {
      matches = masks.bitmask_x64(lane => group[lane].is_same(wanted))
      prove matches.count_ones() == range_list(0, 64).count(lane => has_bit(matches, lane))
      prove matches.count_ones() == widened(group).count_of(wanted.widened())
      count += u32(matches.count_ones())
    } else {
      prove group.count(part => part.is_same(wanted)) == widened(group).count_of(wanted.widened())
      count += u32(group.count(part => part.is_same(wanted)))
    }
  }

  count
}

// A large part's list is made at its full size, so that several threads can fill it. One thread
// extends a small part's, which saves writing it twice.
type Growing<T: Owned> { records: List<T>, filled: Size }

fn collect_round<T: Copy + Owned>(edit lists: [Growing<T>], blocks: [Block<T>]) {
  claim every part, list in lists { list.has_added((old lists)[part], blocks, part) }

  lists.parallel_each((part, edit list) => list.collect(blocks, part))
}

fn Growing.collect<T: Copy + Owned>(edit self, blocks: [Block<T>], part: Int) {
  claim @has_added(old self, blocks, part)

  if @filled == @records.size {
    for block in blocks { @records.extend(block.run(part)) }

    @filled = @records.size
    return
  }

  var bounds: List<Int> = [@filled]
  for number, block in blocks {
    invariant bounds.size == number + 1 and @filled == bounds[number]
    invariant every at, bound in bounds { bound == old @filled + runs_of(blocks[..at], part).size }

    @filled += block.run(part).size
    bounds.push(@filled)
  }

  // allow(slow-guard): it checks the bounds once, and there is only one for each block.
  parallel.parts(edit @records, bounds, (number, edit place) => {
    invariant if old @filled <= old @records.size {
      bounds[number] <= @records.size
        and identical(
          @records[..bounds[number]],
          (old @records)[..old @filled] + runs_of(blocks[..number], part),
        )
    }

    run = blocks[number].run(part)[..place.size]
    for at in 0..place.size { place[at] = run[at] }
  })
}
