// Terms and lemmas for proving that each part gets its own records.

part of partition

// The same for proofs, which need an answer for any block.
spec fn run_in<T: Exact>(records: [T], starts: [u32], part: Int) -> [T] {
  if 0 <= part < starts.size - 1 and starts[part] <= starts[part + 1] <= records.size {
    records[starts[part]..starts[part + 1]]
  } else {
    []
  }
}

spec fn Block.run_of(self, part: Int) -> [T] { run_in(@records, @starts, part) }

spec fn runs_of<T: Owned>(blocks: [Block<T>], part: Int) -> [T] {
  blocks.flat_map(block => block.run_of(part))
}

// Whether each of a block's runs is the items that have its key.
spec fn is_grouped<T: Exact>(records: [T], starts: [u32], items: [T], keys: [Int]) -> Bool {
  items.size == keys.size and every part in 0..starts.size - 1 {
    identical(run_in(records, starts, part), having(items, keys, part))
  }
}

spec fn Block.fits(self, size: Int, part_count: Int) -> Bool {
  @records.size == size and @starts.size == part_count + 1
}

proof fn runs_by_blocks<T: Owned>(
  blocks: [Block<T>],
  records: [T],
  keys: [Int],
  first: Int,
  block_size: Int,
  part: Int,
) {
  require records.size == keys.size, 0 <= first <= keys.size, block_size >= 0, part >= 0
  require every at, block in blocks {
    from = min(first + at * block_size, keys.size)
    to = min(from + block_size, keys.size)
    part < block.starts.size - 1
      and is_grouped(block.records, block.starts, records[from..to], keys[from..to])
  }

  spec end = min(first + blocks.size * block_size, keys.size)
  claim identical(runs_of(blocks, part), having(records[first..end], keys[first..end], part))

  if blocks.size > 0 {
    last = blocks.size - 1
    middle = min(first + last * block_size, keys.size)
    runs_by_blocks(blocks[..last], records, keys, first, block_size, part)
    sort_lemmas.having_join(records[first..], keys[first..], part, middle - first, end - first)
  }
}

// Whether a list has collected these records so far, on its way to this size.
spec fn holds<T: Exact>(records: [T], filled: Size, collected: [T], size: Int) -> Bool {
  filled <= records.size
    and identical(records[..filled], collected)
    and (records.size == filled or records.size == size)
}

spec fn Growing.has_added(self, earlier: Growing<T>, blocks: [Block<T>], part: Int) -> Bool {
  if earlier.filled <= earlier.records.size {
    holds(
      @records,
      @filled,
      earlier.records[..earlier.filled] + runs_of(blocks, part),
      earlier.records.size,
    ) and if earlier.filled == earlier.records.size { @filled == @records.size }
  }
}
