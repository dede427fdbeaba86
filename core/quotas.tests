fn allotted(sizes: [Size], amounts: [Int], seed: u64) -> List<List<Int>> {
  shares = Shares.of(amounts) else panic("the test's shares are valid")
  allot(sizes, shares, Stream.new(seed, :splitting))
}

fn is_close(count: Int, size: Int, amounts: [Int], part: Int) -> Bool {
  total = i128(amounts.sum())
  -total < i128(count) * total - i128(size) * amounts[part] < total
}

fn is_fair(sizes: [Size], amounts: [Int], seed: u64) -> Bool {
  table = allotted(sizes, amounts, seed)
  for part in 0..amounts.size {
    whole = sizes.sum(size => Int(size))
    if not is_close(table.sum(counts => counts[part]), whole, amounts, part) { return false }
    for category, size in sizes {
      if not is_close(table[category][part], size, amounts, part) { return false }
    }
  }

  table.map(counts => counts.sum()) == sizes.map(size => Int(size))
}

test "each count, and each part's size, is less than one from its exact share" (
  sizes: List<u16>,
  amounts: List<u8>,
  seed: u64,
) {
  expect is_fair(sizes.map(size => Size(size)), amounts.map(amount => Int(amount)) + [1], seed)
}

test "categories of one record don't all go to the largest part" {
  table = allotted(List<Size>.filled(1000, 1), [8, 1, 1], u64(each(0..5)))
  expect List.filled_by(3, part => table.sum(counts => counts[part])) == [800, 100, 100]
}

test "the largest sizes and shares don't overflow" {
  half = Int.max_value() / 2
  expect is_fair([1 << 47, 3, (1 << 47) - 7], [half, 1, half], u64(each(0..5)))
}

test "shares that describe no split are refused" {
  expect Shares.of([]) is none and Shares.of([0, 0]) is none and Shares.of([2, -1]) is none
  expect Shares.of([Int.max_value(), 1]) is none
}
