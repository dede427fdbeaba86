import /tests/helpers/statistics { fits, is_even }

fn parts_for(groups: [Group], amounts: [Int], seed: u64) -> List<Int> {
  shares = Shares.of(amounts) else panic("the test's shares are valid")
  share_out(groups, 4, shares, Stream.new(seed, :grouping))
}

fn keeps_proportions(groups: [Group], amounts: [Int], seed: u64) -> Bool {
  parts = parts_for(groups, amounts, seed)
  total = i128(amounts.sum())
  for category in Set.of(groups.map(group => group.category)) {
    var counts = List.filled(amounts.size, 0), largest = 0
    for at, group in groups {
      if group.category != category { continue }
      counts[parts[at]] += group.size
      largest = max(largest, group.size)
    }

    for part, count in counts {
      error = total * count - i128(counts.sum()) * amounts[part]
      if not (-total * largest < error < total * largest) { return false }
      if amounts[part] == 0 and count > 0 { return false }
    }
  }

  true
}

test "each part is less than a category's largest group from its exact share" (
  numbers: List<u8>,
  amounts: List<u8>,
  seed: u64,
) {
  groups = numbers.map(number => Group { category: number % 3, size: 1 + number / 3 % 5 })
  expect keeps_proportions(groups, amounts.map(amount => Int(amount % 7)) + [1, 0], seed)
}

test "the largest sizes and shares don't overflow" (seed: u64) {
  half = Int.max_value() / 2
  sizes: List<Size> = [1 << 46, 3, (1 << 46) - 7, 1 << 46, 1 << 46]
  expect keeps_proportions(sizes.map(size => Group { category: 0, size }), [half, 1, half], seed)
}

type Few = Int where 1 <= it <= 12

test "over all the ways that a wheel can stop, a slot is at each point equally often" (
  size: Few,
  total: Few,
) {
  for slot in 0..size {
    var counts = List.filled(total, 0)
    for turn in 0..size {
      for nudge in 0..total {
        counts[Wheel { size, turn, nudge }.point_of(slot, total)] += 1
      }
    }

    expect counts == List.filled(total, Int(size))
  }
}

test "each group's chance of a part is that part's share, whatever its size or place" {
  sizes: List<Size> = [9, 1, 1, 30, 2, 5, 1]
  groups = List.filled_by(sizes.size, at => Group { category: at % 3, size: sizes[at] })
  amounts: List<Int> = each([1, 1], [7, 2, 1], [1 << 61, 1 << 62])
  var counts = List.filled(groups.size, List.filled(amounts.size, 0))
  for seed in 0..3000 {
    for at, part in parts_for(groups, amounts, u64(seed)) { counts[at][part] += 1 }
  }

  chances = amounts.map(amount => F64(amount) / F64(amounts.sum()))
  for by_part in counts { expect fits(by_part, chances) }
}

test "two groups of one size and category are interchangeable" {
  sizes: List<Size> = [2, 2, 5, 1, 2]
  groups = sizes.map(size => Group { category: 1, size })
  var counts = Map<List<Int>, Int>()
  for seed in 0..6000 { counts.increment(parts_for(groups, [3, 2, 1], u64(seed))) }

  twin = each(1, 4)
  for parts, count in counts {
    var swapped = copy parts
    swapped.swap(0, twin)
    expect is_even([count, counts.get(swapped) else 0], 2)
  }
}

test "categories are shared out independently" {
  groups = List.filled_by(4, category => Group { category, size: 3 })
  var counts = Map<List<Int>, Int>()
  for seed in 0..1600 { counts.increment(parts_for(groups, [1, 1], u64(seed))) }
  expect is_even(counts.values(), 16)
}
