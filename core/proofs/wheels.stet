// Terms and lemmas for proving that a wheel keeps proportions.

part of wheels

// Whether each of the first `count` groups starts where its category's earlier ones end.
spec fn are_laid_out(starts: [Int], row: [Group], count: Int) -> Bool {
  count <= starts.size == row.size
    and every at in 0..count { starts[at] == records_under(row[..at], row[at].category) }
}

spec fn are_arc_ends(ends: [Int], shares: [Int]) -> Bool {
  ends.size == shares.size and every part, end in ends { end == shares[..part + 1].sum() }
}

spec fn Wheel.fits(self, size: Int, total: Int) -> Bool {
  @size == size and if size > 0 { 0 <= @turn < size and 0 <= @nudge < total }
}

spec fn Wheel.turned(self, slot: Int) -> Int {
  if slot < @size - @turn { slot + @turn } else { slot + @turn - @size }
}

// How many slots have stopped before this point.
spec fn Wheel.slots_before(self, point: Int, total: Int) -> Int {
  if total > 0 { (point * @size - @nudge + total - 1) / total } else { 0 }
}

// Whether a slot has stopped in this part's arc, and in no other.
spec fn Wheel.lands_in(self, slot: Int, part: Int, shares: [Int]) -> Bool {
  0 <= part < shares.size
    and shares[..part].sum() * @size
      <= @turned(slot) * shares.sum() + @nudge
      < shares[..part + 1].sum() * @size
}

proof fn slots_before_point(wheel: Wheel, point: Int, total: Int) {
  require wheel.size > 0, wheel.fits(wheel.size, total), 0 <= point <= total

  spec slots = wheel.slots_before(point, total)
  claim 0 <= slots <= wheel.size
  claim point * wheel.size <= slots * total + wheel.nudge < point * wheel.size + total
}

proof fn stops_before(wheel: Wheel, point: Int, total: Int, turned: Int) {
  require wheel.size > 0, wheel.fits(wheel.size, total), 0 <= point <= total
  claim (turned < wheel.slots_before(point, total))
    == (turned * total + wheel.nudge < point * wheel.size)
}

// A group that landed in part `own` is among the slots of this part's arc just if they're the same.
proof fn lands_once(wheel: Wheel, slot: Int, own: Int, part: Int, shares: [Int]) {
  require wheel.size > 0, wheel.fits(wheel.size, shares.sum()), 0 <= part < shares.size
  require wheel.lands_in(slot, own, shares), every share in shares { share >= 0 }

  spec total = shares.sum()
  spec (from, to) = (shares[..part].sum(), shares[..part + 1].sum())
  claim (own == part)
    == (wheel.slots_before(from, total) <= wheel.turned(slot) < wheel.slots_before(to, total))

  stops_before(wheel, to, total, wheel.turned(slot))
}

// How many records are in those of a category's groups that start before this slot.
spec fn covered(row: [Group], category: Int, slot: Int) -> Int {
  last = row.last() else return 0
  earlier = row[..row.size - 1]
  covered(earlier, category, slot)
    + if last.category == category and records_under(earlier, category) < slot {
      last.size
    } else {
      0
    }
}

// They reach that slot, and overhang it by less than one group.
proof fn overhang(row: [Group], category: Int, slot: Int, largest: Int) {
  require every group in row {
    if group.category == category { group.size <= largest }
  }

  spec size = records_under(row, category)
  claim size >= 0
  claim if slot <= 0 { covered(row, category, slot) == 0 }
  claim if slot >= size { covered(row, category, slot) == size }
  claim if 0 < slot < size { slot <= covered(row, category, slot) < slot + largest }

  if row.size > 0 { overhang(row[..row.size - 1], category, slot, largest) }
}

// An arc is two stretches of slots, one on each side of where the wheel's slots begin.
proof fn arc_holds(
  row: [Group],
  parts: [Int],
  category: Int,
  part: Int,
  from: Int,
  to: Int,
  size: Int,
  end: Int,
) {
  require 0 <= end <= row.size, parts.size == row.size, from <= to <= from + size
  require every at, group in row {
    start = records_under(row[..at], category)
    if group.category == category {
      (parts[at] == part) == (from <= start < to or from + size <= start < to + size)
    }
  }

  claim records_going(row, parts, category, part, end)
    == covered(row[..end], category, to)
      - covered(row[..end], category, from)
      + covered(row[..end], category, to + size)
      - covered(row[..end], category, from + size)

  if end > 0 {
    arc_holds(row, parts, category, part, from, to, size, end - 1)
  }
}

// Returns where a category's largest group is, given where one of its groups is.
spec fn largest_like(row: [Group], known: Int, end: Int) -> Int {
  require 0 <= known < row.size, 0 <= end <= row.size
  claim 0 <= result < row.size and row[result].category == row[known].category
  claim every at in 0..end {
    if row[at].category == row[known].category { row[at].size <= row[result].size }
  }

  if end == 0 { return known }
  best = largest_like(row, known, end - 1)
  is_larger = row[end - 1].category == row[known].category and row[end - 1].size > row[best].size
  if is_larger { end - 1 } else { best }
}

proof fn errors_add_up(count: Int, slots: Int, size: Int, amount: Int, total: Int, largest: Int) {
  require total > 0, (count - slots).abs() < largest, (slots * total - size * amount).abs() < total
  claim is_within(largest, count, size, amount, total)
}

proof fn arc_is_close(
  row: [Group],
  parts: [Int],
  shares: [Int],
  wheel: Wheel,
  category: Int,
  part: Int,
  largest: Int,
) {
  spec size = records_under(row, category)
  spec total = shares.sum()

  require parts.size == row.size, 0 <= part < shares.size, every share in shares { share >= 0 }
  require size > 0, largest > 0, wheel.fits(size, total)
  require every at, group in row {
    if group.category == category {
      group.size <= largest
        and wheel.lands_in(records_under(row[..at], category), parts[at], shares)
    }
  }

  claim is_within(
    largest,
    records_going(row, parts, category, part, row.size),
    size,
    shares[part],
    total,
  )

  slots_before_point(wheel, shares[..part + 1].sum(), total)
  from = wheel.slots_before(shares[..part].sum(), total) - wheel.turn
  to = wheel.slots_before(shares[..part + 1].sum(), total) - wheel.turn

  // The arc's slots are less than one from the exact share, and the overhangs add less than a
  // group.
  prove ((to - from) * total - size * shares[part]).abs() < total
  prove every at, group in row {
    start = records_under(row[..at], category)
    if group.category == category {
      (parts[at] == part) == (from <= start < to or from + size <= start < to + size)
    }
  } by {
    if group.category == category {
      lands_once(wheel, records_under(row[..at], category), parts[at], part, shares)
    }
  }

  arc_holds(row, parts, category, part, from, to, size, row.size)
  overhang(row, category, from, largest)
  overhang(row, category, to, largest)
  overhang(row, category, from + size, largest)
  overhang(row, category, to + size, largest)
  errors_add_up(
    records_going(row, parts, category, part, row.size),
    to - from,
    size,
    shares[part],
    total,
    largest,
  )
}

proof fn wheels_share_out(row: [Group], parts: [Int], shares: [Int], wheels: [Wheel]) {
  require parts.size == row.size, every share in shares { share >= 0 }
  require every category, wheel in wheels { wheel.fits(records_under(row, category), shares.sum()) }
  require every at, group in row {
    group.category < wheels.size
      and wheels[group.category].lands_in(
        records_under(row[..at], group.category),
        parts[at],
        shares,
      )
  }

  claim is_shared_out(row, parts, shares)

  prove every at, group in row {
    every part in 0..shares.size { is_close(row, parts, shares, group.category, part) }
  } by {
    largest = row[largest_like(row, at, row.size)]
    arc_is_close(row, parts, shares, wheels[group.category], group.category, part, largest.size)
  }
}

// Whether `row` and `drawn` are the groups and their parts, in this order.
spec fn are_reordered(
  order: [Int],
  groups: [Group],
  parts: [Int],
  row: [Group],
  drawn: [Int],
) -> Bool {
  order.size == row.size == drawn.size and groups.size == parts.size and every at, number in order {
    0 <= number < groups.size and row[at] == groups[number] and drawn[at] == parts[number]
  }
}

proof fn same_groups(order: [Int], groups: [Group], row: [Group]) {
  require is_permutation(order, range_list(0, groups.size)), list_lemmas.are_at(row, order, groups)
  claim is_permutation(row, groups)

  if groups.first() is some(first) {
    prove order.map(at => groups.get(at) else first) == row
    prove range_list(0, groups.size).map(at => groups.get(at) else first) == groups
  }
}

proof fn same_going(
  order: [Int],
  groups: [Group],
  parts: [Int],
  row: [Group],
  drawn: [Int],
  category: Int,
  part: Int,
) {
  require is_permutation(order, range_list(0, groups.size)),
    are_reordered(order, groups, parts, row, drawn)
  claim records_going(row, drawn, category, part, row.size)
    == records_going(groups, parts, category, part, groups.size)

  prove every end in 0..=order.size {
    records_going(row, drawn, category, part, end)
      == order[..end].sum(at => going(groups, parts, category, part, at))
  }
}

proof fn order_is_ignored(
  order: [Int],
  groups: [Group],
  parts: [Int],
  row: [Group],
  drawn: [Int],
  shares: [Int],
) {
  require is_permutation(order, range_list(0, groups.size)),
    are_reordered(order, groups, parts, row, drawn)
  require is_shared_out(row, drawn, shares)
  claim is_shared_out(groups, parts, shares)

  same_groups(order, groups, row)
  prove every group in groups {
    every part in 0..shares.size { is_close(groups, parts, shares, group.category, part) }
  } by {
    prove is_close(row, drawn, shares, group.category, part)
    same_going(order, groups, parts, row, drawn, group.category, part)
  }
}
