// Decides which part of a grouped split each group goes to.
//
// Each category has a wheel, with a slot for each record of the groups that count under it. Those
// groups are laid around it in a random order, and it's spun. Then it's cut into an arc for each
// part, in proportion to the shares, and a group goes to the arc that its first slot is in.
//
// That slot is as likely to stop anywhere, so a group's chance of a part is just the part's share.
// An arc gains less than a group at its end and loses less than one at its start, so its error is
// less than one group, however many parts there are.

import parallel
import ./buckets { Layout }
import ./proofs/list_lemmas
import ./quotas { Shares }
import ./streams { Stream }

part proofs/wheels

// A group's number of records, and the category that it counts under.
pub data Group { category: Size, size: Size where it > 0 }

// Whether `count` is less than `limit` away from `size * amount / total`.
pub spec fn is_within(limit: Int, count: Int, size: Int, amount: Int, total: Int) -> Bool {
  (count * total - size * amount).abs() < limit * total
}

pub spec fn records_under(groups: [Group], category: Int) -> Int {
  groups.sum(group => if group.category == category { group.size } else { 0 })
}

// The size of the group at `at`, if it counts under this category and goes to this part.
pub spec fn going(groups: [Group], parts: [Int], category: Int, part: Int, at: Int) -> Int {
  if groups.get(at) is some(group) and group.category == category and parts.get(at) == part {
    group.size
  } else {
    0
  }
}

pub spec fn records_going(
  groups: [Group],
  parts: [Int],
  category: Int,
  part: Int,
  end: Int,
) -> Int {
  range_list(0, end).sum(at => going(groups, parts, category, part, at))
}

// Whether a part is less than one of a category's groups from its exact share of their records.
pub spec fn is_close(
  groups: [Group],
  parts: [Int],
  shares: [Int],
  category: Int,
  part: Int,
) -> Bool {
  0 <= part < shares.size and any group in groups {
    group.category == category
      and is_within(
        group.size,
        records_going(groups, parts, category, part, groups.size),
        records_under(groups, category),
        shares[part],
        shares.sum(),
      )
  }
}

pub spec fn is_shared_out(groups: [Group], parts: [Int], shares: [Int]) -> Bool {
  parts.size == groups.size
    and (every part in parts { 0 <= part < shares.size })
    and every group in groups {
      every part in 0..shares.size { is_close(groups, parts, shares, group.category, part) }
    }
}

// Returns each group's part.
pub fn share_out(
  groups: [Group],
  category_count: Size,
  shares: Shares,
  stream: Stream,
) -> List<Int> {
  claim is_shared_out(groups, result, shares.amounts)

  // One shuffle of all the groups puts each category's in a random order.
  var order = parallel.filled_by(groups.size, number => number)
  buckets.shuffle(edit order, stream.child(0), Layout.for_size(order.size))
  row = parallel.map(order, number => groups[number])
  drawn = share_in_order(row, category_count, shares, stream.child(1))

  var parts = List.filled(groups.size, 0)
  for at, number in order {
    invariant every earlier in 0..at { parts[order[earlier]] == drawn[earlier] }

    parts[number] = drawn[at]
  }

  proof order_is_ignored(order, groups, parts, row, drawn, shares.amounts)
  parts
}

fn share_in_order(row: [Group], category_count: Size, shares: Shares, spins: Stream) -> List<Int> {
  claim is_shared_out(row, result, shares.amounts)

  (starts, sizes) = lay_out(row, category_count)
  wheels = parallel.filled_by(category_count, category => {
    Wheel.spun(sizes[category], shares.total, spins.child(category))
  })

  ends = arc_ends(shares.amounts)
  parts = parallel.filled_by(row.size, at => {
    wheels[row[at].category].arc_of(starts[at], ends, shares)
  })

  proof wheels_share_out(row, parts, shares.amounts, wheels)
  parts
}

// Returns each group's first slot, and each wheel's number of slots.
fn lay_out(row: [Group], category_count: Size) -> (List<Int>, List<Int>) {
  claim are_laid_out(result.0, row, row.size)
    and every group in row { group.category < category_count }
  claim result.1.size == category_count
    and every category, size in result.1 { size == records_under(row, category) }

  var starts = List.filled(row.size, 0), sizes = List.filled(category_count, 0)
  for at, group in row {
    starts[at] = sizes[group.category]
    sizes[group.category] += group.size
  }

  (starts, sizes)
}

// The way around a wheel is measured in points, and there are as many as the total of the shares.
fn arc_ends(amounts: [Int]) -> List<Int> {
  claim are_arc_ends(result, amounts)

  var ends = List<Int>(), end = 0
  for amount in amounts {
    end += amount
    ends.push(end)
  }

  ends
}

// A wheel of `size` slots that has turned by `turn` of them, and by `nudge / total` of one more.
data Wheel { size: Int, turn: Int, nudge: Int }

fn Wheel.spun(size: Int, total: Int, choices: Stream) -> Wheel {
  claim result.fits(size, total)

  // A category has no slots if all of its records are in groups that count under others.
  if size == 0 { return Wheel { size, turn: 0, nudge: 0 } }

  var stream = copy choices
  turn = stream.below(size)
  Wheel { size, turn, nudge: stream.below(total) }
}

// Returns the part whose arc a slot has stopped in.
fn Wheel.arc_of(self, slot: Int, ends: [Int], shares: Shares) -> Int {
  spec is_ready =
    @fits(@size, shares.total) and 0 <= slot < @size and are_arc_ends(ends, shares.amounts)
  claim if is_ready { @lands_in(slot, result, shares.amounts) }

  point = @point_of(slot, shares.total)
  part = ends.partition_point(end => end <= point)
  prove if is_ready {
    part < ends.size and shares.amounts[..part].sum() <= point < shares.amounts[..part + 1].sum()
  }

  part
}

// Returns the point at which a slot has stopped, from 0 to `total - 1`.
fn Wheel.point_of(self, slot: Int, total: Int) -> Int {
  claim if @fits(@size, total) and 0 <= slot < @size {
    0 <= result < total and result * @size <= @turned(slot) * total + @nudge < (result + 1) * @size
  }

  turned = if slot < @size - @turn { slot + @turn } else { slot + @turn - @size }
  Int((i128(turned) * total + @nudge) / @size)
}
