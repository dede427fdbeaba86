// Decides which part of a grouped split each group goes to.
//
// Each category has a wheel, with a slot for each record of the groups that count under it. Those
// groups are laid around it in a random order, and it's spun. Then it's cut into an arc for each
// part, in proportion to the shares, and a group goes to the arc that its first slot is in.
//
// That slot is as likely to stop anywhere, so a group's chance of a part is just the part's share.
// An arc gains less than a group at its end and loses less than one at its start, so its error is
// less than one group, however many parts there are.

import parallel
import ./buckets { Layout }
import ./quotas { Shares }
import ./streams { Stream }

// A group's number of records, and the category that it counts under.
pub data Group { category: Size, size: Size }

// Returns each group's part.
pub fn share_out(
  groups: [Group],
  category_count: Size,
  shares: Shares,
  stream: Stream,
) -> List<Int> {
  // One shuffle of all the groups puts each category's in a random order.
  var order = parallel.filled_by(groups.size, number => number)
  buckets.shuffle(edit order, stream.child(0), Layout.for_size(order.size))
  row = parallel.map(order, number => groups[number])
  drawn = share_in_order(row, category_count, shares, stream.child(1))

  var parts = List.filled(groups.size, 0)
  for at, number in order { parts[number] = drawn[at] }
  parts
}

fn share_in_order(row: [Group], category_count: Size, shares: Shares, spins: Stream) -> List<Int> {
  (starts, sizes) = lay_out(row, category_count)
  wheels = parallel.filled_by(category_count, category => {
    Wheel.spun(sizes[category], shares.total, spins.child(category))
  })

  ends = arc_ends(shares.amounts)
  parallel.filled_by(row.size, at => {
    point = wheels[row[at].category].point_of(starts[at], shares.total)
    ends.partition_point(end => end <= point)
  })
}

// Returns each group's first slot, and each wheel's number of slots.
fn lay_out(row: [Group], category_count: Size) -> (List<Int>, List<Int>) {
  var starts = List.filled(row.size, 0), sizes = List.filled(category_count, 0)
  for at, group in row {
    starts[at] = sizes[group.category]
    sizes[group.category] += group.size
  }

  (starts, sizes)
}

// The way around a wheel is measured in points, and there are as many as the total of the shares.
fn arc_ends(amounts: [Int]) -> List<Int> {
  var ends = List<Int>(), end = 0
  for amount in amounts {
    end += amount
    ends.push(end)
  }

  ends
}

// A wheel of `size` slots that has turned by `turn` of them, and by `nudge / total` of one more.
data Wheel { size: Int, turn: Int, nudge: Int }

fn Wheel.spun(size: Int, total: Int, choices: Stream) -> Wheel {
  // A category has no slots if all of its records are in groups that count under others.
  if size == 0 { return Wheel { size, turn: 0, nudge: 0 } }

  var stream = copy choices
  turn = stream.below(size)
  Wheel { size, turn, nudge: stream.below(total) }
}

// Returns the point at which a slot has stopped, from 0 to `total - 1`.
fn Wheel.point_of(self, slot: Int, total: Int) -> Int {
  turned = if slot < @size - @turn { slot + @turn } else { slot + @turn - @size }
  Int((i128(turned) * total + @nudge) / @size)
}
