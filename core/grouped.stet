// The grouped split. It decides each group's part, and then each record follows its group.

import parallel
import ./census { Census, StripeSize }
import ./narrow { Narrow, widened }
import ./partition { Rounds, partition }
import ./quotas { Shares }
import ./rarest { classify }
import ./strata { Split }
import ./streams { Stream }
import ./wheels { share_out }

// Returns each part's records, in their original order. Proofs also get each record's part.
pub fn split<T: Copy + Owned, K: Key + Copy, G: Key + Copy>(
  categories: [K],
  groups: [G],
  shares: Shares,
  stream: Stream,
  stripe_size: StripeSize,
  record_at: pure fn(Int) -> T,
) -> Split<T> {
  require groups.size == categories.size

  rounds = Rounds.for_parts(shares.amounts.size)
  if shares.amounts.size <= 256 {
    (parts, sizes) = draw_parts<K, G, u8>(categories, groups, shares, stream, stripe_size)
    Split { parts: partition(parts, sizes, rounds, record_at), part_of: proof_only(widened(parts)) }
  } else {
    (parts, sizes) = draw_parts<K, G, u32>(categories, groups, shares, stream, stripe_size)
    Split { parts: partition(parts, sizes, rounds, record_at), part_of: proof_only(widened(parts)) }
  }
}

// Returns each record's part, and each part's size.
fn draw_parts<K: Key + Copy, G: Key + Copy, Part: Narrow>(
  categories: [K],
  groups: [G],
  shares: Shares,
  stream: Stream,
  stripe_size: StripeSize,
) -> (List<Part>, List<Int>) {
  by_group = Census.of(groups, stripe_size)
  classes = classify(categories, groups, by_group, stripe_size)
  group_parts = share_out(classes.groups, classes.category_count, shares, stream)
  parts = follow_groups<G, Part>(by_group, groups, stripe_size, group_parts)
  (parts, part_sizes(by_group.sizes, group_parts, shares.amounts.size))
}

// Returns the part of each record's group.
fn follow_groups<G: Key + Copy, Part: Narrow>(
  by_group: Census<G>,
  groups: [G],
  stripe_size: StripeSize,
  group_parts: [Int],
) -> List<Part> {
  var parts = List.filled(groups.size, Part.narrowed(0))
  parallel.each_index(groups.size.ceil_div(stripe_size), stripe => {
    labels = by_group.labels[stripe]
    by_label = by_group.ranks[stripe].map(rank => Part.narrowed(group_parts[rank.category]))
    for at, edit part in parts.chunk_up_to(stripe, stripe_size) { part = by_label[labels.at(at)] }
  })

  parts
}

fn part_sizes(group_sizes: [Size], group_parts: [Int], part_count: Size) -> List<Int> {
  var sizes = List.filled(part_count, 0)
  for group, part in group_parts { sizes[part] += group_sizes[group] }
  sizes
}
