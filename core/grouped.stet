// The grouped split. It decides each group's part, and then each record follows its group.

import parallel
import ./census { Census, Labels, Rank, StripeSize, count_in, first_at }
import ./narrow { Narrow, can_number, widened }
import ./proofs/sort_lemmas { having }
import ./quotas { Shares }
import ./rarest { are_classified, classify, counts_under }
import ./splits { Assignment, Split, are_parts }
import ./streams { Stream }
import ./wheels {
  Group, going, is_close, is_shared_out, is_within, records_going, records_under, share_out,
}

part proofs/grouped

// Whether `part_of` gives each record a part, and the same one to all of a group's.
pub spec fn keeps_groups<G: Key>(part_of: [Int], groups: [G], part_count: Int) -> Bool {
  part_of.size == groups.size and every at, part in part_of {
    0 <= part < part_count and every other in 0..at {
      if groups[other] == groups[at] { part_of[other] == part }
    }
  }
}

// The indexes of the records whose groups count under this category.
pub spec fn indexes_under<K: Key, G: Key>(categories: [K], groups: [G], name: K) -> [Int] {
  range_list(0, groups.size).filter(at => is_under(categories, groups, at, name))
}

pub spec fn is_under<K: Key, G: Key>(categories: [K], groups: [G], at: Int, name: K) -> Bool {
  0 <= at < groups.size and counts_under(categories, groups, groups[at], name)
}

// Whether each part's number of the records that count under each category differs from its exact
// share by less than the size of one of their groups.
pub spec fn is_within_a_group<K: Key, G: Key>(
  part_of: [Int],
  categories: [K],
  groups: [G],
  shares: [Int],
) -> Bool {
  every name in categories {
    under = indexes_under(categories, groups, name)
    under.size == 0 or every part, share in shares {
      any group in groups {
        counts_under(categories, groups, group, name)
          and is_within(
            count_in(groups, group),
            under.count(at => part_of.get(at) == part),
            under.size,
            share,
            shares.sum(),
          )
      }
    }
  }
}

pub fn split<T: Copy + Owned, K: Key + Copy, G: Key + Copy>(
  categories: [K],
  groups: [G],
  shares: Shares,
  stream: Stream,
  stripe_size: StripeSize,
  record_at: pure fn(Int) -> T,
) -> Split<T> {
  require groups.size == categories.size

  spec records = range_list(0, groups.size).map(index => record_at(index))
  claim result.parts.size == shares.amounts.size
    and are_parts(result.parts, records, result.part_of)
  claim keeps_groups(result.part_of, groups, shares.amounts.size)
  claim is_within_a_group(result.part_of, categories, groups, shares.amounts)

  if can_number<u8>(shares.amounts.size) {
    draw_parts<K, G, u8>(categories, groups, shares, stream, stripe_size).split(record_at)
  } else {
    draw_parts<K, G, u32>(categories, groups, shares, stream, stripe_size).split(record_at)
  }
}

fn draw_parts<K: Key + Copy, G: Key + Copy, Part: Narrow>(
  categories: [K],
  groups: [G],
  shares: Shares,
  stream: Stream,
  stripe_size: StripeSize,
) -> Assignment<Part> {
  require groups.size == categories.size
  claim keeps_groups(widened(result.part_of), groups, shares.amounts.size)
  claim is_within_a_group(widened(result.part_of), categories, groups, shares.amounts)
  claim result.has_sizes(shares.amounts.size)

  by_group = Census.of(groups, stripe_size)
  classes = classify(categories, groups, by_group, stripe_size)
  group_parts = share_out(classes.groups, classes.category_count, shares, stream)
  parts = follow_groups<G, Part>(by_group, groups, stripe_size, group_parts)
  spec (group_names, part_of) = (by_group.names.all, widened(parts))
  proof proportions_are_kept(
    part_of, categories, groups, classes.names.all, group_names, classes.groups, group_parts,
    shares.amounts,
  )
  prove every part in 0..shares.amounts.size {
    part_of.count_of(part) == size_of_part(by_group.sizes, group_parts, part, group_parts.size)
  } by {
    sizes_add_up(part_of, groups, group_names, by_group.sizes, group_parts, part)
  }

  Assignment { part_of: parts, sizes: part_sizes(by_group.sizes, group_parts, shares.amounts.size) }
}

// Returns the part of each record's group.
fn follow_groups<G: Key + Copy, Part: Narrow>(
  by_group: Census<G>,
  groups: [G],
  stripe_size: StripeSize,
  group_parts: [Int],
) -> List<Part> {
  spec names = by_group.names.all
  spec is_ready = by_group.has_ranks(groups, stripe_size) and names.all_distinct(name => name)
  claim result.size == groups.size
  claim if is_ready { have_followed(widened(result), groups, names, group_parts) }

  var parts = List.filled(groups.size, Part.narrowed(0))
  parallel.each_index(groups.size.ceil_div(stripe_size), stripe => {
    invariant if is_ready {
      have_followed(
        widened(parts[..min(stripe * stripe_size, parts.size)]),
        groups,
        names,
        group_parts,
      )
    }

    edit own = parts.chunk_up_to(stripe, stripe_size)
    follow_stripe(by_group.labels[stripe], by_group.ranks[stripe], group_parts, edit own)
  })

  parts
}

fn follow_stripe<Part: Narrow>(
  labels: Labels,
  group_ranks: [Rank],
  group_parts: [Int],
  edit parts: [Part],
) {
  claim are_by_label(widened(parts), labels.all(), group_ranks, group_parts)

  by_label = group_ranks.map(rank => Part.narrowed(group_parts[rank.number]))
  for at in 0..parts.size {
    invariant are_by_label(widened(parts[..at]), labels.all(), group_ranks, group_parts)

    parts[at] = by_label[labels.at(at)]
  }
}

fn part_sizes(group_sizes: [Size], group_parts: [Int], part_count: Size) -> List<Int> {
  claim result.size == part_count and every part, size in result {
    size == size_of_part(group_sizes, group_parts, part, group_parts.size)
  }

  var sizes = List.filled(part_count, 0)
  for group, part in group_parts { sizes[part] += group_sizes[group] }

  sizes
}
