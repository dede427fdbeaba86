// Finds the category that each group of a grouped split counts under, which is the rarest it holds.

import parallel
import ./census {
  Census, Labels, Names, Rank, StripeSize, are_as_they_appear, are_ranked, count_in, first_at,
}
import ./wheels { Group }

part proofs/rarest

// A category's number of records in the whole list. A census numbers the categories as they first
// appear, so the lower number wins a tie.
data Rarity { size: Int, category: Size }

// Any real category is rarer than this.
const unseen = Rarity { size: Int.max_value(), category: 0 }

inline fn rarer(one: Rarity, other: Rarity) -> Rarity {
  is_first = (one.size < other.size) | ((one.size == other.size) & (one.category < other.category))
  if is_first { one } else { other }
}

// Each group's size and category. Proofs also have each category's name.
pub data Classes<K: Key + Copy> {
  groups: List<Group>,
  category_count: Size,
  names: ProofOnly<Names<K>>,
}

// Whether a category has fewer records than another, or as many and appears before it.
pub spec fn is_rarer<K: Key>(categories: [K], name: K, other: K) -> Bool {
  if count_in(categories, name) == count_in(categories, other) {
    first_at(categories, name) < first_at(categories, other)
  } else {
    count_in(categories, name) < count_in(categories, other)
  }
}

// Whether a group holds this category, and none that's rarer.
pub spec fn counts_under<K: Key, G: Key>(categories: [K], groups: [G], group: G, name: K) -> Bool {
  categories.size == groups.size
    and (any at in 0..groups.size { groups[at] == group and categories[at] == name })
    and every at in 0..groups.size {
      if groups[at] == group { not is_rarer(categories, categories[at], name) }
    }
}

// Whether each of these groups has its true size, and the category that it counts under.
pub spec fn are_classified<K: Key, G: Key>(
  classified: [Group],
  group_names: [G],
  names: [K],
  categories: [K],
  groups: [G],
) -> Bool {
  classified.size == group_names.size
    and are_as_they_appear(names, categories)
    and every number, group in classified {
      group.size == count_in(groups, group_names[number])
        and group.category < names.size
        and counts_under(categories, groups, group_names[number], names[group.category])
    }
}

// `by_group` is the groups' census, in stripes of this size.
pub fn classify<K: Key + Copy, G: Key + Copy>(
  categories: [K],
  groups: [G],
  by_group: Census<G>,
  stripe_size: StripeSize,
) -> Classes<K> {
  spec is_ready = groups.size == categories.size
    and by_group.has_sizes(groups)
    and by_group.has_ranks(groups, stripe_size)
  claim if is_ready {
    are_classified(result.groups, by_group.names.all, result.names.all, categories, groups)
  }

  by_category = Census.of(categories, stripe_size)
  stripes = parallel.filled_by(groups.size.ceil_div(stripe_size), stripe => {
    rarest_by_label(
      by_group.labels[stripe],
      by_group.ranks[stripe].size,
      by_category.labels[stripe],
      by_category.ranks[stripe],
      by_category.sizes,
    )
  })

  rarest = rarest_by_group(stripes, by_group.ranks, by_group.sizes.size)
  classified = parallel.filled_by(rarest.size, group => {
    Group { category: rarest[group].category, size: by_group.sizes[group] }
  })

  proof if is_ready {
    all_are_found(rarest, stripes, by_category, by_group, categories, groups, stripe_size)
  }

  Classes { groups: classified, category_count: by_category.sizes.size, names: by_category.names }
}

// Returns the rarest category that each of a stripe's groups holds within that stripe.
fn rarest_by_label(
  groups: Labels,
  group_count: Size,
  categories: Labels,
  category_ranks: [Rank],
  sizes: [Size],
) -> List<Rarity> {
  spec group_labels = groups.all()
  spec category_labels = categories.all()
  claim result.size == group_count
    and are_rarest_by_label(
      result, group_labels, category_labels, category_ranks, sizes, group_labels.size,
    )

  rarities = category_ranks.map(rank => Rarity { size: sizes[rank.number], category: rank.number })
  var rarest = List.filled(group_count, unseen)
  for at in 0..groups.size() {
    invariant are_rarest_by_label(rarest, group_labels, category_labels, category_ranks, sizes, at)

    (group, label) = (groups.at(at), categories.at(at))
    prove group == group_labels[at] and label == category_labels[at]
    rarest[group] = rarer(rarities[label], rarest[group])
  }

  rarest
}

// Returns the rarest of what the stripes found for each group.
fn rarest_by_group(
  stripes: [List<Rarity>],
  group_ranks: [List<Rank>],
  count: Size,
) -> List<Rarity> {
  claim result.size == count and are_rarest_by_group(result, stripes, group_ranks, stripes.size, 0)

  var rarest = List.filled(count, unseen)
  for stripe, found in stripes {
    for label, rank in group_ranks[stripe] {
      invariant are_rarest_by_group(rarest, stripes, group_ranks, stripe, label)

      group = rank.number
      rarest[group] = rarer(found[label], rarest[group])
    }
  }

  rarest
}
