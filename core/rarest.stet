// Finds the category that each group of a grouped split counts under, which is the rarest it holds.

import parallel
import ./census { Census, Labels, Rank, StripeSize }
import ./wheels { Group }

// A category's number of records in the whole list. A census numbers the categories as they first
// appear, so the lower number wins a tie.
data Rarity { size: Int, category: Size }

// Any real category is rarer than this.
const unseen = Rarity { size: Int.max_value(), category: 0 }

inline fn rarer(one: Rarity, other: Rarity) -> Rarity {
  is_rarer = (one.size < other.size) | ((one.size == other.size) & (one.category < other.category))
  if is_rarer { one } else { other }
}

// Returns each group's size and category, and the number of categories. `by_group` is the groups'
// census, in stripes of this size.
pub fn classify<K: Key + Copy, G: Key + Copy>(
  categories: [K],
  by_group: Census<G>,
  stripe_size: StripeSize,
) -> (List<Group>, Size) {
  by_category = Census.of(categories, stripe_size)
  stripes = parallel.filled_by(by_group.labels.size, stripe => {
    rarities = by_category.ranks[stripe].map(rank => {
      Rarity { size: by_category.sizes[rank.category], category: rank.category }
    })

    rarest_by_label(
      by_group.labels[stripe],
      by_group.ranks[stripe].size,
      by_category.labels[stripe],
      rarities,
    )
  })

  var rarest = List.filled(by_group.sizes.size, unseen)
  for stripe, found in stripes {
    for label, rank in by_group.ranks[stripe] {
      rarest[rank.category] = rarer(found[label], rarest[rank.category])
    }
  }

  groups = parallel.filled_by(rarest.size, group => {
    Group { category: rarest[group].category, size: by_group.sizes[group] }
  })

  (groups, by_category.sizes.size)
}

// Returns the rarest category that each of a stripe's groups holds within that stripe.
fn rarest_by_label(
  groups: Labels,
  group_count: Size,
  categories: Labels,
  rarities: [Rarity],
) -> List<Rarity> {
  var rarest = List.filled(group_count, unseen)
  for at in 0..groups.size() {
    group = groups.at(at)
    rarest[group] = rarer(rarities[categories.at(at)], rarest[group])
  }

  rarest
}
