// Terms and lemmas for proving that each group counts under its rarest category.

part of rarest

spec fn Rarity.is_at_most(self, size: Int, category: Int) -> Bool {
  @size < size or (@size == size and @category <= category)
}

// The rarity of the category of a stripe's record.
spec fn rarity_at(
  category_labels: [Int],
  category_ranks: [Rank],
  sizes: [Size],
  at: Int,
) -> Rarity {
  label = category_labels.get(at) else return unseen
  rank = category_ranks.get(label) else return unseen
  size = sizes.get(rank.number) else return unseen
  Rarity { size, category: rank.number }
}

// Whether each group's label has the rarest category of its records, among a stripe's first `done`.
spec fn are_rarest_by_label(
  rarest: [Rarity],
  group_labels: [Int],
  category_labels: [Int],
  category_ranks: [Rank],
  sizes: [Size],
  done: Int,
) -> Bool {
  done <= group_labels.size
    and (every at in 0..done {
      own = rarity_at(category_labels, category_ranks, sizes, at)
      0 <= group_labels[at] < rarest.size
        and rarest[group_labels[at]].is_at_most(own.size, own.category)
    })
    and every label, rarity in rarest {
      rarity == unseen or any at in 0..done {
        group_labels[at] == label
          and rarity == rarity_at(category_labels, category_ranks, sizes, at)
      }
    }
}

// Whether each group has the rarest that was found for it, before this label of this stripe.
spec fn are_rarest_by_group(
  rarest: [Rarity],
  stripes: [[Rarity]],
  group_ranks: [[Rank]],
  stripe: Int,
  label: Int,
) -> Bool {
  (every earlier, found in stripes {
    every at, rarity in found {
      if (earlier < stripe or (earlier == stripe and at < label))
          and group_of(group_ranks, earlier, at) >= 0 {
        group_of(group_ranks, earlier, at) < rarest.size
          and rarest[group_of(group_ranks, earlier, at)].is_at_most(rarity.size, rarity.category)
      }
    }
  })
    and every group, rarity in rarest {
      rarity == unseen or any earlier in 0..stripes.size {
        any at in 0..stripes[earlier].size {
          group_of(group_ranks, earlier, at) == group and stripes[earlier][at] == rarity
        }
      }
    }
}

spec fn group_of(group_ranks: [[Rank]], stripe: Int, label: Int) -> Int {
  if 0 <= stripe < group_ranks.size and 0 <= label < group_ranks[stripe].size {
    group_ranks[stripe][label].number
  } else {
    -1
  }
}

// Whether it's the true rarity of a category that this group holds.
spec fn is_held<K: Key, G: Key>(
  rarity: Rarity,
  group: G,
  names: [K],
  categories: [K],
  groups: [G],
) -> Bool {
  categories.size == groups.size
    and rarity.category < names.size
    and rarity.size == count_in(categories, names[rarity.category])
    and any at in 0..groups.size {
      groups[at] == group and categories[at] == names[rarity.category]
    }
}

// Whether it's at least as rare as the category with this name.
spec fn is_as_rare<K: Key>(rarity: Rarity, name: K, names: [K], categories: [K]) -> Bool {
  any number in 0..names.size {
    names[number] == name and rarity.is_at_most(count_in(categories, name), number)
  }
}

// Whether a stripe found the rarest category of each group among its records.
spec fn is_found<K: Key, G: Key>(
  found: [Rarity],
  group_ranks: [Rank],
  group_names: [G],
  names: [K],
  categories: [K],
  groups: [G],
  start: Int,
  end: Int,
) -> Bool {
  found.size == group_ranks.size
    and 0 <= start
    and end <= groups.size == categories.size
    and (every label, rarity in found {
      rarity == unseen
        or (group_ranks[label].number < group_names.size
          and is_held(rarity, group_names[group_ranks[label].number], names, categories, groups))
    })
    and every at in start..end {
      any label in 0..found.size {
        group_ranks[label].number < group_names.size
          and group_names[group_ranks[label].number] == groups[at]
          and is_as_rare(found[label], categories[at], names, categories)
      }
    }
}

proof fn stripe_is_found<K: Key, G: Key>(
  found: [Rarity],
  group_labels: [Int],
  group_ranks: [Rank],
  category_labels: [Int],
  category_ranks: [Rank],
  sizes: [Size],
  group_names: [G],
  names: [K],
  categories: [K],
  groups: [G],
  start: Int,
  end: Int,
) {
  require groups.size == categories.size, found.size == group_ranks.size, sizes.size == names.size
  require every number, name in names { sizes[number] == count_in(categories, name) }
  require are_ranked(group_labels, group_ranks, group_names, groups, start, end),
    are_ranked(category_labels, category_ranks, names, categories, start, end)
  require are_rarest_by_label(
    found, group_labels, category_labels, category_ranks, sizes, group_labels.size,
  )
  claim is_found(found, group_ranks, group_names, names, categories, groups, start, end)
}

spec fn are_found<K: Key, G: Key>(
  stripes: [[Rarity]],
  group_ranks: [[Rank]],
  group_names: [G],
  names: [K],
  categories: [K],
  groups: [G],
  stripe_size: Int,
) -> Bool {
  stripe_size > 0
    and groups.size == categories.size <= stripes.size * stripe_size
    and every stripe, found in stripes {
      stripe < group_ranks.size
        and is_found(
          found,
          group_ranks[stripe],
          group_names,
          names,
          categories,
          groups,
          stripe * stripe_size,
          min(stripe * stripe_size + stripe_size, groups.size),
        )
    }
}

proof fn none_is_rarer<K: Key, G: Key>(
  rarest: [Rarity],
  stripes: [[Rarity]],
  group_ranks: [[Rank]],
  group_names: [G],
  names: [K],
  categories: [K],
  groups: [G],
  stripe_size: Int,
  number: Int,
  at: Int,
) {
  require are_found(stripes, group_ranks, group_names, names, categories, groups, stripe_size)
  require are_rarest_by_group(rarest, stripes, group_ranks, stripes.size, 0),
    group_names.all_distinct(name => name)
  require 0 <= number < rarest.size == group_names.size,
    0 <= at < groups.size,
    groups[at] == group_names[number]
  claim is_as_rare(rarest[number], categories[at], names, categories)

  stripe = at / stripe_size
  prove is_found(
    stripes[stripe],
    group_ranks[stripe],
    group_names,
    names,
    categories,
    groups,
    stripe * stripe_size,
    min(stripe * stripe_size + stripe_size, groups.size),
  )
}

proof fn rarest_is_found<K: Key, G: Key>(
  rarest: [Rarity],
  stripes: [[Rarity]],
  group_ranks: [[Rank]],
  group_names: [G],
  names: [K],
  categories: [K],
  groups: [G],
  stripe_size: Int,
  number: Int,
) {
  require are_found(stripes, group_ranks, group_names, names, categories, groups, stripe_size)
  require are_rarest_by_group(rarest, stripes, group_ranks, stripes.size, 0),
    group_names.all_distinct(name => name)
  require 0 <= number < rarest.size == group_names.size, count_in(groups, group_names[number]) > 0
  require are_as_they_appear(names, categories), categories.size < unseen.size
  claim rarest[number].category < names.size
    and counts_under(categories, groups, group_names[number], names[rarest[number].category])

  prove every at in 0..groups.size {
    if groups[at] == group_names[number] {
      is_as_rare(rarest[number], categories[at], names, categories)
    }
  } by {
    none_is_rarer(
      rarest, stripes, group_ranks, group_names, names, categories, groups, stripe_size, number, at,
    )
  }

  // The group has a record, and that record's category is rarer than `unseen`.
  prove rarest[number] != unseen
}

proof fn all_are_found<K: Key + Copy, G: Key + Copy>(
  rarest: [Rarity],
  stripes: [[Rarity]],
  by_category: Census<K>,
  by_group: Census<G>,
  categories: [K],
  groups: [G],
  stripe_size: Int,
) {
  spec names = by_category.names.all
  spec group_names = by_group.names.all

  require stripe_size > 0,
    groups.size == categories.size <= stripes.size * stripe_size,
    categories.size < unseen.size
  require by_category.has_sizes(categories),
    by_category.has_ranks(categories, stripe_size),
    are_as_they_appear(names, categories)
  require by_group.has_sizes(groups),
    by_group.has_ranks(groups, stripe_size),
    every size in by_group.sizes { size > 0 }
  require every stripe, found in stripes {
    stripe < by_group.labels.size
      and stripe < by_category.labels.size
      and found.size == by_group.ranks[stripe].size
      and are_rarest_by_label(
        found,
        by_group.labels[stripe].all(),
        by_category.labels[stripe].all(),
        by_category.ranks[stripe],
        by_category.sizes,
        by_group.labels[stripe].all().size,
      )
  }

  require rarest.size == group_names.size,
    are_rarest_by_group(rarest, stripes, by_group.ranks, stripes.size, 0)

  claim every number, rarity in rarest {
    rarity.category < names.size
      and counts_under(categories, groups, group_names[number], names[rarity.category])
  }

  prove every stripe, found in stripes {
    stripe < by_group.ranks.size
      and is_found(
        found,
        by_group.ranks[stripe],
        group_names,
        names,
        categories,
        groups,
        stripe * stripe_size,
        min(stripe * stripe_size + stripe_size, groups.size),
      )
  } by {
    stripe_is_found(
      found,
      by_group.labels[stripe].all(),
      by_group.ranks[stripe],
      by_category.labels[stripe].all(),
      by_category.ranks[stripe],
      by_category.sizes,
      group_names,
      names,
      categories,
      groups,
      stripe * stripe_size,
      min(stripe * stripe_size + stripe_size, groups.size),
    )
  }

  prove every number, rarity in rarest {
    rarity.category < names.size
      and counts_under(categories, groups, group_names[number], names[rarity.category])
  } by {
    rarest_is_found(
      rarest, stripes, by_group.ranks, group_names, names, categories, groups, stripe_size, number,
    )
  }
}
