// Terms and lemmas for proving that the census is right.

part of census

proof fn are_named<K: Key>(
  labels: [Int],
  ranks: [Rank],
  names: [K],
  categories: [K],
  start: Int,
  end: Int,
) {
  require are_ranked(labels, ranks, names, categories, start, end)
  claim every at in start..end { names.has(categories[at]) }
}

// Whether each label is its category's position in the map, which has the number of each label.
spec fn is_tally<K: Key>(counts: Map<K, u32>, labels: [Int], categories: [K]) -> Bool {
  labels.size == categories.size
    and (every at, label in labels {
      0 <= label < counts.size and counts.entry_list()[label].key == categories[at]
    })
    and every label, entry in counts.entry_list() { entry.value == labels.count_of(label) }
}

spec fn is_stripe_tally<K: Key>(
  counts: Map<K, u32>,
  labels: [Int],
  categories: [K],
  stripe: Int,
  stripe_size: Int,
) -> Bool {
  start = stripe * stripe_size
  0 <= start <= categories.size
    and stripe_size > 0
    and is_tally(counts, labels, categories[start..min(start + stripe_size, categories.size)])
}

spec fn count_for<K: Key>(counts: Map<K, u32>, name: K) -> Int { counts.get(name) else 0 }

spec fn total_in<K: Key>(stripes: [Map<K, u32>], name: K) -> Int {
  stripes.sum(counts => count_for(counts, name))
}

proof fn labels_count_alike<K: Key>(
  counts: Map<K, u32>,
  labels: [Int],
  categories: [K],
  label: Int,
  end: Int,
) {
  require is_tally(counts, labels, categories), 0 <= label < counts.size, 0 <= end <= labels.size
  claim labels[..end].count_of(label) == count_in(categories[..end], counts.entry_list()[label].key)

  if end > 0 {
    labels_count_alike(counts, labels, categories, label, end - 1)
  }
}

proof fn tally_counts<K: Key>(counts: Map<K, u32>, labels: [Int], categories: [K], name: K) {
  require is_tally(counts, labels, categories)
  claim count_for(counts, name) == count_in(categories, name)

  if counts.position(name) is some(label) {
    labels_count_alike(counts, labels, categories, label, labels.size)
  } else {
    prove every category in categories { category != name }
  }
}

proof fn totals_are_counts<K: Key>(
  counts: [Map<K, u32>],
  labels: [Labels],
  categories: [K],
  stripe_size: Int,
  stripes: Int,
  name: K,
) {
  require 0 <= stripes <= counts.size, labels.size == counts.size, stripe_size > 0
  require every stripe in 0..counts.size {
    is_stripe_tally(counts[stripe], labels[stripe].all(), categories, stripe, stripe_size)
  }

  claim total_in(counts[..stripes], name)
    == count_in(categories[..min(stripes * stripe_size, categories.size)], name)

  if stripes > 0 {
    start = (stripes - 1) * stripe_size
    end = min(start + stripe_size, categories.size)
    totals_are_counts(counts, labels, categories, stripe_size, stripes - 1, name)
    tally_counts(counts[stripes - 1], labels[stripes - 1].all(), categories[start..end], name)
  }
}

proof fn stripe_is_ranked<K: Key>(
  counts: [Map<K, u32>],
  labels: [Labels],
  ranks: [Rank],
  names: [K],
  categories: [K],
  stripe_size: Int,
  stripe: Int,
) {
  require 0 <= stripe < counts.size, labels.size == counts.size, stripe_size > 0
  require every other in 0..counts.size {
    is_stripe_tally(counts[other], labels[other].all(), categories, other, stripe_size)
  }

  require ranks.size == counts[stripe].size, are_merged(ranks, ranks.size, counts, stripe, names)

  spec start = stripe * stripe_size
  spec end = min(start + stripe_size, categories.size)
  spec own = labels[stripe].all()
  claim are_ranked(own, ranks, names, categories, start, end)

  prove is_tally(counts[stripe], own, categories[start..end])
  prove every at, label in own {
    ranks[label].earlier + own[..at].count_of(label)
      == count_in(categories[..start + at], categories[start + at])
  } by {
    name = categories[start + at]
    totals_are_counts(counts, labels, categories, stripe_size, stripe, name)
    labels_count_alike(counts[stripe], own, categories[start..end], label, at)
    count_join(categories[..start], categories[start..start + at], category => category == name)
  }
}

// Whether `counts` has the same categories as `earlier`, and has counted these labeled records too.
spec fn has_counted<K: Key>(
  counts: Map<K, u32>,
  earlier: Map<K, u32>,
  labels: [Int],
  categories: [K],
) -> Bool {
  counts.size == earlier.size
    and labels.size == categories.size
    and (every at, label in labels {
      0 <= label < counts.size and counts.entry_list()[label].key == categories[at]
    })
    and every label, entry in counts.entry_list() {
      identical(entry.key, earlier.entry_list()[label].key)
        and entry.value == earlier.entry_list()[label].value + labels.count_of(label)
    }
}

proof fn tally_more<K: Key>(
  earlier: Map<K, u32>,
  counts: Map<K, u32>,
  labels: [Int],
  more_labels: [Int],
  categories: [K],
  more: [K],
) {
  require is_tally(earlier, labels, categories), has_counted(counts, earlier, more_labels, more)
  claim is_tally(counts, labels + more_labels, categories + more)
}

// Whether a stripe's first `done` ranks have their categories, and the earlier stripes' counts.
spec fn are_merged<K: Key>(
  ranks: [Rank],
  done: Int,
  stripes: [Map<K, u32>],
  stripe: Int,
  names: [K],
) -> Bool {
  0 <= stripe < stripes.size
    and ranks.size == stripes[stripe].size
    and done <= ranks.size
    and every label in 0..done {
      name = stripes[stripe].entry_list()[label].key
      ranks[label].category < names.size
        and names[ranks[label].category] == name
        and ranks[label].earlier == total_in(stripes[..stripe], name)
    }
}

spec fn names_in<K: Key, V>(map: Map<K, V>) -> [K] { map.entry_list().map(entry => entry.key) }

// Whether the ranks from `start` on have their categories. One that `first` lacks may be
// `unnumbered`.
spec fn are_looked_up<K: Key>(
  ranks: [Rank],
  start: Int,
  counts: Map<K, u32>,
  first: Map<K, u32>,
  names: [K],
) -> Bool {
  ranks.size == counts.size and every label in max(start, 0)..ranks.size {
    (name, category) = (counts.entry_list()[label].key, ranks[label].category)
    if category == unnumbered {
      not first.has(name)
    } else {
      category < names.size and names[category] == name
    }
  }
}

spec fn Roll.has_names(self) -> Bool {
  @sizes.size == @names.all.size
    and @names.all.size == @first.size + @later.size
    and (every at, entry in @first.entry_list() { identical(@names.all[at], entry.key) })
    and (every at, entry in @later.entry_list() {
      identical(@names.all[@first.size + at], entry.key)
    })
    and @names.all.all_distinct(name => name)
}

spec fn Roll.size_of(self, category: Int) -> Int { @sizes.get(category) else 0 }

// Whether it's `earlier` with the counts of a stripe's first `done` labels.
spec fn Roll.has_added(
  self,
  earlier: Roll<K>,
  counts: Map<K, u32>,
  ranks: [Rank],
  done: Int,
) -> Bool {
  begins(@names.all, earlier.names.all)
    and @sizes.size == @names.all.size
    and done <= ranks.size
    and ranks.size == counts.size
    and (every label in 0..done {
      ranks[label].category < @names.all.size
        and @names.all[ranks[label].category] == counts.entry_list()[label].key
        and ranks[label].earlier == earlier.size_of(ranks[label].category)
    })
    and every number, name in @names.all {
      @sizes[number]
        == earlier.size_of(number)
          + if counts.position(name) is some(label) and label < done {
            count_for(counts, name)
          } else {
            0
          }
    }
}
