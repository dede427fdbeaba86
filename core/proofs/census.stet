// Terms and lemmas for proving that the census is right.

part of census

proof fn are_named<K: Key>(
  labels: [Int],
  ranks: [Rank],
  names: [K],
  keys: [K],
  start: Int,
  end: Int,
) {
  require are_ranked(labels, ranks, names, keys, start, end)
  claim every at in start..end { names.has(keys[at]) }
}

// Whether each label is its key's position in the map, which has the number of each label.
spec fn is_tally<K: Key>(counts: Map<K, u32>, labels: [Int], keys: [K]) -> Bool {
  labels.size == keys.size
    and (every at, label in labels {
      0 <= label < counts.size and counts.entry_list()[label].key == keys[at]
    })
    and every label, entry in counts.entry_list() { entry.value == labels.count_of(label) }
}

spec fn is_stripe_tally<K: Key>(
  counts: Map<K, u32>,
  labels: [Int],
  keys: [K],
  stripe: Int,
  stripe_size: Int,
) -> Bool {
  start = stripe * stripe_size
  0 <= start <= keys.size
    and stripe_size > 0
    and is_tally(counts, labels, keys[start..min(start + stripe_size, keys.size)])
}

spec fn count_for<K: Key>(counts: Map<K, u32>, name: K) -> Int { counts.get(name) else 0 }

spec fn total_in<K: Key>(stripes: [Map<K, u32>], name: K) -> Int {
  stripes.sum(counts => count_for(counts, name))
}

proof fn labels_count_alike<K: Key>(
  counts: Map<K, u32>,
  labels: [Int],
  keys: [K],
  label: Int,
  end: Int,
) {
  require is_tally(counts, labels, keys), 0 <= label < counts.size, 0 <= end <= labels.size
  claim labels[..end].count_of(label) == count_in(keys[..end], counts.entry_list()[label].key)

  if end > 0 { labels_count_alike(counts, labels, keys, label, end - 1) }
}

proof fn tally_counts<K: Key>(counts: Map<K, u32>, labels: [Int], keys: [K], name: K) {
  require is_tally(counts, labels, keys)
  claim count_for(counts, name) == count_in(keys, name)

  if counts.position(name) is some(label) {
    labels_count_alike(counts, labels, keys, label, labels.size)
  } else {
    prove every key in keys { key != name }
  }
}

proof fn totals_are_counts<K: Key>(
  counts: [Map<K, u32>],
  labels: [Labels],
  keys: [K],
  stripe_size: Int,
  stripes: Int,
  name: K,
) {
  require 0 <= stripes <= counts.size, labels.size == counts.size, stripe_size > 0
  require every stripe in 0..counts.size {
    is_stripe_tally(counts[stripe], labels[stripe].all(), keys, stripe, stripe_size)
  }

  claim total_in(counts[..stripes], name)
    == count_in(keys[..min(stripes * stripe_size, keys.size)], name)

  if stripes > 0 {
    start = (stripes - 1) * stripe_size
    end = min(start + stripe_size, keys.size)
    totals_are_counts(counts, labels, keys, stripe_size, stripes - 1, name)
    tally_counts(counts[stripes - 1], labels[stripes - 1].all(), keys[start..end], name)
  }
}

proof fn stripe_is_ranked<K: Key>(
  counts: [Map<K, u32>],
  labels: [Labels],
  ranks: [Rank],
  names: [K],
  keys: [K],
  stripe_size: Int,
  stripe: Int,
) {
  require 0 <= stripe < counts.size, labels.size == counts.size, stripe_size > 0
  require every other in 0..counts.size {
    is_stripe_tally(counts[other], labels[other].all(), keys, other, stripe_size)
  }

  require ranks.size == counts[stripe].size, are_merged(ranks, ranks.size, counts, stripe, names)

  spec start = stripe * stripe_size
  spec end = min(start + stripe_size, keys.size)
  spec own = labels[stripe].all()
  claim are_ranked(own, ranks, names, keys, start, end)

  prove is_tally(counts[stripe], own, keys[start..end])
  prove every at, label in own {
    ranks[label].earlier + own[..at].count_of(label)
      == count_in(keys[..start + at], keys[start + at])
  } by {
    name = keys[start + at]
    totals_are_counts(counts, labels, keys, stripe_size, stripe, name)
    labels_count_alike(counts[stripe], own, keys[start..end], label, at)
    count_join(keys[..start], keys[start..start + at], key => key == name)
  }
}

// Whether `counts` has the same keys as `earlier`, and has counted these labeled records too.
spec fn has_counted<K: Key>(
  counts: Map<K, u32>,
  earlier: Map<K, u32>,
  labels: [Int],
  keys: [K],
) -> Bool {
  counts.size == earlier.size
    and labels.size == keys.size
    and (every at, label in labels {
      0 <= label < counts.size and counts.entry_list()[label].key == keys[at]
    })
    and every label, entry in counts.entry_list() {
      identical(entry.key, earlier.entry_list()[label].key)
        and entry.value == earlier.entry_list()[label].value + labels.count_of(label)
    }
}

proof fn tally_more<K: Key>(
  earlier: Map<K, u32>,
  counts: Map<K, u32>,
  labels: [Int],
  more_labels: [Int],
  keys: [K],
  more: [K],
) {
  require is_tally(earlier, labels, keys), has_counted(counts, earlier, more_labels, more)
  claim is_tally(counts, labels + more_labels, keys + more)
}

// Whether a stripe's first `done` ranks have their keys' numbers, and the earlier stripes' counts.
spec fn are_merged<K: Key>(
  ranks: [Rank],
  done: Int,
  stripes: [Map<K, u32>],
  stripe: Int,
  names: [K],
) -> Bool {
  0 <= stripe < stripes.size
    and ranks.size == stripes[stripe].size
    and done <= ranks.size
    and every label in 0..done {
      name = stripes[stripe].entry_list()[label].key
      ranks[label].number < names.size
        and names[ranks[label].number] == name
        and ranks[label].earlier == total_in(stripes[..stripe], name)
    }
}

spec fn names_in<K: Key, V>(map: Map<K, V>) -> [K] { map.entry_list().map(entry => entry.key) }

// Whether the ranks from `start` on have their keys' numbers. One that `first` lacks may be
// `unnumbered`.
spec fn are_looked_up<K: Key>(
  ranks: [Rank],
  start: Int,
  counts: Map<K, u32>,
  first: Map<K, u32>,
  names: [K],
) -> Bool {
  ranks.size == counts.size and every label in max(start, 0)..ranks.size {
    (name, number) = (counts.entry_list()[label].key, ranks[label].number)
    if number == unnumbered {
      not first.has(name)
    } else {
      number < names.size and names[number] == name
    }
  }
}

spec fn Roll.has_names(self) -> Bool {
  @sizes.size == @names.all.size
    and @names.all.size == @first.size + @later.size
    and (every at, entry in @first.entry_list() { identical(@names.all[at], entry.key) })
    and (every at, entry in @later.entry_list() {
      identical(@names.all[@first.size + at], entry.key)
    })
    and @names.all.all_distinct(name => name)
}

spec fn Roll.size_of(self, number: Int) -> Int { @sizes.get(number) else 0 }

// Whether it's `earlier` with the counts of a stripe's first `done` labels.
spec fn Roll.has_added(
  self,
  earlier: Roll<K>,
  counts: Map<K, u32>,
  ranks: [Rank],
  done: Int,
) -> Bool {
  begins(@names.all, earlier.names.all)
    and @sizes.size == @names.all.size
    and done <= ranks.size
    and ranks.size == counts.size
    and (every label in 0..done {
      ranks[label].number < @names.all.size
        and @names.all[ranks[label].number] == counts.entry_list()[label].key
        and ranks[label].earlier == earlier.size_of(ranks[label].number)
    })
    and every number, name in @names.all {
      @sizes[number]
        == earlier.size_of(number)
          + if counts.position(name) is some(label) and label < done {
            count_for(counts, name)
          } else {
            0
          }
    }
}
