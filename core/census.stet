// Finds a split's categories, counts them, and labels each record so that it's only looked up once.
// Categories are numbered as they first appear, so nothing depends on their names, types or hashes.

import parallel
import ./counting { begins }

// A stripe numbers and counts its categories with a u32.
pub type StripeSize = Int where 1 <= it < 1 << 32

// Records are labeled this many at a time.
const piece_size = 1024

// Each record's category, by its number within the stripe. The first records' labels are narrow,
// and if the stripe comes to have too many categories for those, the rest are wide.
pub data Labels { narrow: List<u16> = [], wide: List<u32> = [] }

// Where a stripe's records of one category come among all of that category's.
pub data Rank { category: Size, earlier: Size }

// In a record, a proof's names keep the limits that code's have.
pub data Names<K: Key + Copy> { all: List<K> }

// `ranks` has one for each label of each stripe, and `sizes` one for each category.
// Proofs also have each category's name.
pub data Census<K: Key + Copy> {
  labels: List<Labels>,
  ranks: List<List<Rank>>,
  sizes: List<Size>,
  names: ProofOnly<Names<K>>,
}

pub spec fn Labels.all(self) -> [Int] {
  @narrow.map(label => Int(label)) + @wide.map(label => Int(label))
}

pub spec fn count_in<K: Key>(categories: [K], name: K) -> Int {
  categories.count(category => category == name)
}

// Whether each category is named once, with its true size.
pub spec fn Census.has_sizes(self, categories: [K]) -> Bool {
  @sizes.size == @names.all.size
    and @names.all.all_distinct(name => name)
    and (every category in categories { @names.all.has(category) })
    and every number, name in @names.all { @sizes[number] == count_in(categories, name) }
}

// Whether each record from `start` to `end` has a label that leads to its category, and to how many
// of that category's records come before it.
pub spec fn are_ranked<K: Key>(
  labels: [Int],
  ranks: [Rank],
  names: [K],
  categories: [K],
  start: Int,
  end: Int,
) -> Bool {
  0 <= start
    and end <= categories.size
    and labels.size == end - start
    and every at, label in labels {
      0 <= label < ranks.size
        and ranks[label].category < names.size
        and names[ranks[label].category] == categories[start + at]
        and ranks[label].earlier + labels[..at].count_of(label)
          == count_in(categories[..start + at], categories[start + at])
    }
}

pub spec fn Census.has_ranks(self, categories: [K], stripe_size: Int) -> Bool {
  @ranks.size == @labels.size and every stripe, labels in @labels {
    start = stripe * stripe_size
    are_ranked(
      labels.all(),
      @ranks[stripe],
      @names.all,
      categories,
      start,
      min(start + stripe_size, categories.size),
    )
  }
}

// Each stripe has to learn the categories for itself, so there are fewer if those seem to be many.
pub fn stripe_size_for<K: Key + Copy>(categories: [K]) -> StripeSize {
  least = 1 << 16
  if categories.size <= 16 * least { return least }

  stripes = if Set.of(categories[..8192]).size > 2048 { 16 } else { 64 }
  categories.size.ceil_div(stripes).clamp(least, (1 << 32) - 1)
}

pub fn Census.of(categories: [K], stripe_size: StripeSize) -> Census<K> {
  claim result.has_sizes(categories) and result.has_ranks(categories, stripe_size)

  stripe_count = categories.size.ceil_div(stripe_size)
  var labels = List.filled(stripe_count, Labels {})
  var counts = List.filled(stripe_count, Map<K, u32>())
  parallel.each_index(stripe_count, stripe => {
    counts[stripe] = tally(categories.chunk_up_to(stripe, stripe_size), edit labels[stripe])
  })

  merged = merge(counts)
  spec (ranks, names) = (merged.ranks, merged.names.all)
  prove every name in names { total_in(counts, name) == count_in(categories, name) } by {
    totals_are_counts(counts, labels, categories, stripe_size, stripe_count, name)
  }

  prove every stripe in 0..stripe_count {
    start = stripe * stripe_size
    are_ranked(
      labels[stripe].all(),
      ranks[stripe],
      names,
      categories,
      start,
      min(start + stripe_size, categories.size),
    )
  } by {
    stripe_is_ranked(counts, labels, ranks[stripe], names, categories, stripe_size, stripe)
  }

  prove every stripe in 0..=stripe_count {
    every at in 0..min(stripe * stripe_size, categories.size) { names.has(categories[at]) }
  } by {
    if stripe > 0 {
      are_named(
        labels[stripe - 1].all(),
        ranks[stripe - 1],
        names,
        categories,
        (stripe - 1) * stripe_size,
        min(stripe * stripe_size, categories.size),
      )
    }
  }

  Census { ..merged, labels }
}

proof fn are_named<K: Key>(
  labels: [Int],
  ranks: [Rank],
  names: [K],
  categories: [K],
  start: Int,
  end: Int,
) {
  require are_ranked(labels, ranks, names, categories, start, end)
  claim every at in start..end { names.has(categories[at]) }
}

// Whether each label is its category's position in the map, which has the number of each label.
spec fn is_tally<K: Key>(counts: Map<K, u32>, labels: [Int], categories: [K]) -> Bool {
  labels.size == categories.size
    and (every at, label in labels {
      0 <= label < counts.size and counts.entry_list()[label].key == categories[at]
    })
    and every label, entry in counts.entry_list() { entry.value == labels.count_of(label) }
}

spec fn is_stripe_tally<K: Key>(
  counts: Map<K, u32>,
  labels: [Int],
  categories: [K],
  stripe: Int,
  stripe_size: Int,
) -> Bool {
  start = stripe * stripe_size
  0 <= start <= categories.size
    and stripe_size > 0
    and is_tally(counts, labels, categories[start..min(start + stripe_size, categories.size)])
}

spec fn count_for<K: Key>(counts: Map<K, u32>, name: K) -> Int { counts.get(name) else 0 }

spec fn total_in<K: Key>(stripes: [Map<K, u32>], name: K) -> Int {
  stripes.sum(counts => count_for(counts, name))
}

proof fn labels_count_alike<K: Key>(
  counts: Map<K, u32>,
  labels: [Int],
  categories: [K],
  label: Int,
  end: Int,
) {
  require is_tally(counts, labels, categories), 0 <= label < counts.size, 0 <= end <= labels.size
  claim labels[..end].count_of(label) == count_in(categories[..end], counts.entry_list()[label].key)

  if end > 0 {
    labels_count_alike(counts, labels, categories, label, end - 1)
  }
}

proof fn tally_counts<K: Key>(counts: Map<K, u32>, labels: [Int], categories: [K], name: K) {
  require is_tally(counts, labels, categories)
  claim count_for(counts, name) == count_in(categories, name)

  if counts.position(name) is some(label) {
    labels_count_alike(counts, labels, categories, label, labels.size)
  } else {
    prove every category in categories { category != name }
  }
}

proof fn totals_are_counts<K: Key>(
  counts: [Map<K, u32>],
  labels: [Labels],
  categories: [K],
  stripe_size: Int,
  stripes: Int,
  name: K,
) {
  require 0 <= stripes <= counts.size, labels.size == counts.size, stripe_size > 0
  require every stripe in 0..counts.size {
    is_stripe_tally(counts[stripe], labels[stripe].all(), categories, stripe, stripe_size)
  }

  claim total_in(counts[..stripes], name)
    == count_in(categories[..min(stripes * stripe_size, categories.size)], name)

  if stripes > 0 {
    start = (stripes - 1) * stripe_size
    end = min(start + stripe_size, categories.size)
    totals_are_counts(counts, labels, categories, stripe_size, stripes - 1, name)
    tally_counts(counts[stripes - 1], labels[stripes - 1].all(), categories[start..end], name)
  }
}

proof fn stripe_is_ranked<K: Key>(
  counts: [Map<K, u32>],
  labels: [Labels],
  ranks: [Rank],
  names: [K],
  categories: [K],
  stripe_size: Int,
  stripe: Int,
) {
  require 0 <= stripe < counts.size, labels.size == counts.size, stripe_size > 0
  require every other in 0..counts.size {
    is_stripe_tally(counts[other], labels[other].all(), categories, other, stripe_size)
  }

  require ranks.size == counts[stripe].size, are_merged(ranks, ranks.size, counts, stripe, names)

  spec start = stripe * stripe_size
  spec end = min(start + stripe_size, categories.size)
  spec own = labels[stripe].all()
  claim are_ranked(own, ranks, names, categories, start, end)

  prove is_tally(counts[stripe], own, categories[start..end])
  prove every at, label in own {
    ranks[label].earlier + own[..at].count_of(label)
      == count_in(categories[..start + at], categories[start + at])
  } by {
    name = categories[start + at]
    totals_are_counts(counts, labels, categories, stripe_size, stripe, name)
    labels_count_alike(counts[stripe], own, categories[start..end], label, at)
    count_join(categories[..start], categories[start..start + at], category => category == name)
  }
}

// Returns each category's count. A record's label is its category's position in that map, so one
// cache line gives both.
fn tally<K: Key + Copy>(categories: [K], edit labels: Labels) -> Map<K, u32> {
  spec is_ready = old labels.narrow.is_empty() and old labels.wide.is_empty()
  claim if is_ready { is_tally(result, labels.all(), categories) }

  var counts = Map<K, u32>(), buffer = [u32(0); piece_size]
  for start in 0..categories.size by piece_size {
    invariant if is_ready {
      is_tally(counts, labels.all(), categories[..min(start, categories.size)])
    }

    invariant if is_ready { labels.wide.is_empty() or counts.size > 1 << 16 }

    piece = categories[start..].first_items(piece_size)
    edit found = buffer[..piece.size]
    spec earlier = labels.all()
    var at = 0
    while at < piece.size {
      invariant if is_ready {
        is_tally(counts, earlier + found[..at], categories[..start + at])
      }

      spec (was_counted, was_found) = (counts, earlier + found[..at])
      known = label_known(edit counts, piece[at..], edit found[at..])
      proof if is_ready {
        tally_more(
          was_counted,
          counts,
          was_found,
          found[at..at + known],
          categories[..start + at],
          piece[at..at + known],
        )
      }

      at += known

      if at < piece.size { counts[piece[at]] = 0 }
    }

    if counts.size <= 1 << 16 {
      if labels.narrow.is_empty() { labels.narrow.reserve_exact(categories.size) }
      for done, label in found {
        invariant if is_ready { labels.all() == earlier + found[..done] }

        labels.narrow.push(u16(label))
      }
    } else {
      if labels.wide.is_empty() { labels.wide.reserve_exact(categories.size - start) }
      labels.wide.extend(found)
    }
  }

  counts
}

// Whether `counts` has the same categories as `earlier`, and has counted these labeled records too.
spec fn has_counted<K: Key>(
  counts: Map<K, u32>,
  earlier: Map<K, u32>,
  labels: [Int],
  categories: [K],
) -> Bool {
  counts.size == earlier.size
    and labels.size == categories.size
    and (every at, label in labels {
      0 <= label < counts.size and counts.entry_list()[label].key == categories[at]
    })
    and every label, entry in counts.entry_list() {
      identical(entry.key, earlier.entry_list()[label].key)
        and entry.value == earlier.entry_list()[label].value + labels.count_of(label)
    }
}

proof fn tally_more<K: Key>(
  earlier: Map<K, u32>,
  counts: Map<K, u32>,
  labels: [Int],
  more_labels: [Int],
  categories: [K],
  more: [K],
) {
  require is_tally(earlier, labels, categories), has_counted(counts, earlier, more_labels, more)
  claim is_tally(counts, labels + more_labels, categories + more)
}

// Labels and counts records up to the first of a new category, and returns how many it did. The
// loop is much shorter for never growing the map.
fn label_known<K: Key + Copy>(
  edit counts: Map<K, u32>,
  categories: [K],
  edit labels: [u32],
) -> Size {
  require labels.size == categories.size
  claim result <= categories.size
    and has_counted(counts, old counts, labels[..result], categories[..result])
  claim result == categories.size or not counts.has(categories[result])

  for at, category in categories {
    label = counts.position(category) else return at
    counts.value_at(label) += 1
    labels[at] = u32(label)
  }

  categories.size
}

// Whether a stripe's first `done` ranks have their categories, and the earlier stripes' counts.
spec fn are_merged<K: Key>(
  ranks: [Rank],
  done: Int,
  stripes: [Map<K, u32>],
  stripe: Int,
  names: [K],
) -> Bool {
  0 <= stripe < stripes.size
    and ranks.size == stripes[stripe].size
    and done <= ranks.size
    and every label in 0..done {
      name = stripes[stripe].entry_list()[label].key
      ranks[label].category < names.size
        and names[ranks[label].category] == name
        and ranks[label].earlier == total_in(stripes[..stripe], name)
    }
}

spec fn names_in<K: Key, V>(map: Map<K, V>) -> [K] { map.entry_list().map(entry => entry.key) }

// Whether the ranks from `start` on have their categories' positions in `first`, or else its size.
spec fn are_looked_up<K: Key>(
  ranks: [Rank],
  start: Int,
  counts: Map<K, u32>,
  first: Map<K, u32>,
) -> Bool {
  ranks.size == counts.size and every label in max(start, 0)..ranks.size {
    ranks[label].category == (first.position(counts.entry_list()[label].key) else first.size)
  }
}

// Returns a census that lacks only its labels.
fn merge<K: Key + Copy>(stripes: [Map<K, u32>]) -> Census<K> {
  claim result.sizes.size == result.names.all.size and result.names.all.all_distinct(name => name)
  claim every number, name in result.names.all { result.sizes[number] == total_in(stripes, name) }
  claim result.ranks.size == stripes.size and every stripe, own in result.ranks {
    are_merged(own, own.size, stripes, stripe, result.names.all)
  }

  first = stripes.first()
    else return Census { labels: [], ranks: [], sizes: [], names: proof_only(Names { all: [] }) }

  // The first stripe has usually seen most categories, and all threads can look those up at once.
  var ranks = parallel.map(stripes, counts => looked_up(counts, first))
  var roll: Roll<K> = Roll {
    sizes: List.filled(first.size, 0),
    later: Map(),
    names: proof_only(Names { all: names_in(first) }),
  }

  for stripe, counts in stripes {
    invariant ranks.size == stripes.size and roll.has_names(first)
    invariant every number, name in roll.names.all {
      roll.sizes[number] == total_in(stripes[..stripe], name)
    }

    invariant every earlier in 0..stripe {
      are_merged(ranks[earlier], ranks[earlier].size, stripes, earlier, roll.names.all)
    }

    invariant every later in stripe..stripes.size {
      are_looked_up(ranks[later], 0, stripes[later], first)
    }

    invariant every earlier in stripes[..stripe] {
      every entry in earlier.entry_list() { roll.names.all.has(entry.key) }
    }

    spec known = roll.names.all
    roll.add(counts, first, edit ranks[stripe])
    prove every number in known.size..roll.names.all.size {
      total_in(stripes[..stripe], roll.names.all[number]) == 0
    } by {
      prove every earlier in stripes[..stripe] { not earlier.has(roll.names.all[number]) }
    }

    prove every entry in counts.entry_list() { roll.names.all.has(entry.key) }
  }

  Census { labels: [], ranks, sizes: take roll.sizes, names: roll.names }
}

fn looked_up<K: Key + Copy>(counts: Map<K, u32>, first: Map<K, u32>) -> List<Rank> {
  claim are_looked_up(result, 0, counts, first)

  List.filled_by(counts.size, label => Rank {
    category: first.position(counts.key_at(label)) else first.size,
    earlier: 0,
  })
}

// The categories so far. `later` has those that the first stripe didn't.
type Roll<K: Key + Copy> { sizes: List<Size>, later: Map<K, ()>, names: ProofOnly<Names<K>> }

spec fn Roll.has_names(self, first: Map<K, u32>) -> Bool {
  @sizes.size == @names.all.size
    and @names.all.size == first.size + @later.size
    and (every at, entry in first.entry_list() { identical(@names.all[at], entry.key) })
    and (every at, entry in @later.entry_list() {
      identical(@names.all[first.size + at], entry.key)
    })
    and @names.all.all_distinct(name => name)
}

spec fn Roll.size_of(self, category: Int) -> Int { @sizes.get(category) else 0 }

// Adds a stripe's counts, and completes its ranks.
fn Roll.add(edit self, counts: Map<K, u32>, first: Map<K, u32>, edit ranks: [Rank]) {
  from counts

  spec is_ready = (old self).has_names(first) and are_looked_up(old ranks, 0, counts, first)
  claim if is_ready {
    @has_names(first) and @has_added(old self, counts, ranks, ranks.size)
  }

  for label, edit rank in ranks {
    invariant if is_ready {
      @has_names(first) and are_looked_up(ranks, label, counts, first)
    }

    invariant if is_ready { @has_added(old self, counts, ranks, label) }

    if rank.category == first.size {
      rank.category += @later.position_or_insert(counts.key_at(label), ())
    }

    if rank.category == @sizes.size {
      @sizes.push(0)
      @names = proof_only(Names { all: names_in(first) + names_in(@later) })
    }

    prove if is_ready {
      rank.category < @names.all.size and @names.all[rank.category] == counts.key_at(label)
    }

    prove if is_ready { @has_names(first) }
    rank.earlier = @sizes[rank.category]
    @sizes[rank.category] += counts.value_at(label)
  }
}

// Whether it's `earlier` with the counts of a stripe's first `done` labels.
spec fn Roll.has_added(
  self,
  earlier: Roll<K>,
  counts: Map<K, u32>,
  ranks: [Rank],
  done: Int,
) -> Bool {
  begins(@names.all, earlier.names.all)
    and @sizes.size == @names.all.size
    and done <= ranks.size
    and ranks.size == counts.size
    and (every label in 0..done {
      ranks[label].category < @names.all.size
        and @names.all[ranks[label].category] == counts.entry_list()[label].key
        and ranks[label].earlier == earlier.size_of(ranks[label].category)
    })
    and every number, name in @names.all {
      @sizes[number]
        == earlier.size_of(number)
          + if counts.position(name) is some(label) and label < done {
            count_for(counts, name)
          } else {
            0
          }
    }
}
