// Finds a split's categories, counts them, and labels each record so that it's only looked up once.
// Categories are numbered as they first appear, so nothing depends on their names, types or hashes.

import parallel
import ./counting { begins }
import ./narrow { can_number }
import ./streams { Stream }

part proofs/census, proofs/appearance

// A stripe numbers and counts its categories with a u32.
pub type StripeSize = Int where 1 <= it < 1 << 32

// Records are labeled this many at a time.
const piece_size = 1024

// Each record's category, by its number within the stripe. The first records' labels are narrow,
// and if the stripe comes to have too many categories for those, the rest are wide.
pub data Labels { narrow: List<u16> = [], wide: List<u32> = [] }

pub inline fn Labels.size(self) -> Int { @narrow.size + @wide.size }

pub inline fn Labels.at(self, at: Int) -> Int {
  if at < @narrow.size { Int(@narrow[at]) } else { Int(@wide[at - @narrow.size]) }
}

// Where a stripe's records of one category come among all of that category's.
pub data Rank { category: Size, earlier: Size }

// In a record, a proof's names keep the limits that code's have.
pub data Names<K: Key + Copy> { all: List<K> }

// `ranks` has one for each label of each stripe, and `sizes` one for each category.
// Proofs also have each category's name.
pub data Census<K: Key + Copy> {
  labels: List<Labels>,
  ranks: List<List<Rank>>,
  sizes: List<Size>,
  names: ProofOnly<Names<K>>,
}

pub spec fn Labels.all(self) -> [Int] {
  @narrow.map(label => Int(label)) + @wide.map(label => Int(label))
}

pub spec fn count_in<K: Key>(categories: [K], name: K) -> Int {
  categories.count(category => category == name)
}

// Where a name first appears, or the list's size if it never does.
pub spec fn first_at<K: Key>(categories: [K], name: K) -> Int {
  categories.find_where(category => category == name) else categories.size
}

// Whether the names all appear, and are in the order that they first do.
pub spec fn are_in_order<K: Key>(names: [K], categories: [K]) -> Bool {
  every later, name in names {
    first_at(categories, name) < categories.size and every earlier in 0..later {
      first_at(categories, names[earlier]) < first_at(categories, name)
    }
  }
}

// Whether each category is named once, with its true size.
pub spec fn Census.has_sizes(self, categories: [K]) -> Bool {
  @sizes.size == @names.all.size
    and @names.all.all_distinct(name => name)
    and (every category in categories { @names.all.has(category) })
    and every number, name in @names.all { @sizes[number] == count_in(categories, name) }
}

// Whether each record from `start` to `end` has a label that leads to its category, and to how many
// of that category's records come before it.
pub spec fn are_ranked<K: Key>(
  labels: [Int],
  ranks: [Rank],
  names: [K],
  categories: [K],
  start: Int,
  end: Int,
) -> Bool {
  0 <= start
    and end <= categories.size
    and labels.size == end - start
    and every at, label in labels {
      0 <= label < ranks.size
        and ranks[label].category < names.size
        and names[ranks[label].category] == categories[start + at]
        and ranks[label].earlier + labels[..at].count_of(label)
          == count_in(categories[..start + at], categories[start + at])
    }
}

pub spec fn Census.has_ranks(self, categories: [K], stripe_size: Int) -> Bool {
  @ranks.size == @labels.size and every stripe, labels in @labels {
    start = stripe * stripe_size
    are_ranked(
      labels.all(),
      @ranks[stripe],
      @names.all,
      categories,
      start,
      min(start + stripe_size, categories.size),
    )
  }
}

// It costs little for every stripe to learn this many categories.
const few_categories = 2048

// Each stripe has to learn its categories for itself, so a list with many of those gets few
// stripes. Any other list gets more, which share the work more evenly among threads.
const few_stripes = 16
const many_stripes = 64

const least_stripe_size = 1 << 16

// This many records at a list's start are enough to show that it has more than a few categories.
const start_size = 4 * few_categories

// No outcome depends on the stripes, so a wrong guess here only costs time or memory.
pub fn stripe_size_for<K: Key + Copy>(categories: [K]) -> StripeSize {
  if categories.size <= few_stripes * least_stripe_size { return least_stripe_size }

  // Each test finds lists that the other misses. The start says nothing of what follows a stretch
  // that's in order. Probes miss categories that never come back, such as groups of one record,
  // and those take a little less memory in few stripes.
  has_many = begins_with_many(categories) or are_many_scattered(categories)
  stripes = if has_many { few_stripes } else { many_stripes }
  categories.size.ceil_div(stripes).clamp(least_stripe_size, u32.max_value())
}

fn begins_with_many<K: Key + Copy>(categories: [K]) -> Bool {
  Set.of(categories[..start_size]).size > few_categories
}

// Whether probes along the whole list meet many categories, and come back to one that they've left,
// which they never do if it's all in order. Two probes share a category as two people do a
// birthday, so a few times the square root of the size is enough to find a large scattered stretch.
fn are_many_scattered<K: Key + Copy>(categories: [K]) -> Bool {
  spacing = categories.size.isqrt() / 4

  // A random probe can't fall in step with a pattern. No outcome depends on these numbers.
  var offsets = Stream.new(0, :splitting)
  var runs = List.filled_by(categories.size / spacing, number => {
    categories[number * spacing + offsets.below(spacing)]
  })

  runs.dedup()
  few_categories < Set.of(runs).size < runs.size
}

pub fn Census.of(categories: [K], stripe_size: StripeSize) -> Census<K> {
  claim result.has_sizes(categories) and result.has_ranks(categories, stripe_size)
  claim are_in_order(result.names.all, categories)

  stripe_count = categories.size.ceil_div(stripe_size)
  var labels = List.filled(stripe_count, Labels {})
  var counts = List.filled(stripe_count, Map<K, u32>())
  parallel.each_index(stripe_count, stripe => {
    counts[stripe] = tally(categories.chunk_up_to(stripe, stripe_size), edit labels[stripe])
  })

  merged = merge(counts)
  spec (ranks, names) = (merged.ranks, merged.names.all)
  prove every name in names { total_in(counts, name) == count_in(categories, name) } by {
    totals_are_counts(counts, labels, categories, stripe_size, stripe_count, name)
  }

  prove every stripe in 0..stripe_count {
    start = stripe * stripe_size
    are_ranked(
      labels[stripe].all(),
      ranks[stripe],
      names,
      categories,
      start,
      min(start + stripe_size, categories.size),
    )
  } by {
    stripe_is_ranked(counts, labels, ranks[stripe], names, categories, stripe_size, stripe)
  }

  prove every stripe in 0..=stripe_count {
    every at in 0..min(stripe * stripe_size, categories.size) { names.has(categories[at]) }
  } by {
    if stripe > 0 {
      are_named(
        labels[stripe - 1].all(),
        ranks[stripe - 1],
        names,
        categories,
        (stripe - 1) * stripe_size,
        min(stripe * stripe_size, categories.size),
      )
    }
  }

  proof met_in_order(counts, labels, names, categories, stripe_size)
  Census { labels, ranks: take merged.ranks, sizes: take merged.sizes, names: merged.names }
}

// Returns each category's count. A record's label is its category's position in that map, so one
// cache line gives both.
fn tally<K: Key + Copy>(categories: [K], edit labels: Labels) -> Map<K, u32> {
  spec is_ready = old labels.narrow.is_empty() and old labels.wide.is_empty()
  claim if is_ready { is_tally(result, labels.all(), categories) }
  claim if is_ready { has_met(result, categories, categories.size) }

  var counts = Map<K, u32>(), buffer = [u32(0); piece_size]
  for start in 0..categories.size by piece_size {
    invariant if is_ready {
      is_tally(counts, labels.all(), categories[..min(start, categories.size)])
    }

    invariant if is_ready { labels.wide.is_empty() or not can_number<u16>(counts.size) }

    piece = categories[start..].first_items(piece_size)
    edit found = buffer[..piece.size]
    spec earlier = labels.all()
    var at = 0
    while at < piece.size {
      invariant if is_ready {
        is_tally(counts, earlier + found[..at], categories[..start + at])
      }

      invariant if is_ready { has_met(counts, categories, start + at) }

      spec (was_counted, was_found) = (counts, earlier + found[..at])
      known = label_known(edit counts, piece[at..], edit found[at..])
      proof if is_ready {
        tally_more(
          was_counted,
          counts,
          was_found,
          found[at..at + known],
          categories[..start + at],
          piece[at..at + known],
        )
      }

      at += known

      spec without_next = counts
      if at < piece.size { counts[piece[at]] = 0 }
      proof if is_ready and at < piece.size {
        meet_next(without_next, counts, earlier + found[..at], categories, start + at)
      }
    }

    if can_number<u16>(counts.size) {
      if labels.narrow.is_empty() { labels.narrow.reserve_exact(categories.size) }
      for done, label in found {
        invariant if is_ready { labels.all() == earlier + found[..done] }

        labels.narrow.push(u16(label))
      }
    } else {
      if labels.wide.is_empty() { labels.wide.reserve_exact(categories.size - start) }
      labels.wide.extend(found)
    }
  }

  counts
}

// Labels and counts records up to the first of a new category, and returns how many it did. The
// loop is much shorter for never growing the map.
fn label_known<K: Key + Copy>(
  edit counts: Map<K, u32>,
  categories: [K],
  edit labels: [u32],
) -> Size {
  require labels.size == categories.size
  claim result <= categories.size
    and has_counted(counts, old counts, labels[..result], categories[..result])
  claim result == categories.size or not counts.has(categories[result])

  for at, category in categories {
    label = counts.position(category) else return at
    counts.value_at(label) += 1
    labels[at] = u32(label)
  }

  categories.size
}

// What a census learns from all of its stripes' counts together.
data Merged<K: Key + Copy> {
  ranks: List<List<Rank>>,
  sizes: List<Size>,
  names: ProofOnly<Names<K>>,
}

fn merge<K: Key + Copy>(stripes: [Map<K, u32>]) -> Merged<K> {
  claim result.sizes.size == result.names.all.size and result.names.all.all_distinct(name => name)
  claim every number, name in result.names.all { result.sizes[number] == total_in(stripes, name) }
  claim result.ranks.size == stripes.size and every stripe, own in result.ranks {
    are_merged(own, own.size, stripes, stripe, result.names.all)
  }

  claim are_met_in_order(result.names.all, stripes, stripes.size)

  first = stripes.first()
    else return Merged { ranks: [], sizes: [], names: proof_only(Names { all: [] }) }

  var roll = Roll.new(first), ranks = List<List<Rank>>(), is_repeating = false
  proof first_are_met(roll.names.all, stripes)
  for stripe, counts in stripes {
    invariant ranks.size == stripe and roll.has_names()
    invariant every number, name in roll.names.all {
      roll.sizes[number] == total_in(stripes[..stripe], name)
    }

    invariant every earlier in 0..stripe {
      are_merged(ranks[earlier], ranks[earlier].size, stripes, earlier, roll.names.all)
    }

    invariant every earlier in stripes[..stripe] {
      every entry in earlier.entry_list() { roll.names.all.has(entry.key) }
    }

    invariant are_met_in_order(roll.names.all, stripes, max(stripe, 1))

    spec known = roll.names.all
    known_count = roll.sizes.size
    ranks.push(roll.look_up(counts, tries_later: is_repeating))
    roll.add(counts, edit ranks[stripe])

    // Where a list is in order, nearly every category is new, and `later` isn't worth trying.
    is_repeating = roll.sizes.size - known_count < counts.size / 2
    proof more_are_met(known, roll.names.all, stripes, stripe)
    prove every number in known.size..roll.names.all.size {
      total_in(stripes[..stripe], roll.names.all[number]) == 0
    } by {
      prove every earlier in stripes[..stripe] { not earlier.has(roll.names.all[number]) }
    }

    prove every entry in counts.entry_list() { roll.names.all.has(entry.key) }
  }

  Merged { ranks, sizes: take roll.sizes, names: roll.names }
}

// Numbers the categories that the stripes so far have had, and adds up their sizes. The first
// stripe's own map gives the first numbers, which saves copying it, and `later` gives the rest.
type Roll<K: Key + Copy> {
  first: read Map<K, u32>,
  later: Map<K, ()>,
  sizes: List<Size>,
  names: ProofOnly<Names<K>>,
}

fn Roll.new(first: Map<K, u32>) -> Roll<K> {
  Roll {
    first,
    later: Map(),
    sizes: List.filled(first.size, 0),
    names: proof_only(Names { all: names_in(first) }),
  }
}

// Marks a rank that `look_up` has left for `add`. No list has enough categories to reach it.
const unnumbered: Size = 1 << 56

// Starts a stripe's ranks. Earlier stripes have usually seen most of its categories, and all
// threads can look those up at once. The others are left `unnumbered`.
fn Roll.look_up(self, counts: Map<K, u32>, tries_later: Bool) -> List<Rank> {
  claim if @has_names() { are_looked_up(result, 0, counts, @first, @names.all) }

  parallel.filled_by(counts.size, label => {
    name = counts.key_at(label)
    category = @first.position(name) else {
      if tries_later and @later.position(name) is some(at) { @first.size + at } else { unnumbered }
    }

    Rank { category, earlier: 0 }
  })
}

// Adds a stripe's counts, and completes its ranks.
fn Roll.add(edit self, counts: Map<K, u32>, edit ranks: [Rank]) {
  from counts

  spec is_ready =
    (old self).has_names() and are_looked_up(old ranks, 0, counts, old @first, old @names.all)
  claim if is_ready {
    @has_names() and @has_added(old self, counts, ranks, ranks.size)
  }

  claim if is_ready {
    are_new_in_order(@names.all, old @names.all.size, counts, ranks.size)
  }

  for label, edit rank in ranks {
    invariant if is_ready {
      @has_names() and are_looked_up(ranks, label, counts, @first, @names.all)
    }

    invariant if is_ready { @has_added(old self, counts, ranks, label) }
    invariant if is_ready {
      are_new_in_order(@names.all, old @names.all.size, counts, label)
    }

    if rank.category == unnumbered {
      rank.category = @first.size + @later.position_or_insert(counts.key_at(label), ())
    }

    if rank.category == @sizes.size {
      @sizes.push(0)
      @names = proof_only(Names { all: names_in(@first) + names_in(@later) })
    }

    prove if is_ready {
      rank.category < @names.all.size and @names.all[rank.category] == counts.key_at(label)
    }

    prove if is_ready { @has_names() }
    rank.earlier = @sizes[rank.category]
    @sizes[rank.category] += counts.value_at(label)
  }
}
