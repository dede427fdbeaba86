// Counts the records that have each key, and labels each record so that its key is only looked up
// once. A split takes a census of its categories, and a grouped split takes one of its groups too.
//
// Keys are numbered as they first appear, so nothing depends on their values, types or hashes.

import parallel
import ./narrow { can_number }
import ./proofs/list_lemmas { begins }
import ./streams { Stream }

part proofs/census, proofs/appearance

// A stripe numbers and counts its keys with a u32.
pub type StripeSize = Int where 1 <= it < 1 << 32

// Records are labeled this many at a time.
const piece_size = 1024

// Each record's key, by its place among the stripe's own. The first records' labels are narrow, and
// if the stripe comes to have too many keys for those, the rest are wide.
pub data Labels { narrow: List<u16> = [], wide: List<u32> = [] }

pub inline fn Labels.size(self) -> Int { @narrow.size + @wide.size }

pub inline fn Labels.at(self, at: Int) -> Int {
  if at < @narrow.size { Int(@narrow[at]) } else { Int(@wide[at - @narrow.size]) }
}

// A key's number in the whole list, and how many of its records come before this stripe.
pub data Rank { number: Size, earlier: Size }

// Each different key once, by its number. In a record, a proof's list keeps the limits that code's
// lists have.
pub data Names<K: Key + Copy> { all: List<K> }

// `ranks` has one for each label of each stripe, and `sizes` one for each key. Only proofs need the
// keys themselves.
pub data Census<K: Key + Copy> {
  labels: List<Labels>,
  ranks: List<List<Rank>>,
  sizes: List<Size>,
  names: ProofOnly<Names<K>>,
}

pub spec fn Labels.all(self) -> [Int] {
  @narrow.map(label => Int(label)) + @wide.map(label => Int(label))
}

pub spec fn count_in<K: Key>(keys: [K], name: K) -> Int { keys.count(key => key == name) }

// Where a name first appears, or the list's size if it never does.
pub spec fn first_at<K: Key>(keys: [K], name: K) -> Int {
  keys.find_where(key => key == name) else keys.size
}

// Whether the names all appear, and are in the order that they first do.
pub spec fn are_as_they_appear<K: Key>(names: [K], keys: [K]) -> Bool {
  every later, name in names {
    first_at(keys, name) < keys.size
      and every earlier in 0..later { first_at(keys, names[earlier]) < first_at(keys, name) }
  }
}

// Whether each key is named once, with its true size.
pub spec fn Census.has_sizes(self, keys: [K]) -> Bool {
  @sizes.size == @names.all.size
    and @names.all.all_distinct(name => name)
    and (every key in keys { @names.all.has(key) })
    and every number, name in @names.all { @sizes[number] == count_in(keys, name) }
}

// Whether each record from `start` to `end` has a label that leads to its key, and to how many of
// that key's records come before it.
pub spec fn are_ranked<K: Key>(
  labels: [Int],
  ranks: [Rank],
  names: [K],
  keys: [K],
  start: Int,
  end: Int,
) -> Bool {
  0 <= start and end <= keys.size and labels.size == end - start and every at, label in labels {
    0 <= label < ranks.size
      and ranks[label].number < names.size
      and names[ranks[label].number] == keys[start + at]
      and ranks[label].earlier + labels[..at].count_of(label)
        == count_in(keys[..start + at], keys[start + at])
  }
}

pub spec fn Census.has_ranks(self, keys: [K], stripe_size: Int) -> Bool {
  @ranks.size == @labels.size and every stripe, labels in @labels {
    start = stripe * stripe_size
    are_ranked(
      labels.all(),
      @ranks[stripe],
      @names.all,
      keys,
      start,
      min(start + stripe_size, keys.size),
    )
  }
}

// It costs little for every stripe to learn this many keys.
const few_keys = 2048

// Each stripe has to learn its keys for itself, so a list with many of those gets few stripes. Any
// other list gets more, which share the work more evenly among threads.
const few_stripes = 16
const many_stripes = 64

const least_stripe_size = 1 << 16

// This many records at a list's start are enough to show that it has more than a few keys.
const start_size = 4 * few_keys

// No outcome depends on the stripes, so a wrong guess here only costs time or memory.
pub fn stripe_size_for<K: Key + Copy>(keys: [K]) -> StripeSize {
  if keys.size <= few_stripes * least_stripe_size { return least_stripe_size }

  // Each test finds lists that the other misses. The start says nothing of what follows a stretch
  // that's in order. Probes miss keys that never come back, such as groups of one record, and those
  // take a little less memory in few stripes.
  begins_with_many = Set.of(keys[..start_size]).size > few_keys
  stripes = if begins_with_many or are_many_scattered(keys) { few_stripes } else { many_stripes }
  keys.size.ceil_div(stripes).clamp(least_stripe_size, u32.max_value())
}

// Whether probes along the whole list meet many keys, and come back to one that they've left, which
// they never do if it's all in order. Two probes share a key as two people do a birthday, so a few
// times the square root of the size is enough to find a large scattered stretch.
fn are_many_scattered<K: Key + Copy>(keys: [K]) -> Bool {
  spacing = keys.size.isqrt() / 4

  // A random probe can't fall in step with a pattern. No outcome depends on these numbers.
  var offsets = Stream.new(0, :splitting)
  var runs = List.filled_by(keys.size / spacing, number => {
    keys[number * spacing + offsets.below(spacing)]
  })

  runs.dedup()
  few_keys < Set.of(runs).size < runs.size
}

pub fn Census.of(keys: [K], stripe_size: StripeSize) -> Census<K> {
  claim result.has_sizes(keys) and result.has_ranks(keys, stripe_size)
  claim are_as_they_appear(result.names.all, keys)

  stripe_count = keys.size.ceil_div(stripe_size)
  var labels = List.filled(stripe_count, Labels {})
  var counts = List.filled(stripe_count, Map<K, u32>())
  parallel.each_index(stripe_count, stripe => {
    counts[stripe] = tally(keys.chunk_up_to(stripe, stripe_size), edit labels[stripe])
  })

  merged = merge(counts)
  spec (ranks, names) = (merged.ranks, merged.names.all)
  prove every name in names { total_in(counts, name) == count_in(keys, name) } by {
    totals_are_counts(counts, labels, keys, stripe_size, stripe_count, name)
  }

  prove every stripe in 0..stripe_count {
    start = stripe * stripe_size
    are_ranked(
      labels[stripe].all(),
      ranks[stripe],
      names,
      keys,
      start,
      min(start + stripe_size, keys.size),
    )
  } by {
    stripe_is_ranked(counts, labels, ranks[stripe], names, keys, stripe_size, stripe)
  }

  prove every stripe in 0..=stripe_count {
    every at in 0..min(stripe * stripe_size, keys.size) { names.has(keys[at]) }
  } by {
    if stripe > 0 {
      are_named(
        labels[stripe - 1].all(),
        ranks[stripe - 1],
        names,
        keys,
        (stripe - 1) * stripe_size,
        min(stripe * stripe_size, keys.size),
      )
    }
  }

  proof met_in_order(counts, labels, names, keys, stripe_size)
  Census { labels, ranks: take merged.ranks, sizes: take merged.sizes, names: merged.names }
}

// Returns each key's count. A record's label is its key's position in that map, so one cache line
// gives both.
fn tally<K: Key + Copy>(keys: [K], edit labels: Labels) -> Map<K, u32> {
  spec is_ready = old labels.narrow.is_empty() and old labels.wide.is_empty()
  claim if is_ready { is_tally(result, labels.all(), keys) }
  claim if is_ready { has_met(result, keys, keys.size) }

  var counts = Map<K, u32>(), buffer = [u32(0); piece_size]
  for start in 0..keys.size by piece_size {
    invariant if is_ready {
      is_tally(counts, labels.all(), keys[..min(start, keys.size)])
    }

    invariant if is_ready { labels.wide.is_empty() or not can_number<u16>(counts.size) }

    piece = keys[start..].first_items(piece_size)
    edit found = buffer[..piece.size]
    spec earlier = labels.all()
    var at = 0
    while at < piece.size {
      invariant if is_ready { is_tally(counts, earlier + found[..at], keys[..start + at]) }

      invariant if is_ready { has_met(counts, keys, start + at) }

      spec (was_counted, was_found) = (counts, earlier + found[..at])
      known = label_known(edit counts, piece[at..], edit found[at..])
      proof if is_ready {
        tally_more(
          was_counted,
          counts,
          was_found,
          found[at..at + known],
          keys[..start + at],
          piece[at..at + known],
        )
      }

      at += known

      spec without_next = counts
      if at < piece.size { counts[piece[at]] = 0 }
      proof if is_ready and at < piece.size {
        meet_next(without_next, counts, earlier + found[..at], keys, start + at)
      }
    }

    if can_number<u16>(counts.size) {
      if labels.narrow.is_empty() { labels.narrow.reserve_exact(keys.size) }
      for done, label in found {
        invariant if is_ready { labels.all() == earlier + found[..done] }

        labels.narrow.push(u16(label))
      }
    } else {
      if labels.wide.is_empty() { labels.wide.reserve_exact(keys.size - start) }
      labels.wide.extend(found)
    }
  }

  counts
}

// Labels and counts records up to the first of a new key, and returns how many it did. The loop is
// much shorter for never growing the map.
fn label_known<K: Key + Copy>(edit counts: Map<K, u32>, keys: [K], edit labels: [u32]) -> Size {
  require labels.size == keys.size
  claim result <= keys.size and has_counted(counts, old counts, labels[..result], keys[..result])
  claim result == keys.size or not counts.has(keys[result])

  for at, key in keys {
    label = counts.position(key) else return at
    counts.value_at(label) += 1
    labels[at] = u32(label)
  }

  keys.size
}

// What a census learns from all of its stripes' counts together.
data Merged<K: Key + Copy> {
  ranks: List<List<Rank>>,
  sizes: List<Size>,
  names: ProofOnly<Names<K>>,
}

fn merge<K: Key + Copy>(stripes: [Map<K, u32>]) -> Merged<K> {
  claim result.sizes.size == result.names.all.size and result.names.all.all_distinct(name => name)
  claim every number, name in result.names.all { result.sizes[number] == total_in(stripes, name) }
  claim result.ranks.size == stripes.size and every stripe, own in result.ranks {
    are_merged(own, own.size, stripes, stripe, result.names.all)
  }

  claim are_met_in_order(result.names.all, stripes, stripes.size)

  first = stripes.first()
    else return Merged { ranks: [], sizes: [], names: proof_only(Names { all: [] }) }

  var roll = Roll.new(first), ranks = List<List<Rank>>(), is_repeating = false
  proof first_are_met(roll.names.all, stripes)
  for stripe, counts in stripes {
    invariant ranks.size == stripe and roll.has_names()
    invariant every number, name in roll.names.all {
      roll.sizes[number] == total_in(stripes[..stripe], name)
    }

    invariant every earlier in 0..stripe {
      are_merged(ranks[earlier], ranks[earlier].size, stripes, earlier, roll.names.all)
    }

    invariant every earlier in stripes[..stripe] {
      every entry in earlier.entry_list() { roll.names.all.has(entry.key) }
    }

    invariant are_met_in_order(roll.names.all, stripes, max(stripe, 1))

    spec known = roll.names.all
    known_count = roll.sizes.size
    ranks.push(roll.look_up(counts, tries_later: is_repeating))
    roll.add(counts, edit ranks[stripe])

    // Where a list is in order, nearly every key is new, and `later` isn't worth trying.
    is_repeating = roll.sizes.size - known_count < counts.size / 2
    proof more_are_met(known, roll.names.all, stripes, stripe)
    prove every number in known.size..roll.names.all.size {
      total_in(stripes[..stripe], roll.names.all[number]) == 0
    } by {
      prove every earlier in stripes[..stripe] { not earlier.has(roll.names.all[number]) }
    }

    prove every entry in counts.entry_list() { roll.names.all.has(entry.key) }
  }

  Merged { ranks, sizes: take roll.sizes, names: roll.names }
}

// Numbers the keys that the stripes so far have had, and adds up their sizes. The first stripe's
// own map gives the first numbers, which saves copying it, and `later` gives the rest.
type Roll<K: Key + Copy> {
  first: read Map<K, u32>,
  later: Map<K, ()>,
  sizes: List<Size>,
  names: ProofOnly<Names<K>>,
}

fn Roll.new(first: Map<K, u32>) -> Roll<K> {
  Roll {
    first,
    later: Map(),
    sizes: List.filled(first.size, 0),
    names: proof_only(Names { all: names_in(first) }),
  }
}

// Marks a rank that `look_up` has left for `add`. No list has enough keys to reach it.
const unnumbered: Size = 1 << 56

// Starts a stripe's ranks. Earlier stripes have usually seen most of its keys, and all threads can
// look those up at once. The others are left `unnumbered`.
fn Roll.look_up(self, counts: Map<K, u32>, tries_later: Bool) -> List<Rank> {
  claim if @has_names() { are_looked_up(result, 0, counts, @first, @names.all) }

  parallel.filled_by(counts.size, label => {
    name = counts.key_at(label)
    number = @first.position(name) else {
      if tries_later and @later.position(name) is some(at) { @first.size + at } else { unnumbered }
    }

    Rank { number, earlier: 0 }
  })
}

// Adds a stripe's counts, and completes its ranks.
fn Roll.add(edit self, counts: Map<K, u32>, edit ranks: [Rank]) {
  from counts

  spec is_ready =
    (old self).has_names() and are_looked_up(old ranks, 0, counts, old @first, old @names.all)
  claim if is_ready {
    @has_names() and @has_added(old self, counts, ranks, ranks.size)
  }

  claim if is_ready {
    are_new_in_order(@names.all, old @names.all.size, counts, ranks.size)
  }

  for label, edit rank in ranks {
    invariant if is_ready {
      @has_names() and are_looked_up(ranks, label, counts, @first, @names.all)
    }

    invariant if is_ready { @has_added(old self, counts, ranks, label) }
    invariant if is_ready {
      are_new_in_order(@names.all, old @names.all.size, counts, label)
    }

    if rank.number == unnumbered {
      rank.number = @first.size + @later.position_or_insert(counts.key_at(label), ())
    }

    if rank.number == @sizes.size {
      @sizes.push(0)
      @names = proof_only(Names { all: names_in(@first) + names_in(@later) })
    }

    prove if is_ready {
      rank.number < @names.all.size and @names.all[rank.number] == counts.key_at(label)
    }

    prove if is_ready { @has_names() }
    rank.earlier = @sizes[rank.number]
    @sizes[rank.number] += counts.value_at(label)
  }
}
