// Terms and lemmas for proving that a census numbers the keys as they first appear.

part of census

// Whether a map's keys are in the order that they first appear, which none does after `end`.
spec fn has_met<K: Key>(counts: Map<K, u32>, keys: [K], end: Int) -> Bool {
  every later, entry in counts.entry_list() {
    first_at(keys, entry.key) <= min(end, keys.size - 1) and every earlier in 0..later {
      first_at(keys, counts.entry_list()[earlier].key) < first_at(keys, entry.key)
    }
  }
}

proof fn meet_next<K: Key>(
  earlier: Map<K, u32>,
  counts: Map<K, u32>,
  labels: [Int],
  keys: [K],
  at: Int,
) {
  require 0 <= at < keys.size, is_tally(earlier, labels, keys[..at])
  require has_met(earlier, keys, at), not earlier.has(keys[at])
  require counts.size == earlier.size + 1, counts.entry_list()[earlier.size].key == keys[at]
  require every label, entry in earlier.entry_list() {
    identical(counts.entry_list()[label].key, entry.key)
  }

  claim has_met(counts, keys, at)
}

spec fn first_stripe<K: Key>(stripes: [Map<K, u32>], name: K) -> Int {
  stripes.find_where(counts => counts.has(name)) else stripes.size
}

spec fn label_in<K: Key>(counts: Map<K, u32>, name: K) -> Int {
  counts.position(name) else counts.size
}

spec fn is_met_before<K: Key>(stripes: [Map<K, u32>], name: K, other: K) -> Bool {
  stripe = first_stripe(stripes, name)
  stripe < stripes.size
    and if stripe == first_stripe(stripes, other) {
      label_in(stripes[stripe], name) < label_in(stripes[stripe], other)
    } else {
      stripe < first_stripe(stripes, other)
    }
}

// Whether the names are all in the first `count` stripes, and in the order that those have them.
spec fn are_met_in_order<K: Key>(names: [K], stripes: [Map<K, u32>], count: Int) -> Bool {
  every later, name in names {
    first_stripe(stripes, name) < count
      and every earlier in 0..later { is_met_before(stripes, names[earlier], name) }
  }
}

// Whether the names from `known` on are among a stripe's first `done`, and in their order.
spec fn are_new_in_order<K: Key>(names: [K], known: Int, counts: Map<K, u32>, done: Int) -> Bool {
  known >= 0 and every later in known..names.size {
    label_in(counts, names[later]) < done and every earlier in known..later {
      label_in(counts, names[earlier]) < label_in(counts, names[later])
    }
  }
}

proof fn first_are_met<K: Key>(names: [K], stripes: [Map<K, u32>]) {
  require stripes.size > 0, identical(names, names_in(stripes[0]))
  claim are_met_in_order(names, stripes, 1)
}

proof fn more_are_met<K: Key>(known: [K], names: [K], stripes: [Map<K, u32>], stripe: Int) {
  require 0 <= stripe < stripes.size, are_met_in_order(known, stripes, max(stripe, 1))
  require begins(names, known), names.all_distinct(name => name)
  require are_new_in_order(names, known.size, stripes[stripe], stripes[stripe].size)
  require every earlier in stripes[..stripe] {
    every entry in earlier.entry_list() { known.has(entry.key) }
  }

  require every entry in stripes[0].entry_list() { known.has(entry.key) }
  claim are_met_in_order(names, stripes, stripe + 1)
}

spec fn stripe_of<K: Key>(keys: [K], stripe: Int, stripe_size: Int) -> [K] {
  start = stripe * stripe_size
  if 0 <= start <= keys.size and stripe_size > 0 {
    keys[start..min(start + stripe_size, keys.size)]
  } else {
    []
  }
}

spec fn are_tallies<K: Key>(
  counts: [Map<K, u32>],
  labels: [Labels],
  keys: [K],
  stripe_size: Int,
) -> Bool {
  labels.size == counts.size and stripe_size > 0 and every stripe in 0..counts.size {
    own = stripe_of(keys, stripe, stripe_size)
    is_stripe_tally(counts[stripe], labels[stripe].all(), keys, stripe, stripe_size)
      and has_met(counts[stripe], own, own.size)
  }
}

proof fn is_not_met<K: Key>(
  counts: [Map<K, u32>],
  labels: [Labels],
  keys: [K],
  stripe_size: Int,
  name: K,
  stripes: Int,
) {
  require are_tallies(counts, labels, keys, stripe_size), 0 <= stripes <= first_stripe(counts, name)
  claim first_at(keys, name) >= min(stripes * stripe_size, keys.size)

  if stripes > 0 {
    is_not_met(counts, labels, keys, stripe_size, name, stripes - 1)
    own = stripe_of(keys, stripes - 1, stripe_size)
    prove is_tally(counts[stripes - 1], labels[stripes - 1].all(), own)
  }
}

proof fn first_in_stripe<K: Key>(
  counts: [Map<K, u32>],
  labels: [Labels],
  keys: [K],
  stripe_size: Int,
  name: K,
) {
  spec stripe = first_stripe(counts, name)
  spec own = stripe_of(keys, stripe, stripe_size)

  require are_tallies(counts, labels, keys, stripe_size), stripe < counts.size

  claim first_at(own, name) < own.size <= stripe_size
  claim first_at(keys, name) == stripe * stripe_size + first_at(own, name) < keys.size

  is_not_met(counts, labels, keys, stripe_size, name, stripe)
}

proof fn met_before<K: Key>(
  counts: [Map<K, u32>],
  labels: [Labels],
  keys: [K],
  stripe_size: Int,
  name: K,
  other: K,
) {
  require are_tallies(counts, labels, keys, stripe_size)
  require is_met_before(counts, name, other), first_stripe(counts, other) < counts.size
  claim first_at(keys, name) < first_at(keys, other)

  first_in_stripe(counts, labels, keys, stripe_size, name)
  first_in_stripe(counts, labels, keys, stripe_size, other)
}

proof fn met_in_order<K: Key>(
  counts: [Map<K, u32>],
  labels: [Labels],
  names: [K],
  keys: [K],
  stripe_size: Int,
) {
  require are_tallies(counts, labels, keys, stripe_size),
    are_met_in_order(names, counts, counts.size)
  claim are_as_they_appear(names, keys)

  prove every later, name in names {
    every earlier in 0..later { first_at(keys, names[earlier]) < first_at(keys, name) }
  } by {
    met_before(counts, labels, keys, stripe_size, names[earlier], name)
  }
}
