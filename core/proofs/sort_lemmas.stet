// Terms and lemmas for proving a counting sort. None of this is compiled.

// The items that have this key, in order.
pub spec fn having<T: Exact>(items: [T], keys: [Int], key: Int) -> [T] {
  require items.size == keys.size
  claim result.size == keys.count_of(key)

  if keys.size == 0 { return [] }
  last = keys.size - 1
  having(items[..last], keys[..last], key) + if keys[last] == key { [items[last]] } else { [] }
}

pub proof fn having_join<T: Exact>(items: [T], keys: [Int], key: Int, start: Int, end: Int) {
  require items.size == keys.size, 0 <= start <= end <= keys.size
  claim identical(
    having(items[..end], keys[..end], key),
    having(items[..start], keys[..start], key) + having(items[start..end], keys[start..end], key),
  )

  if start < end { having_join(items, keys, key, start, end - 1) }
}

// Where the items that have this key start, once they're sorted.
pub spec fn start_of(keys: [Int], key: Int) -> Int { keys.count(other => other < key) }

pub proof fn next_start(keys: [Int], key: Int) {
  claim start_of(keys, key + 1) == start_of(keys, key) + keys.count_of(key)
}

proof fn later_start(keys: [Int], key: Int, later: Int) {
  claim if key < later {
    start_of(keys, key) + keys.count_of(key) <= start_of(keys, later)
  }
}

// Whether the first `done` items are in their places, and each key's top is just after its own.
pub spec fn are_placed<T: Exact>(
  out: [T],
  tops: [Int],
  items: [T],
  keys: [Int],
  done: Int,
) -> Bool {
  items.size == keys.size and 0 <= done <= keys.size and every key, top in tops {
    top == start_of(keys, key) + keys[..done].count_of(key)
      and top <= out.size
      and identical(out[start_of(keys, key)..top], having(items[..done], keys[..done], key))
  }
}

pub proof fn place_next<T: Exact>(out: [T], tops: [Int], items: [T], keys: [Int], done: Int) {
  require are_placed(out, tops, items, keys, done), done < keys.size, keys.size <= out.size
  require 0 <= keys[done] < tops.size

  spec key = keys[done]
  spec top = tops[key]
  claim 0 <= top < out.size
    and are_placed(
      out.with_item_at(top, items[done]),
      tops.with_item_at(key, top + 1),
      items,
      keys,
      done + 1,
    )

  next_start(keys, key)
  prove every other in 0..tops.size {
    other == key or top < start_of(keys, other) or top >= tops[other]
  } by {
    // An earlier key's items all end before this key's start.
    later_start(keys, other, key)
  }
}

// Once they're all placed, they're just the items that there were.
pub proof fn all_placed<T: Exact>(out: [T], tops: [Int], items: [T], keys: [Int]) {
  require are_placed(out, tops, items, keys, keys.size), out.size == keys.size
  require every key in keys { 0 <= key < tops.size }
  claim is_permutation(out, items)

  prove every key in 0..=tops.size {
    identical(out[..start_of(keys, key)], by_keys(items, keys, key))
  } by {
    next_start(keys, key - 1)
  }

  keeps_all(items, keys, tops.size)
}

// The items that have each of the first `count` keys in turn.
pub spec fn by_keys<T: Exact>(items: [T], keys: [Int], count: Int) -> [T] {
  require items.size == keys.size

  if count <= 0 {
    []
  } else {
    by_keys(items, keys, count - 1) + having(items, keys, count - 1)
  }
}

pub proof fn keeps_all<T: Exact>(items: [T], keys: [Int], count: Int) {
  require items.size == keys.size, every key in keys { 0 <= key < count }
  claim is_permutation(by_keys(items, keys, count), items)

  if keys.size > 0 {
    keeps_all(items[..keys.size - 1], keys[..keys.size - 1], count)
    keeps_last(items, keys, count)
  } else {
    prove every key in 0..=count { by_keys(items, keys, key).size == 0 }
  }
}

proof fn keeps_last<T: Exact>(items: [T], keys: [Int], count: Int) {
  require items.size == keys.size, keys.size > 0

  spec last = keys.size - 1
  claim is_permutation(
    by_keys(items, keys, count),
    by_keys(items[..last], keys[..last], count)
      + if 0 <= keys[last] < count { [items[last]] } else { [] },
  )

  if count > 0 { keeps_last(items, keys, count - 1) }
}
