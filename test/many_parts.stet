// Checks that a grouped split is quick with many groups, categories and parts at once, where a
// plain split takes over a minute.

import cores
import shuffle

const size = 2_000_000
const category_count = 100_000

fn main() -> u8 {
  groups = List.filled_by(size, index => index)
  categories = groups.map(index => index % category_count)
  shares = List.filled(1000, 1)

  cores.at_most(4)
  start = Clock.monotonic()
  parts = shuffle.grouped_split_indexes(categories, groups, shares, 8)
  elapsed = Clock.monotonic() - start
  if elapsed >= 10s {
    Log.line("it took {elapsed}")
    return 1
  }

  if parts.flatten().sorted() != groups {
    Log.line("a record was lost or repeated")
    return 1
  }

  if parts.any(part => Set.of(part.map(index => categories[index])).size != part.size) {
    Log.line("a part has two records of one category")
    return 1
  }

  cores.at_most(1)
  if shuffle.grouped_split_indexes(categories, groups, shares, 8) != parts {
    Log.line("one thread gave other parts than four")
    return 1
  }

  0
}
