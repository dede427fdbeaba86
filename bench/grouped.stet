// Times a grouped split beside a plain split that has its groups as categories. Its arguments are
// the numbers of records and of groups.

import parallel
import shuffle
import /tests/helpers/arguments { Usage }
import /tests/helpers/scrambling { scrambled }
import ./stopwatch { Stopwatch }

const usage = Usage { advice: "give two arguments, the numbers of records and of groups" }
const shares: List<Int> = [80, 10, 10]

fn sizes(parts: List<List<u64>>) -> Text { "{parts.map(part => part.size)}" }

fn compare(arrangement: Str, records: [u64], categories: [u8], groups: [u32]) {
  var watch = Stopwatch.new()
  watch.time(
    "{arrangement}, grouped",
    () => shuffle.grouped_split(records, categories, groups, shares, 1),
    sizes,
  )
  watch.time("{arrangement}, plain", () => shuffle.split(records, groups, shares, 1), sizes)
}

fn main() {
  [first, second] = Env.args() else fail usage
  (size, count) = (usage.number("{first}"), usage.number("{second}"))
  if not (1 <= count <= size) { fail usage }

  // Each category is half as common as the one before, and most groups hold several.
  records = parallel.filled_by(size, index => u64(index))
  categories = parallel.filled_by(size, index => u8(scrambled(index, 1).leading_zeros()))

  var groups = parallel.filled_by(size, index => u32(index * count / size))
  compare("adjacent", records, categories, groups)
  shuffle.in_place(edit groups, 2)
  compare("scattered", records, categories, groups)
  for index, edit group in groups[..size / 10] { group = u32(index * count / size) }
  compare("a tenth adjacent", records, categories, groups)
}
