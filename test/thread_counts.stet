// Tests run parallel loops on one thread, so this script runs the package on real ones, and checks
// that the outcome is the same on each number of them.

import cores
import shuffle

const size = 5_000_003

fn outcomes() -> List<List<Int>> {
  weights = List.filled_by(size, index => F64(index % 7))
  categories = List.filled_by(size, index => if index % 2 == 0 { -1 } else { index % 1001 })
  [
    shuffle.order(size, 2027),
    shuffle.sample_indexes(size, size / 10, 2027),
    shuffle.weighted_indexes(weights, size / 10, 2027),
  ] + shuffle.split_indexes(categories, [8, 1, 1], 2027)
}

fn main() -> u8 {
  if cores.count() == 1 {
    Log.line("there's only one core, so no thread counts were compared")
  }

  wanted = outcomes()
  for threads in reverse 1..min(cores.count(), 8) {
    cores.at_most(threads)
    if outcomes() != wanted {
      Log.line("the outcome changed on {threads} threads")
      return 1
    }
  }

  0
}
