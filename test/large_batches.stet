// Checks one worker's batches of 40 million records, on four real threads and on one.

import cores
import shuffle

const size = 40_000_000

fn main() -> u8 {
  cores.at_most(4)
  order = shuffle.order(size, 7)
  batches = shuffle.worker_batches(size, 500, 8, 5, 7)
  if batches.size != 10_000 {
    Log.line("there were {batches.size} batches")
    return 1
  }

  if batches[0] != order[2500..=2999] or batches[9999] != order[39_998_500..=39_998_999] {
    Log.line("the first or the last batch is from the wrong place in the order")
    return 1
  }

  cores.at_most(1)
  if shuffle.worker_batches(size, 500, 8, 5, 7) != batches {
    Log.line("one thread gave other batches than four")
    return 1
  }

  0
}
