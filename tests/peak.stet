// Runs one job, and prints its peak memory in bytes and a fingerprint of its outcome. A process has
// only one peak, so test/memory.sh starts this once for each job.

import random
import shuffle
import unix { Process }

type Usage {}

Usage is Shown {
  fn text(self) -> Text { "test/memory.sh shows the arguments" }
}

const size = 20_000_000
const group_count = 200_000

fn scrambled(index: Int, column: u64) -> u64 {
  once = (u64(index) +% (column << 40) +% 1) *% 0x9e37_79b9_7f4a_7c15
  (once ^ (once >> 32)) *% 0xd6e8_feb8_6659_fd93
}

fn random_group(index: Int) -> u32 { u32(scrambled(index, 1).mul_high(group_count)) }

// The first `ordered` records are in runs of 100 from one group, and the rest are scattered.
fn ordered_start(ordered: Int) -> List<u32> {
  List.filled_by(size, index => if index < ordered {
    u32(index / 100)
  } else {
    random_group(index)
  })
}

// Draws a list of stretches, each scattered or in order. The seed decides how long they can be, how
// many are in order, and how long a group's run is in those.
fn partly_ordered(seed: u64) -> List<u32> {
  var rng = random.new(seed), groups = List<u32>()
  longest = size >> rng.below(12)
  eighths_ordered = 1 + rng.below(7)
  run_size = [10, 100, 10_000][rng.below(3)]

  groups.reserve_exact(size)
  while groups.size < size {
    end = min(groups.size + 1 + rng.below(longest), size)
    is_ordered = rng.below(8) < eighths_ordered
    for index in groups.size..end {
      groups.push(
        if is_ordered { u32(index / run_size % group_count) } else { random_group(index) }
      )
    }
  }

  groups
}

fn split(kind: Str, groups: [u32]) -> List<List<Int>> {
  categories = List.filled_by(size, index => u8(scrambled(index, 2).mul_high(10)))
  match kind {
    "grouped" => shuffle.grouped_split_indexes(categories, groups, [8, 1, 1], 7)
    "plain" => shuffle.split_indexes(groups, [8, 1, 1], 7)
    else => fail Usage {}
  }
}

fn number(word: Str) -> Size { Size.of(word.to_int() else fail Usage {}) else fail Usage {} }

fn main() {
  outcome = match Env.args().map(word => "{word}") {
    ["start", kind, ordered] => split(kind, ordered_start(number(ordered)))
    ["drawn", kind, seed] => split(kind, partly_ordered(u64(number(seed))))
    ["batches", count, batch_size] =>
      shuffle.worker_batches(number(count), number(batch_size), 1, 0, 7)
    ["sample", from, count] => [shuffle.sample_indexes(number(from), number(count), 7)]
    else => fail Usage {}
  }

  var hash: u64 = 0
  for indexes in outcome {
    for index in indexes { hash = hash *% 1_000_003 +% u64(index) }
  }

  :ok(_, _, peak) = Process.resource_usage() else panic("the system doesn't report memory")
  Console.print("{peak} {hash.hex(16)}")
}
