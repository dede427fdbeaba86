// Runs one job, and prints its peak memory in bytes and a fingerprint of its outcome. A process has
// only one peak, so test/memory.sh starts this once for each job.

import random
import shuffle
import unix { Process }
import ./helpers/arguments { Usage }
import ./helpers/fingerprints { fingerprint }
import ./helpers/scrambling { scrambled }

const usage = Usage { advice: "test/memory.sh shows the arguments" }
const size = 20_000_000
const group_count = 200_000

fn random_group(index: Int) -> u32 { u32(scrambled(index, 1).mul_high(group_count)) }

// The first `ordered` records are in runs of 100 from one group, and the rest are scattered.
fn ordered_start(ordered: Int) -> List<u32> {
  List.filled_by(size, index => if index < ordered {
    u32(index / 100)
  } else {
    random_group(index)
  })
}

// Draws a list of stretches, each scattered or in order. The seed decides how long they can be, how
// many are in order, and how long a group's run is in those.
fn partly_ordered(seed: u64) -> List<u32> {
  var rng = random.new(seed), groups = List<u32>()
  longest = size >> rng.below(12)
  eighths_ordered = 1 + rng.below(7)
  run_size = [10, 100, 10_000][rng.below(3)]

  groups.reserve_exact(size)
  while groups.size < size {
    end = min(groups.size + 1 + rng.below(longest), size)
    is_ordered = rng.below(8) < eighths_ordered
    for index in groups.size..end {
      groups.push(
        if is_ordered { u32(index / run_size % group_count) } else { random_group(index) }
      )
    }
  }

  groups
}

fn split(kind: Str, groups: [u32]) -> List<List<Int>> {
  categories = List.filled_by(size, index => u8(scrambled(index, 2).mul_high(10)))
  match kind {
    "grouped" => shuffle.grouped_split_indexes(categories, groups, [8, 1, 1], 7)
    "plain" => shuffle.split_indexes(groups, [8, 1, 1], 7)
    else => fail usage
  }
}

fn main() {
  outcome = match Env.args().map(word => "{word}") {
    ["start", kind, ordered] => split(kind, ordered_start(usage.number(ordered)))
    ["drawn", kind, seed] => split(kind, partly_ordered(u64(usage.number(seed))))
    ["batches", count, batch_size] =>
      shuffle.worker_batches(usage.number(count), usage.number(batch_size), 1, 0, 7)
    ["sample", from, count] => [shuffle.sample_indexes(usage.number(from), usage.number(count), 7)]
    else => fail usage
  }

  hash = fingerprint(outcome)
  :ok(_, _, peak) = Process.resource_usage() else panic("the system doesn't report memory")
  Console.print("{peak} {hash.hex(16)}")
}
