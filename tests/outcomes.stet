// Prints a fingerprint of each job's outcomes, on inputs that reach the corners of the vector code.
// test/machines.sh builds it for several kinds of machine, and compares each with outcomes.txt.

import shuffle
import ./helpers/fingerprints { Fingerprint }
import ./helpers/scrambling { scrambled }

// They're on both sides of a vector's row, a word of marks, a piece, and the use of buckets.
const sizes: List<Size> = [
  0, 1, 7, 8, 9, 63, 64, 65, 255, 256, 257, 1023, 1025, 4099, 65_535, 65_536, 65_539, 1_000_003,
]

fn orders() -> Fingerprint {
  var print = Fingerprint.new()
  for size in sizes { print.add_with_size(shuffle.order(size, 1)) }

  // In about one of these in ten, the vector code leaves a doubtful word to the plain code.
  for seed in 0..60 { print.add_with_size(shuffle.order(65_535, u64(seed))) }
  print
}

fn samples() -> Fingerprint {
  var print = Fingerprint.new()
  for size in sizes {
    for count in [size / 100, size / 2, size] {
      print.add_with_size(shuffle.sample_indexes(size, count, 2))
    }
  }

  print
}

// A machine that flushed subnormals to zero, or fused a multiply and an add, would differ on these.
type Scale = ordinary | subnormal | huge | mixed

fn weight_at(scale: Scale, index: Int) -> F64 {
  if index % 5 == 3 {
    return if index % 2 == 0 { 0.0 } else { -0.0 }
  }

  match scale {
    :ordinary => F64(Int(scrambled(index) >> 44) + 1) / 1000.0
    :subnormal => F64.from_bits(1 + (scrambled(index) >> 56))
    :huge => F64.from_bits(F64.max_value().bits() - (scrambled(index) >> 11))
    :mixed => F64.from_bits(1 + scrambled(index) % F64.max_value().bits())
  }
}

fn weighted_samples(scale: Scale) -> Fingerprint {
  var print = Fingerprint.new()
  for size in sizes {
    weights = List.filled_by(size, index => weight_at(scale, index))
    for count in [size / 100, weights.count(weight => weight > 0.0)] {
      print.add_with_size(shuffle.weighted_indexes(weights, count, 3))
    }
  }

  print
}

// Vector code checks the weights too, so this puts a bad one in each lane.
fn refusals() -> Fingerprint {
  var print = Fingerprint.new()
  for bad in [-1.0, -F64.from_bits(1), 0.0 / 0.0, F64.infinity()] {
    for at in 0..330 {
      weights = List.filled_by(330, index => if index == at { bad } else { 1.0 })
      _ = shuffle.weighted_indexes(weights, 1, 4) catch :bad_weight(index) {
        print.add_with_size([index])
      }
    }
  }

  print
}

// Vectors count up to 16 parts, and over 256 need wider cards.
fn splits() -> Fingerprint {
  var print = Fingerprint.new()
  for size in sizes {
    categories = List.filled_by(size, index => scrambled(index).leading_zeros())
    for part_count in [1, 3, 16, 17, 257] {
      shares = List.filled_by(part_count, part => 1 + part % 3)
      for part in shuffle.split_indexes(categories, shares, 5) { print.add_with_size(part) }
    }
  }

  print
}

// With the most records, there are enough groups to be shuffled in buckets.
fn grouped_splits() -> Fingerprint {
  var print = Fingerprint.new()
  for size in sizes {
    categories = List.filled_by(size, index => scrambled(index).leading_zeros())
    groups = List.filled_by(size, index => (scrambled(index) >> 8) % u64(1 + size / 5))
    for part_count in [3, 257] {
      shares = List.filled_by(part_count, part => (1 + part % 3) << 50)
      for part in shuffle.grouped_split_indexes(categories, groups, shares, 6) {
        print.add_with_size(part)
      }
    }
  }

  print
}

// Most of these sizes don't fill the last step, so this records where the short batches are cut.
fn batches() -> Fingerprint {
  var print = Fingerprint.new()
  for size in sizes.filter(size => size >= 3) {
    for batch_size in [2, 32, 1 << 62] {
      for worker in 0..3 {
        for batch in shuffle.worker_batches(size, batch_size, 3, worker, 7) {
          print.add_with_size(batch)
        }
      }
    }
  }

  print
}

fn report(job: Str, print: Fingerprint) { Console.print("{print.hash.hex(16)} {job}") }

fn main() {
  report("orders", orders())
  report("samples", samples())
  for scale in Scale.all {
    report("samples by {scale.name} weights", weighted_samples(scale))
  }

  report("refusals", refusals())
  report("splits", splits())
  report("grouped splits", grouped_splits())
  report("batches", batches())
}
