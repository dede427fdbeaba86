// Calls that are made only so that something is proved of them.

import ./core/batches { taken_by }
import ./shuffle

// Each worker makes its own call, and between them they train on exactly the seed's order.
pub fn batches_in_turn(size: Size, batch_size: Int, worker_count: Int, seed: u64) -> List<Int>
    fails shuffle.BatchError {
  spec order = shuffle.order(size, seed)
  claim if succeeds {
    result == order and is_permutation(result, range_list(0, size))
  }

  step_count = shuffle.worker_batches(size, batch_size, worker_count, 0, seed).size
  var taken = List<Int>()
  for step in 0..step_count {
    invariant taken.size == taken_by(size, batch_size, worker_count, step * worker_count)
    invariant order.starts_with(taken)

    for worker in 0..worker_count {
      invariant taken.size == taken_by(size, batch_size, worker_count, step * worker_count + worker)

      taken.extend(shuffle.worker_batches(size, batch_size, worker_count, worker, seed)[step])
    }
  }

  taken
}

// Of any two batches in the last two steps, the one that's taken first is as large or one larger.
pub fn batches_of_two_workers(
  size: Int,
  batch_size: Int,
  worker_count: Int,
  worker: Int,
  other: Int,
  seed: u64,
) -> (List<List<Int>>, List<List<Int>>) fails shuffle.BatchError {
  claim if succeeds {
    (own, others) = result
    every step in max(own.size - 2, 0)..own.size {
      every later in step..others.size {
        if later > step or other >= worker { 0 <= own[step].size - others[later].size <= 1 }
      }
    }
  }

  (
    shuffle.worker_batches(size, batch_size, worker_count, worker, seed),
    shuffle.worker_batches(size, batch_size, worker_count, other, seed),
  )
}

// A generic call is proved for the types that the project gives it. The other programs give it
// numbers and records, and the rest of these add text, as records, categories and groups.

pub fn shuffled_texts(texts: [Text], seed: u64) -> List<Text> { shuffle.shuffled(texts, seed) }

pub fn sample_of_texts(texts: [Text], count: Size, seed: u64) -> List<Text>
    fails shuffle.SampleError {
  shuffle.sample(texts, count, seed)
}

pub fn weighted_sample_of_texts(texts: [Text], weights: [F64], count: Size, seed: u64) -> List<Text>
    fails shuffle.SampleError {
  shuffle.weighted_sample(texts, weights, count, seed)
}

pub fn split_texts(texts: [Text], categories: [Text], shares: [Int], seed: u64) -> List<List<Text>>
    fails shuffle.SplitError {
  shuffle.split(texts, categories, shares, seed)
}

pub fn grouped_split_of_texts(
  texts: [Text],
  categories: [Text],
  groups: [Text],
  shares: [Int],
  seed: u64,
) -> List<List<Text>> fails shuffle.GroupedSplitError {
  shuffle.grouped_split(texts, categories, groups, shares, seed)
}
