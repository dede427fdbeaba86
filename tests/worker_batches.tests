// The rules for workers' batches, as a caller sees them.

import shuffle { BatchError, order, worker_batches }

fn by_worker(size: Int, batch_size: Int, worker_count: Int, seed: u64) -> List<List<List<Int>>> {
  var batches = List<List<List<Int>>>()
  for worker in 0..worker_count {
    batches.push(worker_batches(size, batch_size, worker_count, worker, seed))
  }

  batches
}

test "in each step, the workers take the next batches of the seed's order" {
  expect order(12, 7) == [10, 6, 8, 2, 7, 5, 11, 4, 3, 0, 1, 9]
  expect by_worker(12, 2, 3, 7) == [[[10, 6], [11, 4]], [[8, 2], [3, 0]], [[7, 5], [1, 9]]]
  expect by_worker(12, 3, 2, 7) == [[[10, 6, 8], [11, 4, 3]], [[2, 7, 5], [0, 1, 9]]]
}

test "a lone worker gets the whole order" {
  expect worker_batches(12, 4, 1, 0, 7) == [[10, 6, 8, 2], [7, 5, 11, 4], [3, 0, 1, 9]]
}

test "batches can have one record each" {
  expect order(6, 7) == [1, 0, 3, 5, 4, 2]
  expect by_worker(6, 1, 3, 7) == [[[1], [5]], [[0], [4]], [[3], [2]]]
}

test "the last two steps share the remaining records evenly, larger batches first" {
  expect by_worker(12, 4, 2, 7) == [[[10, 6, 8], [11, 4, 3]], [[2, 7, 5], [0, 1, 9]]]
  expect worker_batches(12, 5, 1, 0, 7) == [[10, 6, 8, 2, 7], [5, 11, 4, 3], [0, 1, 9]]
}

test "batches of two can end with batches of one" {
  expect by_worker(7, 2, 3, 7) == [[[1, 6], [4]], [[3], [5]], [[2], [0]]]
}

test "a single step shares all the records evenly" {
  expect by_worker(12, 32, 5, 7) == [[[10, 6, 8]], [[2, 7, 5]], [[11, 4]], [[3, 0]], [[1, 9]]]
}

test "an epoch doesn't end with batches of one record" {
  worker = each(0..8)
  expect worker_batches(60_000, 64, 8, worker, 7).map(batch => batch.size)
    == List.filled(116, 64) + [38, 38]
  expect worker_batches(1025, 64, 8, worker, 7).map(batch => batch.size)
    == [64, if worker == 0 { 33 } else { 32 }, 32]
}

test "no records give no batches" { expect worker_batches(0, 32, 4, each(0..4), 7).is_empty() }

test "a bad request is refused, even with no records" {
  size = each(12, 0)
  expect worker_batches(size, 2, 3, each(3, -1), 7) fails :bad_worker
  expect worker_batches(size, each(0, -1), 3, 0, 7) fails :bad_batch_size
  expect worker_batches(size, 2, each(0, -1), 0, 7) fails :bad_worker_count
}

test "a request that's wrong in several ways is refused for the first" {
  expect worker_batches(each(-1, Int.max_value()), 0, 0, -1, 7) fails :bad_size
  expect worker_batches(2, 0, 0, -1, 7) fails :bad_batch_size
  expect worker_batches(2, 1, 3, -1, 7) fails :bad_worker
}

test "every worker is refused if the records can't be shared out" {
  worker = each(0..3)
  expect worker_batches(2, each(1, 32), 3, worker, 7) fails :too_few_records
  expect worker_batches(7, 1, 3, worker, 7) fails :uneven_records
  expect worker_batches(1_281_167, 1, 8, worker, 7) fails :uneven_records
}

test "a refusal says what was wrong" {
  expect "{BatchError.bad_size}".starts_with("the number of records")
  expect "{BatchError.bad_batch_size}".starts_with("the batch size")
  expect "{BatchError.bad_worker_count}".starts_with("the number of workers")
  expect "{BatchError.bad_worker}".starts_with("the worker's number")
  expect "{BatchError.too_few_records}".contains("fewer records than workers")
  expect "{BatchError.uneven_records}".contains("divide evenly among the workers")
}

test "the batch size and the number of workers can be as large as an Int" {
  most = Int.max_value()
  expect by_worker(6, most, 2, 7) == [[[1, 0, 3]], [[5, 4, 2]]]
  expect worker_batches(0, most, most, most - 1, 7).is_empty()
  expect worker_batches(6, most, most, most - 1, 7) fails :too_few_records
}

// Returns the size of each batch in turn, or none if there's no way to cut the records. It adds
// steps of full batches until there's room, and then empties the last two steps and deals their
// records out one at a time.
fn plain_sizes(size: Int, batch_size: Int, worker_count: Int) -> List<Int>? {
  var sizes = List<Int>()
  while sizes.sum() < size { sizes.grow_by(worker_count, batch_size) }
  first = max(sizes.size - 2 * worker_count, 0)
  sizes[first..].fill(0)
  var next = first
  while sizes.sum() < size {
    sizes[next] += 1
    next = if next + 1 < sizes.size { next + 1 } else { first }
  }

  if sizes.has(0) { none } else { sizes }
}

test "every small request matches a plain version, and loses and repeats nothing" {
  (size, batch_size, worker_count) = (each(0..32), each(1..6), each(1..6))
  sizes = plain_sizes(size, batch_size, worker_count) else {
    expect worker_batches(size, batch_size, worker_count, 0, 3) fails (:too_few_records
      | :uneven_records)
    return
  }

  batches = by_worker(size, batch_size, worker_count, 3)
  step_count = batches[0].size
  expect batches.all(own => own.size == step_count)

  var in_turn = List<List<Int>>()
  for step in 0..step_count { in_turn.append(batches.map(own => own[step])) }
  expect in_turn.flatten() == order(size, 3)
  expect in_turn.map(batch => batch.size) == sizes
  expect in_turn.all(batch => 1 <= batch.size <= batch_size)
  expect step_count < 2 or in_turn.all(batch => batch.size >= batch_size / 2)

  // Only the last two steps can be short.
  expect in_turn.first_items(max(step_count - 2, 0) * worker_count).all(it => it.size == batch_size)
}
