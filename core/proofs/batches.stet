// Terms and lemmas for proving that the workers' batches are the whole order.

part of batches

// Whether the records can be cut into this many batches, with none empty or too large.
pub spec fn fits(size: Int, batch_size: Int, count: Int) -> Bool {
  count <= size <= count * batch_size
}

pub spec fn can_be_cut(size: Int, batch_size: Int, worker_count: Int) -> Bool {
  any steps: Int { fits(size, batch_size, steps * worker_count) }
}

pub spec fn fewest_steps(size: Int, batch_size: Int, worker_count: Int) -> Int {
  require batch_size >= 1, worker_count >= 1

  size.ceil_div(batch_size * worker_count)
}

// These four give a Schedule's counts, in arithmetic that can't overflow.

// How many batches come before the last two steps, and so are full.
spec fn full_count_for(size: Int, batch_size: Int, worker_count: Int) -> Int {
  require batch_size >= 1, worker_count >= 1

  max(fewest_steps(size, batch_size, worker_count) - 2, 0) * worker_count
}

// How many batches the last two steps have, or the only one.
spec fn even_count_for(size: Int, batch_size: Int, worker_count: Int) -> Int {
  require batch_size >= 1, worker_count >= 1

  if fewest_steps(size, batch_size, worker_count) >= 2 { 2 * worker_count } else { worker_count }
}

// How many records each of those gets, if they all get the same.
spec fn even_size_for(size: Int, batch_size: Int, worker_count: Int) -> Int {
  require batch_size >= 1, worker_count >= 1

  remaining = size - full_count_for(size, batch_size, worker_count) * batch_size
  remaining / even_count_for(size, batch_size, worker_count)
}

// How many of them get one more, from the records that are left.
spec fn larger_count_for(size: Int, batch_size: Int, worker_count: Int) -> Int {
  require batch_size >= 1, worker_count >= 1

  remaining = size - full_count_for(size, batch_size, worker_count) * batch_size
  remaining % even_count_for(size, batch_size, worker_count)
}

// How many records the first `number` batches hold.
pub spec fn taken_by(size: Int, batch_size: Int, worker_count: Int, number: Int) -> Int {
  require batch_size >= 1, worker_count >= 1

  full = full_count_for(size, batch_size, worker_count)
  if number <= full { return number * batch_size }
  full * batch_size
    + (number - full) * even_size_for(size, batch_size, worker_count)
    + min(number - full, larger_count_for(size, batch_size, worker_count))
}

pub spec fn nth_batch(order: [Int], batch_size: Int, worker_count: Int, number: Int) -> [Int] {
  require batch_size >= 1, worker_count >= 1

  start = taken_by(order.size, batch_size, worker_count, number)
  end = taken_by(order.size, batch_size, worker_count, number + 1)
  if 0 <= start <= end <= order.size { order[start..end] } else { [] }
}

pub spec fn may_be_short(size: Int, batch_size: Int, worker_count: Int, step: Int) -> Bool {
  require batch_size >= 1, worker_count >= 1

  steps = fewest_steps(size, batch_size, worker_count)
  step >= steps - 2 and size < steps * worker_count * batch_size
}
