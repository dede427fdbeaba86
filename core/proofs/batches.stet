// Terms and lemmas for proving that the workers' batches are the whole order.

part of batches

// Whether the records can be cut into this many batches, with none empty or too large.
pub spec fn fits(size: Int, batch_size: Int, count: Int) -> Bool {
  count <= size <= count * batch_size
}

pub spec fn can_be_cut(size: Int, batch_size: Int, worker_count: Int) -> Bool {
  any steps: Int { fits(size, batch_size, steps * worker_count) }
}

pub spec fn fewest_steps(size: Int, batch_size: Int, worker_count: Int) -> Int {
  require batch_size >= 1, worker_count >= 1

  size.ceil_div(batch_size * worker_count)
}

// The first `number` of `count` batches are full, unless that would leave a later one empty.
pub spec fn taken_by(size: Int, batch_size: Int, count: Int, number: Int) -> Int {
  min(number * batch_size, size - (count - number))
}

pub spec fn nth_batch(order: [Int], batch_size: Int, count: Int, number: Int) -> [Int] {
  start = taken_by(order.size, batch_size, count, number)
  end = taken_by(order.size, batch_size, count, number + 1)
  if 0 <= start <= end <= order.size { order[start..end] } else { [] }
}

pub spec fn may_be_short(size: Int, batch_size: Int, worker_count: Int, step: Int) -> Bool {
  require batch_size >= 1, worker_count >= 1

  steps = fewest_steps(size, batch_size, worker_count)
  step >= steps - 2 and size < steps * worker_count * batch_size
}
