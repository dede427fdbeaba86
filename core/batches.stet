// Cuts an order into batches, which the workers take in turn.
//
// If the records don't fill the last step, dropping the rest would lose some, and padding would
// repeat some. So the last two steps share theirs evenly. The last alone could have very few.

part proofs/batches

// Batches are numbered across all the workers, in the order that they're taken. The first
// `full_count` are full. The others have `even_size` records, or one more for the first
// `larger_count` of them.
pub type Schedule {
  pub readonly size: Size,
  pub readonly batch_size: Int,
  pub readonly worker_count: Int,
  pub readonly step_count: Size,
  full_count: Size,
  even_size: Size,
  larger_count: Size,
}
  claim @batch_size >= 1 and @worker_count >= 1
  claim @step_count == fewest_steps(@size, @batch_size, @worker_count)
  claim fits(@size, @batch_size, @step_count * @worker_count)
  claim @full_count == full_count_for(@size, @batch_size, @worker_count)
  claim @even_size == even_size_for(@size, @batch_size, @worker_count)
  claim @larger_count == larger_count_for(@size, @batch_size, @worker_count)
  claim if @step_count >= 2 { @even_size >= @batch_size / 2 }

// Returns none if the records can't be cut so that every worker has a batch in each step.
pub fn Schedule.of(size: Size, batch_size: Int, worker_count: Int) -> Schedule? {
  require batch_size >= 1, worker_count >= 1
  claim (result is not none) == can_be_cut(size, batch_size, worker_count)

  // Fewer steps couldn't hold the records, and more would only need more batches.
  step_count = size.ceil_div(batch_size).ceil_div(worker_count)
  if step_count > size / worker_count { return none }
  prove fits(size, batch_size, step_count * worker_count)

  full_count = max(step_count - 2, 0) * worker_count
  remaining = size - full_count * batch_size
  even_count = if step_count >= 2 { 2 * worker_count } else { worker_count }
  prove step_count == fewest_steps(size, batch_size, worker_count)
  prove full_count == full_count_for(size, batch_size, worker_count)
  prove even_count == even_count_for(size, batch_size, worker_count)
  (even_size, larger_count) = (remaining / even_count, remaining % even_count)
  Schedule { size, batch_size, worker_count, step_count, full_count, even_size, larger_count }
}

// Returns a worker's batch for this step.
pub fn Schedule.batch(self, order: [Int], step: Int, worker: Int) -> [Int] {
  require order.size == @size, 0 <= step < @step_count, 0 <= worker < @worker_count
  claim 1 <= result.size <= @batch_size
  claim if @step_count >= 2 { result.size >= @batch_size / 2 }
  claim result.size == @batch_size or may_be_short(@size, @batch_size, @worker_count, step)
  claim result == nth_batch(order, @batch_size, @worker_count, step * @worker_count + worker)

  number = step * @worker_count + worker
  order[@start(number)..@start(number + 1)]
}

// Returns how many records the batches before this one hold.
fn Schedule.start(self, number: Int) -> Int {
  full = min(number, @full_count)
  even = number - full
  full * @batch_size + even * @even_size + min(even, @larger_count)
}
