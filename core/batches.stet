// Cuts an order into batches, which the workers take in turn.
//
// If the records don't fill the last step, dropping the rest would lose some, and padding would
// repeat some. So each batch is as full as it can be while leaving a record for every later one.

part proofs/batches

// Batches are numbered across all the workers, in the order that they're taken.
pub type Schedule {
  pub readonly size: Size,
  pub readonly batch_size: Int,
  pub readonly worker_count: Int,
  pub readonly step_count: Size,
}
  claim @batch_size >= 1 and @worker_count >= 1
  claim @step_count == fewest_steps(@size, @batch_size, @worker_count)
  claim fits(@size, @batch_size, @step_count * @worker_count)

// Returns none if the records can't be cut so that every worker has a batch in each step.
pub fn Schedule.of(size: Size, batch_size: Int, worker_count: Int) -> Schedule? {
  require batch_size >= 1, worker_count >= 1
  claim (result is not none) == can_be_cut(size, batch_size, worker_count)

  // Fewer steps couldn't hold the records, and more would only need more batches.
  step_count = size.ceil_div(batch_size).ceil_div(worker_count)
  if step_count > size / worker_count { return none }
  prove fits(size, batch_size, step_count * worker_count)
  Schedule { size, batch_size, worker_count, step_count }
}

// Returns a worker's batch for this step.
pub fn Schedule.batch(self, order: [Int], step: Int, worker: Int) -> [Int] {
  require order.size == @size, 0 <= step < @step_count, 0 <= worker < @worker_count
  claim 1 <= result.size <= @batch_size
  claim result.size == @batch_size or may_be_short(@size, @batch_size, @worker_count, step)
  claim result
    == nth_batch(order, @batch_size, @step_count * @worker_count, step * @worker_count + worker)

  number = step * @worker_count + worker
  order[@start(number)..@start(number + 1)]
}

// Returns how many records the batches before this one hold.
fn Schedule.start(self, number: Int) -> Int {
  batches_left = @step_count * @worker_count - number
  Int(min(i128(number) * @batch_size, @size - batches_left))
}
