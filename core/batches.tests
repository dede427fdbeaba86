// Returns the size of every batch, in the order that they're taken.
fn sizes(size: Size, batch_size: Int, worker_count: Int) -> List<Int>? {
  schedule = try Schedule.of(size, batch_size, worker_count)
  count = schedule.step_count * worker_count
  List.filled_by(count, number => schedule.start(number + 1) - schedule.start(number))
}

test "records that don't fill the last step shorten the last two steps evenly" {
  expect sizes(16, 4, 2) == [4, 4, 4, 4]
  expect sizes(14, 4, 2) == [4, 4, 3, 3]
  expect sizes(12, 4, 2) == [3, 3, 3, 3]
  expect sizes(10, 4, 2) == [3, 3, 2, 2]
  expect sizes(18, 4, 2) == [4, 4, 3, 3, 2, 2]
}

test "a last step with fewer records than workers takes some from the step before" {
  expect sizes(9, 4, 2) == [3, 2, 2, 2]
  expect sizes(7, 2, 3) == [2, 1, 1, 1, 1, 1]
}

test "there's a schedule just when some number of steps fits the records" {
  (size, batch_size, worker_count) = (each(0..20), each(1..5), each(1..6))
  fewest = List
    .filled_by(20, steps => steps)
    .find_where(steps => steps * worker_count <= size <= steps * worker_count * batch_size)
  expect Schedule.of(size, batch_size, worker_count).map(it => it.step_count) == fewest
}

test "the largest numbers don't overflow" {
  (most, size) = (Int.max_value(), 1 << 56)
  expect sizes(5, most, 3) == [2, 2, 1]
  expect sizes(5, most, most) is none
  expect sizes(0, most, most) == []

  schedule = Schedule.of(size, most, size) else panic("each worker can have one record")
  expect schedule.start(size - 1) == size - 1 and schedule.start(size) == size
}
