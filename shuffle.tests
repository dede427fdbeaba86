import ./tests/statistics { is_even, numbers_below }

test "a shuffle keeps every record, even equal ones" (records: List<Text>, seed: u64) {
  expect shuffled(records, seed).sorted() == records.sorted()
}

test "records of any type get the same order" {
  size = each(0, 1, 2, 1000, 70_000)
  indexes = order(size, 5)
  expect indexes.sorted() == numbers_below(size)

  var names = List.filled_by(size, index => "{index}")
  in_place(edit names, 5)
  expect names == indexes.map(index => "{index}")
}

test "another seed gives an unrelated order" {
  (first, second) = (order(70_000, 0), order(70_000, 1))
  expect numbers_below(70_000).count(at => first[at] == second[at]) < 10
}

test "in a large shuffle, a record's place says nothing of its old place or its neighbor's" {
  size = 160_000
  indexes = order(size, 11)
  var moves = [0; 400], neighbors = [0; 400], low_digits = [0; 400]
  for at in 1..size {
    moves[at * 20 / size * 20 + indexes[at] * 20 / size] += 1
    neighbors[indexes[at - 1] * 20 / size * 20 + indexes[at] * 20 / size] += 1
    low_digits[at * 20 / size * 20 + indexes[at] % 20] += 1
  }

  expect is_even(moves, 400) and is_even(neighbors, 400) and is_even(low_digits, 400)
}

test "a sample is the start of the shuffle" {
  records = numbers_below(each(10, 70_000)).map(number => "{number}")
  count = each(0, 1, records.size / 2, records.size)
  expect sample(records, count, 3) == shuffled(records, 3)[..count]
}

test "a sample can't be larger than its source" {
  expect sample([1, 2], 3, 0) fails :too_few_records(2)
  expect sample_indexes(0, 1, 0) fails :too_few_records(0)
  expect sample_indexes(0, 0, 0).is_empty()
  expect "{SampleError.too_few_records(2)}" == "the sample is too large: only 2 can be drawn"
}
