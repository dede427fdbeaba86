// The shuffle's rules, as a caller sees them.

import shuffle { in_place, order, shuffled }
import ./helpers/statistics { is_even, numbers_below }

test "a shuffle keeps every record, even equal ones" (records: List<Text>, seed: u64) {
  expect shuffled(records, seed).sorted() == records.sorted()
}

test "records of any type get the same order" {
  size = each(0, 1, 2, 1000, 70_000)
  indexes = order(size, 5)
  expect indexes.sorted() == numbers_below(size)

  var names = List.filled_by(size, index => "{index}")
  in_place(edit names, 5)
  expect names == indexes.map(index => "{index}")
}

test "another seed gives an unrelated order" {
  (first, second) = (order(70_000, 0), order(70_000, 1))
  expect numbers_below(70_000).count(at => first[at] == second[at]) < 10
}

test "in a large shuffle, a record's place says nothing of its old place or its neighbor's" {
  size = 160_000
  indexes = order(size, 11)
  var moves = [0; 400], neighbors = [0; 400], low_digits = [0; 400]
  for at in 1..size {
    moves[at * 20 / size * 20 + indexes[at] * 20 / size] += 1
    neighbors[indexes[at - 1] * 20 / size * 20 + indexes[at] * 20 / size] += 1
    low_digits[at * 20 / size * 20 + indexes[at] % 20] += 1
  }

  expect is_even(moves, 400) and is_even(neighbors, 400) and is_even(low_digits, 400)
}
