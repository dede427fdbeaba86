fn agrees_with_plain_sort(times: [Int], earliest: Int, latest: Int, count: Size) -> Bool {
  finishers = List.filled_by(times.size, index => Finisher { time: times[index], index })
  var out = List.filled(count, -1)
  rank(finishers.chunks(7).list(), earliest, latest, edit out)
  out == finishers.sorted_by(finisher => finisher.time).map(finisher => finisher.index)[..count]
}

test "any times are sorted for any range, and ties keep their order" (
  times: List<Int>,
  one: Int,
  other: Int,
) {
  count = each(0, times.size, 2 * times.size)
  expect agrees_with_plain_sort(times + times, min(one, other), max(one, other), count)
}

test "times that are spread, crowded, tied or as far apart as can be are sorted" {
  far = each(0, 1, 1 << 17, 1 << 40, Int.max_value())
  step = each(0, 1, 1000)
  times = List.filled_by(500, at => at * 7919 % 101 * step) + [far, -far - 1]
  expect agrees_with_plain_sort(times, -far - 1, far, each(1, 490, 502))
}

// Each finisher of the last cell has to move back past all of the earlier ones.
test "a cell that's in reverse order is sorted, on both sides of being crowded" {
  size = each(few - 1, few, few + 1)
  times = List.filled_by(30, at => -(at << 20)) + List.filled_by(size, at => 100 - at)
  expect agrees_with_plain_sort(times, -(30 << 20), 1 << 20, times.size)
}
