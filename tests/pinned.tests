// Outcomes that users' experiments depend on. If one changes, undo the change to the code.

import shuffle

fn fingerprint(numbers: [Int]) -> u64 {
  var hash: u64 = 0
  for number in numbers { hash = hash *% 1_000_003 +% u64(number) }
  hash
}

test "a seed gives the order that it always has" {
  expect shuffle.order(10, 42) == [0, 2, 5, 3, 8, 7, 1, 6, 9, 4]
  expect fingerprint(shuffle.order(100_000, 42)) == 7114981222007091806
}
