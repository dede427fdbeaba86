// Sums up a large outcome in one number, so that a test can record it. Every recorded fingerprint
// follows from this file.

pub type Fingerprint { pub readonly hash: u64 }

pub fn Fingerprint.new() -> Fingerprint { Fingerprint { hash: 0 } }

pub fn Fingerprint.add(edit self, numbers: [Int]) {
  for number in numbers { @hash = @hash *% 1_000_003 +% u64(number) }
}

// Adds the size first, so that it matters where one list ends and the next begins.
pub fn Fingerprint.add_with_size(edit self, numbers: [Int]) {
  @add([numbers.size])
  @add(numbers)
}

// Returns the fingerprint of these lists' numbers, taken as one list.
pub fn fingerprint(lists: [List<Int>]) -> u64 {
  var print = Fingerprint.new()
  for numbers in lists { print.add(numbers) }
  print.hash
}
