// Vector code tests many records at once, and sets a bit for each that needs more work.

import masks

pub spec fn is_marked(marks: [u64], at: Int) -> Bool {
  0 <= at < 64 * marks.size and has_bit(marks[at / 64], at % 64)
}

// Passes `visit` the number of each bit that's set, in order.
pub inline fn each_mark(marks: [u64], visit: fn(Int)) {
  for number, word in marks {
    var left = word
    while left != 0 {
      invariant every bit in 0..64 {
        has_bit(left, bit) == (has_bit(word, bit) and bit >= masks.first_set_bit(left))
      }

      visit(64 * number + masks.first_set_bit(left))
      left = masks.clear_first_set_bit(left)
    }
  }
}
