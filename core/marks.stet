// Vector code tests many records at once, and sets a bit for each that needs more work.

import masks

// Passes `visit` the number of each bit that's set, in order.
pub inline fn each_mark(marks: [u64], visit: fn(Size)) {
  for number, word in marks {
    var left = word
    while left != 0 {
      visit(64 * number + masks.first_set_bit(left))
      left = masks.clear_first_set_bit(left)
    }
  }
}
