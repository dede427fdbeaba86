// Terms and lemmas for proving that only records with some weight are dealt, and none twice.

part of heats

// Whether a heat's indexes rise, stay between `start` and `end`, and all have some weight.
spec fn are_entered(indexes: [Int], size: Int, weights: [F64], start: Int, end: Int) -> Bool {
  0 <= size <= indexes.size and 0 <= start <= end <= weights.size and every at in 0..size {
    start <= indexes[at] < end
      and weights[indexes[at]] > 0.0
      and every earlier in 0..at { indexes[earlier] < indexes[at] }
  }
}

pub proof fn drawable_join(weights: [F64], start: Int, middle: Int, end: Int) {
  require 0 <= start <= middle <= end <= weights.size
  claim drawable(weights, start, end)
    == drawable(weights, start, middle) + drawable(weights, middle, end)

  range_list_join(start, middle, end)
}

pub proof fn drawn_with_weight(drawn: [Int], weights: [F64]) {
  require is_drawn_from(drawn, drawable(weights, 0, weights.size))
  claim is_drawn_from(drawn, range_list(0, weights.size))
  claim every index in drawn { 0 <= index < weights.size and weights[index] > 0.0 }

  prove every index in drawn {
    drawn.count_of(index) <= range_list(0, weights.size).count_of(index)
      and 0 <= index < weights.size
      and weights[index] > 0.0
  } by {
    list_lemmas.drawn_count(drawn, drawable(weights, 0, weights.size), index)
    list_lemmas.count_in_range(weights.size, index)
    count_drawable(weights, weights.size, index)
  }
}

proof fn count_drawable(weights: [F64], end: Int, index: Int) {
  require 0 <= end <= weights.size
  claim drawable(weights, 0, end).count_of(index) == Int(0 <= index < end and weights[index] > 0.0)

  if end > 0 { count_drawable(weights, end - 1, index) }
}

// The records at different indexes that have some weight are different records that have some.
pub proof fn picked_with_weight<T: Exact>(
  indexes: [Int],
  records: [T],
  weights: [F64],
  picked: [T],
) {
  require records.size == weights.size, are_at(picked, indexes, records)
  require is_drawn_from(indexes, drawable(weights, 0, weights.size))

  spec whole = with_weight(records, weights, 0, weights.size)
  claim is_drawn_from(picked, whole)

  prove every record in picked { picked.count_of(record) <= whole.count_of(record) } by {
    at_most_each_drawable(indexes, records, weights, record, records.size)
  }
}

proof fn at_most_each_drawable<T: Exact>(
  indexes: [Int],
  records: [T],
  weights: [F64],
  record: T,
  end: Int,
) {
  require is_drawn_from(indexes, drawable(weights, 0, weights.size))
  require 0 <= end <= records.size, records.size == weights.size
  claim leading_to(indexes, records, record, end)
    <= with_weight(records, weights, 0, end).count_of(record)

  if end > 0 {
    at_most_each_drawable(indexes, records, weights, record, end - 1)
    list_lemmas.one_more_index(indexes, records, record, end - 1)
    list_lemmas.drawn_count(indexes, drawable(weights, 0, weights.size), end - 1)
    count_drawable(weights, weights.size, end - 1)
    drawable_join(weights, 0, end - 1, end)
  }
}

proof fn draw_later(drawn: [Int], weights: [F64], start: Int, passed: Int, end: Int) {
  require 0 <= start <= passed <= end <= weights.size
  require is_drawn_from(drawn, drawable(weights, start, passed))
  claim is_drawn_from(drawn, drawable(weights, start, end))

  drawable_join(weights, start, passed, end)
}

proof fn draw_next(drawn: [Int], weights: [F64], start: Int, passed: Int, index: Int) {
  require 0 <= start <= passed <= index < weights.size
  require is_drawn_from(drawn, drawable(weights, start, passed)), weights[index] > 0.0
  claim is_drawn_from(drawn + [index], drawable(weights, start, index + 1))

  draw_later(drawn, weights, start, passed, index)
  list_lemmas.drawn_together(drawn, drawable(weights, start, index), [index], [index])
}

// Whether no zero weight is marked, and nothing past the last weight.
spec fn marks_no_zero(marks: [u64], weights: [F64]) -> Bool {
  every number, word in marks { marks_no_zero_from(word, weights, 64 * number) }
}

spec fn marks_no_zero_from(word: u64, weights: [F64], start: Int) -> Bool {
  every bit in 0..64 {
    if has_bit(word, bit) {
      0 <= start + bit < weights.size and weights[start + bit] != 0.0
    }
  }
}
