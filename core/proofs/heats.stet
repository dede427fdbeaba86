// Terms and lemmas for proving that only records with some weight are dealt, and none twice.

part of heats

// Whether a heat's indexes rise, stay between `start` and `end`, and all have some weight.
spec fn are_entered(indexes: [Int], size: Int, weights: [F64], start: Int, end: Int) -> Bool {
  0 <= size <= indexes.size and 0 <= start <= end <= weights.size and every at in 0..size {
    start <= indexes[at] < end
      and weights[indexes[at]] > 0.0
      and every earlier in 0..at { indexes[earlier] < indexes[at] }
  }
}

pub proof fn with_weight_join<T: Exact>(
  records: [T],
  weights: [F64],
  start: Int,
  middle: Int,
  end: Int,
) {
  require 0 <= start <= middle <= end <= weights.size, records.size == weights.size
  claim identical(
    with_weight(records, weights, start, end),
    with_weight(records, weights, start, middle) + with_weight(records, weights, middle, end),
  )

  range_list_join(start, middle, end)
}

pub proof fn drawn_with_weight<T: Exact>(drawn: [T], records: [T], weights: [F64]) {
  require records.size == weights.size

  spec drawable = with_weight(records, weights, 0, weights.size)

  require is_drawn_from(drawn, drawable)

  claim is_drawn_from(drawn, records)
  claim every record in drawn {
    any index in 0..records.size { identical(record, records[index]) and weights[index] > 0.0 }
  }

  prove every record in drawn {
    drawn.count_of(record) <= records.count_of(record) and any index in 0..records.size {
      identical(record, records[index]) and weights[index] > 0.0
    }
  } by {
    count_with_weight(records, weights, weights.size, record)
  }
}

proof fn count_with_weight<T: Exact>(records: [T], weights: [F64], end: Int, record: T) {
  require 0 <= end <= weights.size, records.size == weights.size

  spec count = with_weight(records, weights, 0, end).count_of(record)
  claim count <= records[..end].count_of(record)
  claim count == 0
    or any index in 0..end { identical(record, records[index]) and weights[index] > 0.0 }

  if end > 0 {
    count_with_weight(records, weights, end - 1, record)
    with_weight_join(records, weights, 0, end - 1, end)
  }
}

proof fn draw_later<T: Exact>(
  drawn: [T],
  records: [T],
  weights: [F64],
  start: Int,
  passed: Int,
  end: Int,
) {
  require 0 <= start <= passed <= end <= weights.size, records.size == weights.size
  require is_drawn_from(drawn, with_weight(records, weights, start, passed))
  claim is_drawn_from(drawn, with_weight(records, weights, start, end))

  with_weight_join(records, weights, start, passed, end)
}

proof fn draw_next<T: Exact>(
  drawn: [T],
  records: [T],
  weights: [F64],
  start: Int,
  passed: Int,
  index: Int,
) {
  require 0 <= start <= passed <= index < weights.size, records.size == weights.size
  require is_drawn_from(drawn, with_weight(records, weights, start, passed)), weights[index] > 0.0
  claim is_drawn_from(drawn + [records[index]], with_weight(records, weights, start, index + 1))

  draw_later(drawn, records, weights, start, passed, index)
  prove identical(
    with_weight(records, weights, start, index + 1),
    with_weight(records, weights, start, index) + [records[index]],
  )
  counting.drawn_together(
    drawn,
    with_weight(records, weights, start, index),
    [records[index]],
    [records[index]],
  )
}

// Whether no zero weight is marked, and nothing past the last weight.
spec fn marks_no_zero(marks: [u64], weights: [F64]) -> Bool {
  every number, word in marks { marks_no_zero_from(word, weights, 64 * number) }
}

spec fn marks_no_zero_from(word: u64, weights: [F64], start: Int) -> Bool {
  every bit in 0..64 {
    if has_bit(word, bit) {
      0 <= start + bit < weights.size and weights[start + bit] != 0.0
    }
  }
}
