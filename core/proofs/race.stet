// Terms and lemmas for proving that the winners have valid, positive weights.

part of race

proof fn valid_by_stripes(weights: [F64], count: Int, stripe_size: Int) {
  require count >= 0,
    stripe_size > 0,
    every number in 0..count {
      are_valid(weights, number * stripe_size, min((number + 1) * stripe_size, weights.size))
    }

  claim are_valid(weights, 0, min(count * stripe_size, weights.size))

  if count > 0 { valid_by_stripes(weights, count - 1, stripe_size) }
}

proof fn drawn_by_stripes<T: Owned>(
  stripes: [Piles<Finisher<T>>],
  records: [T],
  weights: [F64],
  stripe_size: Int,
) {
  require stripe_size > 0,
    records.size == weights.size,
    every number, stripe in stripes {
      start = number * stripe_size
      start <= weights.size
        and is_drawn_from(
          records_of(stripe.ledger.dealt),
          with_weight(records, weights, start, min(start + stripe_size, weights.size)),
        )
    }

  claim is_drawn_from(
    records_of(all_dealt(stripes)),
    with_weight(records, weights, 0, min(stripes.size * stripe_size, weights.size)),
  )

  if stripes.size > 0 {
    earlier = stripes[..stripes.size - 1]
    last = stripes[stripes.size - 1]
    start = earlier.size * stripe_size
    end = min(start + stripe_size, weights.size)
    drawn_by_stripes(earlier, records, weights, stripe_size)
    counting.drawn_together(
      records_of(all_dealt(earlier)),
      with_weight(records, weights, 0, start),
      records_of(last.ledger.dealt),
      with_weight(records, weights, start, end),
    )
    heats.with_weight_join(records, weights, 0, start, end)
  }
}
