// Terms and lemmas for proving that the winners have valid, positive weights.

part of race

proof fn valid_by_stripes(weights: [F64], count: Int, stripe_size: Int) {
  require count >= 0,
    stripe_size > 0,
    every number in 0..count {
      are_valid(weights, number * stripe_size, min((number + 1) * stripe_size, weights.size))
    }

  claim are_valid(weights, 0, min(count * stripe_size, weights.size))

  if count > 0 { valid_by_stripes(weights, count - 1, stripe_size) }
}

proof fn drawn_by_stripes(stripes: [Piles<Finisher>], weights: [F64], stripe_size: Int) {
  require stripe_size > 0,
    every number, stripe in stripes {
      start = number * stripe_size
      start <= weights.size
        and is_drawn_from(
          indexes_of(stripe.ledger.dealt),
          drawable(weights, start, min(start + stripe_size, weights.size)),
        )
    }

  claim is_drawn_from(
    indexes_of(all_dealt(stripes)),
    drawable(weights, 0, min(stripes.size * stripe_size, weights.size)),
  )

  if stripes.size > 0 {
    earlier = stripes[..stripes.size - 1]
    last = stripes[stripes.size - 1]
    start = earlier.size * stripe_size
    end = min(start + stripe_size, weights.size)
    drawn_by_stripes(earlier, weights, stripe_size)
    list_lemmas.drawn_together(
      indexes_of(all_dealt(earlier)),
      drawable(weights, 0, start),
      indexes_of(last.ledger.dealt),
      drawable(weights, start, end),
    )
    heats.drawable_join(weights, 0, start, end)
  }
}
