// Terms and lemmas for proving that the shuffle and the sample lose and repeat nothing.

part of buckets

// Whether each stripe's piles are whole, when the list holds these records.
spec fn are_dealt<T: Owned>(stripes: [Piles<T>], records: [T], layout: Layout) -> Bool {
  every number, stripe in stripes {
    start = number * layout.stripe_size
    0 <= start <= records.size
      and stripe.ledger.piles.size == layout.bucket_count()
      and stripe.is_whole()
      and identical(
        stripe.ledger.home,
        records[start..min(start + layout.stripe_size, records.size)],
      )
  }
}

// Whether each stripe that starts in `back` finds its home there.
spec fn are_at_home<T: Owned>(
  stripes: [Piles<T>],
  back: [T],
  back_start: Int,
  layout: Layout,
) -> Bool {
  every number, stripe in stripes {
    at = number * layout.stripe_size - back_start
    stripe.is_whole()
      and stripe.ledger.piles.size == layout.bucket_count()
      and if 0 <= at <= back.size { begins(back[at..], stripe.ledger.home) }
  }
}

// Whether the list starts with this many buckets, and is as it was after them.
spec fn is_collected<T: Owned>(records: [T], was: [T], stripes: [Piles<T>], buckets: Int) -> Bool {
  end = gathered_below(stripes, buckets).size
  end <= records.size
    and records.size == was.size
    and is_permutation(records[..end], gathered_below(stripes, buckets))
    and identical(records[end..], was[end..])
}

spec fn are_marked_below(marks: [u64], buckets: [u16], limit: u16, end: Int) -> Bool {
  end <= buckets.size and every number, word in marks {
    every bit in 0..64 {
      at = 64 * number + bit
      has_bit(word, bit) == (at < end and buckets[at] < limit)
    }
  }
}
