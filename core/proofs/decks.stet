// Terms and lemmas for proving that a deck has its quotas.

part of decks

proof fn reordered_deck<Part: Narrow>(cards: [Part], earlier: [Part], quotas: [Int]) {
  require is_permutation(cards, earlier), is_deck(widened(earlier), quotas)
  claim is_deck(widened(cards), quotas)
}

spec fn size_of_kind(stretches: [Stretch], kind: Int) -> Int {
  stretches.sum(stretch => if stretch.kind == kind { stretch.size } else { 0 })
}

// The number of cards, or of one kind of card, in a bucket or in all that are below it.
spec fn cards_in(tallies: [Tally], bucket: Int) -> Int {
  tallies.sum(tally => tally.counts.get(bucket) else 0)
}

spec fn cards_below(tallies: [Tally], bucket: Int) -> Int {
  tallies.sum(tally => tally.counts.first_items(max(bucket, 0)).sum())
}

spec fn kind_in(tallies: [Tally], bucket: Int, kind: Int) -> Int {
  cards_in(tallies.filter(tally => tally.kind == kind), bucket)
}

spec fn kind_below(tallies: [Tally], bucket: Int, kind: Int) -> Int {
  cards_below(tallies.filter(tally => tally.kind == kind), bucket)
}

proof fn next_bucket(tallies: [Tally], bucket: Int, kind: Int) {
  require bucket >= 0
  claim cards_below(tallies, bucket + 1) == cards_below(tallies, bucket) + cards_in(tallies, bucket)
  claim kind_below(tallies, bucket + 1, kind)
    == kind_below(tallies, bucket, kind) + kind_in(tallies, bucket, kind)

  if tallies.size > 0 { next_bucket(tallies[..tallies.size - 1], bucket, kind) }
}

proof fn all_buckets(tallies: [Tally], stretches: [Stretch], count: Int, kind: Int) {
  require tallies.size == stretches.size,
    every at, tally in tallies {
      tally.kind == stretches[at].kind
        and tally.counts.size == count
        and tally.counts.sum() == stretches[at].size
    }

  claim cards_below(tallies, count) == stretches.sum(stretch => stretch.size)
  claim kind_below(tallies, count, kind) == size_of_kind(stretches, kind)
  claim cards_below(tallies, 0) == 0 and kind_below(tallies, 0, kind) == 0

  last = tallies.size - 1
  if last >= 0 { all_buckets(tallies[..last], stretches[..last], count, kind) }
}
