// Shuffles a split's decks, which have many equal cards. A card is the number of a part.

import parallel
import ./buckets { Layout, bucket_stream, each_piece, shuffle }
import ./fisher_yates
import ./narrow { Narrow, widened }
import ./streams { Stream }

part proofs/decks

// Fills the deck with `quotas[0]` zeros, `quotas[1]` ones and so on, in the order that `shuffle`
// would give. Equal cards needn't be dealt, so it only counts how many go to each bucket.
pub fn shuffle_deck<Part: Narrow>(
  edit deck: [Part],
  quotas: [Int],
  stream: Stream,
  layout: Layout,
) {
  spec is_ready = are_quotas(quotas, old deck.size)
  claim if is_ready { is_deck(widened(deck), quotas) }

  // With this many kinds of card, the counts would be more work than the cards.
  if layout.bucket_bits == 0 or quotas.size > layout.bucket_size(deck.size) {
    fill_deck(edit deck, quotas)
    spec unshuffled = deck
    shuffle(edit deck, stream, layout)
    proof if is_ready { reordered_deck(deck, unshuffled, quotas) }
    return
  }

  stretches = stretches_of(quotas, layout.stripe_size)
  tallies = parallel.map(stretches, stretch => count_buckets(stretch, stream, layout))
  var bounds = List.filled(layout.bucket_count() + 1, 0)
  for bucket in 0..layout.bucket_count() {
    invariant every earlier in 0..=bucket { bounds[earlier] == cards_below(tallies, earlier) }

    proof next_bucket(tallies, bucket, 0)
    bounds[bucket + 1] = bounds[bucket] + tallies.sum(tally => tally.counts[bucket])
  }

  spec var filled = widened(deck[..0])

  // allow(slow-guard): it checks the bounds once, and there is only one for each bucket.
  parallel.parts(edit deck, bounds, (bucket, edit cards) => {
    invariant bounds[bucket] <= deck.size and widened(deck[..bounds[bucket]]) == filled
    invariant every card in filled { 0 <= card < quotas.size }
    invariant every kind in 0..quotas.size {
      filled.count_of(kind) == kind_below(tallies, bucket, kind)
    }

    proof next_bucket(tallies, bucket, 0)
    fill_bucket(edit cards, tallies, bucket, quotas.size, bucket_stream(stream, bucket))
    prove every kind in 0..quotas.size {
      (filled + widened(cards)).count_of(kind) == kind_below(tallies, bucket + 1, kind)
    } by {
      next_bucket(tallies, bucket, kind)
    }

    spec filled = filled + widened(cards)
  })

  proof all_buckets(tallies, stretches, layout.bucket_count(), 0)
  prove every kind in 0..quotas.size {
    kind_below(tallies, layout.bucket_count(), kind) == size_of_kind(stretches, kind)
  } by {
    all_buckets(tallies, stretches, layout.bucket_count(), kind)
  }
}

pub spec fn are_quotas(quotas: [Int], size: Int) -> Bool {
  quotas.sum() == size and every quota in quotas { quota >= 0 }
}

// Whether the cards are `quotas[0]` zeros, `quotas[1]` ones and so on, in any order.
pub spec fn is_deck(cards: [Int], quotas: [Int]) -> Bool {
  (every card in cards { 0 <= card < quotas.size })
    and every kind, quota in quotas { cards.count_of(kind) == quota }
}

// Lays out each kind's cards in turn.
fn fill_deck<Part: Narrow>(edit deck: [Part], quotas: [Int]) {
  claim if quotas.sum() == deck.size { is_deck(widened(deck), quotas) }

  var filled = 0
  for kind, quota in quotas {
    invariant filled == quotas[..kind].sum() and 0 <= filled <= deck.size
    invariant is_deck(widened(deck[..filled]), quotas[..kind])

    spec earlier = widened(deck[..filled])
    deck[filled..filled + quota].fill(Part.narrowed(kind))
    prove widened(deck[..filled + quota]) == earlier + widened(deck[filled..filled + quota])
    filled += quota
  }
}

// Some equal cards that are next to each other in an unshuffled deck.
data Stretch { kind: Int, start: Size, size: Size }

fn stretches_of(quotas: [Int], longest: Size) -> List<Stretch> {
  require longest > 0

  spec is_ready = every quota in quotas { quota >= 0 }
  claim every stretch in result { 0 <= stretch.kind < quotas.size }
  claim if is_ready { result.sum(stretch => stretch.size) == quotas.sum() }
  claim if is_ready {
    every kind, quota in quotas { size_of_kind(result, kind) == quota }
  }

  var stretches = List<Stretch>(), end = 0
  for kind, quota in quotas {
    invariant if is_ready {
      stretches.sum(stretch => stretch.size) == quotas[..kind].sum()
    }

    invariant if is_ready {
      every other, wanted in quotas {
        size_of_kind(stretches, other) == if other < kind { wanted } else { 0 }
      }
    }

    for dealt in 0..quota by longest {
      invariant if is_ready {
        stretches.sum(stretch => stretch.size) == quotas[..kind].sum() + min(dealt, quota)
      }

      invariant if is_ready {
        every other, wanted in quotas {
          size_of_kind(stretches, other)
            == if other < kind { wanted } else if other == kind { min(dealt, quota) } else { 0 }
        }
      }

      stretches.push(Stretch { kind, start: end + dealt, size: min(longest, quota - dealt) })
    }

    end += quota
  }

  stretches
}

// How many of a stretch's cards go to each bucket.
data Tally { kind: Int, counts: List<Int> }

fn count_buckets(stretch: Stretch, stream: Stream, layout: Layout) -> Tally {
  claim result.kind == stretch.kind and result.counts.size == layout.bucket_count()
  claim result.counts.sum() == stretch.size

  var counts = List.filled(layout.bucket_count(), 0)
  each_piece(stream, layout, stretch.start, stretch.size, (offset, buckets) => {
    invariant counts.sum() == min(offset, stretch.size)

    for at, bucket in buckets {
      invariant counts.sum() == offset + at

      counts[bucket] += 1
    }
  })

  Tally { kind: stretch.kind, counts }
}

// Gives a bucket its cards, shuffled.
fn fill_bucket<Part: Narrow>(
  edit cards: [Part],
  tallies: [Tally],
  bucket: Size,
  kinds: Size,
  choices: Stream,
) {
  claim if cards.size == cards_in(tallies, bucket) {
    (every card in widened(cards) { 0 <= card < kinds }) and every kind in 0..kinds {
      widened(cards).count_of(kind) == kind_in(tallies, bucket, kind)
    }
  }

  var quotas = List.filled(kinds, 0)
  for at, tally in tallies {
    invariant quotas.sum() == cards_in(tallies[..at], bucket)
    invariant every kind, quota in quotas { quota == kind_in(tallies[..at], bucket, kind) }

    quotas[tally.kind] += tally.counts[bucket]
  }

  fill_deck(edit cards, quotas)
  spec unshuffled = cards
  fisher_yates.shuffle(edit cards, choices)
  proof if cards.size == quotas.sum() { reordered_deck(cards, unshuffled, quotas) }
}
