// The stratified split. Each category gets a deck with one card for each of its records, and as
// many cards for each part as its quota there. The decks are shuffled, and each record, in order,
// takes the next card from its category's deck.

import parallel
import ./buckets { Layout }
import ./census { Census, StripeSize }
import ./narrow { Narrow }
import ./partition { Rounds, partition }
import ./quotas { Shares, allot }
import ./streams { Stream }

const batch_size = 256

// Returns each part's records, in their original order.
pub fn split<T: Copy + Owned, K: Key + Copy>(
  categories: [K],
  shares: Shares,
  stream: Stream,
  stripe_size: StripeSize,
  record_at: pure fn(Int) -> T,
) -> List<List<T>> {
  claim result.size == shares.amounts.size

  rounds = Rounds.for_parts(shares.amounts.size)
  if shares.amounts.size <= 256 {
    (parts, sizes) = draw_parts<K, u8>(categories, shares, stream, stripe_size)
    partition(parts, sizes, rounds, record_at)
  } else {
    (parts, sizes) = draw_parts<K, u32>(categories, shares, stream, stripe_size)
    partition(parts, sizes, rounds, record_at)
  }
}

// Returns each record's part, and each part's size.
fn draw_parts<K: Key + Copy, Card: Narrow>(
  categories: [K],
  shares: Shares,
  stream: Stream,
  stripe_size: StripeSize,
) -> (List<Card>, List<Int>) {
  census = Census.of(categories, stripe_size)
  deck_bounds = running_totals(census.sizes)
  quotas = allot(census.sizes, shares, stream.child(0))
  cards = shuffled_decks<Card>(quotas, deck_bounds, stream.child(1))
  var parts = List.filled(categories.size, Card.narrowed(0))
  parts.parallel_chunks(stripe_size, (start, edit drawn) => {
    labels = census.labels[start / stripe_size]
    var next_card =
      census.ranks[start / stripe_size].map(rank => deck_bounds[rank.category] + rank.earlier)
    draw_cards(labels.narrow, edit next_card, cards, edit drawn[..labels.narrow.size])
    draw_cards(labels.wide, edit next_card, cards, edit drawn[labels.narrow.size..])
  })

  var part_sizes = List.filled(shares.amounts.size, 0)
  for counts in quotas {
    for part, count in counts { part_sizes[part] += count }
  }

  (parts, part_sizes)
}

// Gives each record the next card for its label. A rare category's cards are seldom still in cache,
// so it finds and prefetches a batch of cards before it reads any.
fn draw_cards<Label: Narrow, Card: Narrow>(
  labels: [Label],
  edit next_card: [Int],
  cards: [Card],
  edit drawn: [Card],
) {
  require drawn.size == labels.size

  var places = [0; batch_size]
  for start in 0..labels.size by batch_size {
    batch = labels[start..].first_items(batch_size)
    for at, label in batch {
      place = next_card[label.widened()]
      next_card[label.widened()] = place + 1
      cards.prefetch(place)
      places[at] = place
    }

    for at, edit card in drawn[start..start + batch.size] { card = copy cards[places[at]] }
  }
}

// Returns the categories' decks, one after another.
fn shuffled_decks<Card: Narrow>(quotas: [List<Int>], bounds: [Int], stream: Stream) -> List<Card> {
  var cards = List.filled(bounds[quotas.size], Card.narrowed(0))

  // allow(slow-guard): it checks the bounds once, and there is only one for each category.
  parallel.parts(edit cards, bounds, (category, edit deck) => {
    buckets.shuffle_deck(
      edit deck,
      quotas[category],
      stream.child(category),
      Layout.for_size(deck.size),
    )
  })

  cards
}

// Returns 0, and then the total after each size.
fn running_totals(sizes: [Size]) -> List<Int> {
  var totals = List.filled(sizes.size + 1, 0)
  for at, size in sizes { totals[at + 1] = totals[at] + size }
  totals
}
