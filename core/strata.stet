// The stratified split. Each category gets a deck with one card for each of its records, and as
// many cards for each part as its quota there. The decks are shuffled, and each record, in order,
// takes the next card from its category's deck.

import parallel
import ./buckets { Layout }
import ./narrow { Narrow }
import ./partition { Rounds, partition }
import ./quotas { Shares, allot }
import ./streams { Stream }

// How the work is shared out, which doesn't affect the outcome. A stripe numbers its categories
// with a u32.
pub data Pieces { stripe_size: Int where 1 <= it <= 1 << 32 }

// There are few stripes, since one thread has to merge the categories that they find.
pub fn Pieces.for_size(size: Size) -> Pieces {
  Pieces { stripe_size: size.ceil_div(64).clamp(1 << 16, 1 << 32) }
}

// One category's records within one stripe.
data Tally { first_index: Size, count: Size }

// Where a tally's records come among all of their category's.
data Rank { category: Size, earlier: Size }

// Returns each part's records, in their original order.
pub fn split<T: Copy + Owned, K: Key + Copy>(
  categories: [K],
  shares: Shares,
  stream: Stream,
  pieces: Pieces,
  record_at: pure fn(Int) -> T,
) -> List<List<T>> {
  tested claim result.size == shares.amounts.size

  rounds = Rounds.for_parts(shares.amounts.size)
  if shares.amounts.size <= 256 {
    (parts, sizes) = draw_parts<K, u8>(categories, shares, stream, pieces)
    partition(parts, sizes, rounds, record_at)
  } else {
    (parts, sizes) = draw_parts<K, u32>(categories, shares, stream, pieces)
    partition(parts, sizes, rounds, record_at)
  }
}

// Returns each record's part, and each part's size.
fn draw_parts<K: Key + Copy, Card: Narrow>(
  categories: [K],
  shares: Shares,
  stream: Stream,
  pieces: Pieces,
) -> (List<Card>, List<Int>) {
  // A record's label is its category's number within its stripe.
  var labels = List<u32>.filled(categories.size, 0)
  stripe_size = pieces.stripe_size
  var tallies = List.filled(categories.size.ceil_div(stripe_size), List<Tally>())
  parallel.each_index(tallies.size, stripe => {
    tallies[stripe] =
      tally(categories, stripe * stripe_size, edit labels.chunk_up_to(stripe, stripe_size))
  })

  (sizes, ranks) = merge(categories, tallies)
  deck_bounds = running_totals(sizes)
  quotas = allot(sizes, shares, stream.child(0))
  cards = shuffled_decks<Card>(quotas, deck_bounds, stream.child(1))
  var parts = List.filled(categories.size, Card.narrowed(0))
  parts.parallel_chunks(stripe_size, (start, edit stripe) => {
    var next_card =
      ranks[start / stripe_size].map(rank => deck_bounds[rank.category] + rank.earlier)
    for offset, label in labels[start..start + stripe.size] {
      at = next_card[label]
      next_card[label] = at + 1
      stripe[offset] = cards[at]
    }
  })

  var part_sizes = List.filled(shares.amounts.size, 0)
  for counts in quotas {
    for part, count in counts { part_sizes[part] += count }
  }

  (parts, part_sizes)
}

// Counts the categories of the stripe at `start`, and labels each record with its tally's number.
fn tally<K: Key + Copy>(categories: [K], start: Size, edit labels: [u32]) -> List<Tally> {
  var numbers = Map<K, u32>(), tallies = List<Tally>()
  for offset, category in categories[start..start + labels.size] {
    number = numbers.get_or_insert(category, u32(tallies.size))
    if Int(number) == tallies.size {
      tallies.push(Tally { first_index: start + offset, count: 0 })
    }

    tallies[number].count += 1
    labels[offset] = number
  }

  tallies
}

// Returns each category's size, and each tally's rank. Categories are numbered as they first
// appear, so the outcome doesn't depend on their names, types or hashes.
fn merge<K: Key + Copy>(categories: [K], stripes: [List<Tally>]) -> (List<Size>, List<List<Rank>>) {
  var numbers = Map<K, Size>(), sizes = List<Size>(), ranks = List<List<Rank>>()
  for tallies in stripes {
    var stripe_ranks = List<Rank>()
    for each_tally in tallies {
      category = numbers.get_or_insert(categories[each_tally.first_index], sizes.size)
      if category == sizes.size { sizes.push(0) }
      stripe_ranks.push(Rank { category, earlier: sizes[category] })
      sizes[category] += each_tally.count
    }

    ranks.push(stripe_ranks)
  }

  (sizes, ranks)
}

// Returns the categories' decks, one after another.
fn shuffled_decks<Card: Narrow>(quotas: [List<Int>], bounds: [Int], stream: Stream) -> List<Card> {
  var cards = List.filled(bounds[quotas.size], Card.narrowed(0))

  // allow(slow-guard): it checks the bounds once, and there is only one for each category.
  parallel.parts(edit cards, bounds, (category, edit deck) => {
    buckets.shuffle_deck(
      edit deck,
      quotas[category],
      stream.child(category),
      Layout.for_size(deck.size),
    )
  })

  cards
}

// Returns 0, and then the total after each size.
fn running_totals(sizes: [Size]) -> List<Int> {
  var totals = List.filled(sizes.size + 1, 0)
  for at, size in sizes { totals[at + 1] = totals[at] + size }
  totals
}
