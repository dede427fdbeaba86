// The stratified split. Each category gets a deck with one card for each of its records, and as
// many cards for each part as its quota there. The decks are shuffled, and each record, in order,
// takes the next card from its category's deck.

import parallel
import ./buckets { Layout }
import ./grouping { BlockSize, group, max_block_size }
import ./quotas { Shares, allot }
import ./streams { Stream }

// How the work is shared out, which doesn't affect the outcome. A stripe numbers its categories
// with a u32.
pub data Pieces { stripe_size: Int where 1 <= it <= 1 << 32, block_size: BlockSize }

// There are few stripes, since one thread has to merge the categories that they find.
pub fn Pieces.for_size(size: Size) -> Pieces {
  Pieces { stripe_size: size.ceil_div(64).clamp(1 << 16, 1 << 32), block_size: max_block_size }
}

// One category's records within one stripe.
data Tally { first_index: Size, count: Size }

// Where a tally's records come among all of their category's.
data Rank { category: Size, earlier: Size }

// Returns the indexes of each part's records, in ascending order.
pub fn split<K: Key + Copy>(
  categories: [K],
  shares: Shares,
  stream: Stream,
  pieces: Pieces,
) -> List<List<Int>> {
  claim result.size == shares.amounts.size

  // A record's label is first its category's number within its stripe, and then its part.
  var labels = List<u32>.filled(categories.size, 0)
  stripe_size = pieces.stripe_size
  var tallies = List.filled(categories.size.ceil_div(stripe_size), List<Tally>())
  parallel.each_index(tallies.size, stripe => {
    tallies[stripe] =
      tally(categories, stripe * stripe_size, edit labels.chunk_up_to(stripe, stripe_size))
  })

  (sizes, ranks) = merge(categories, tallies)
  deck_bounds = running_totals(sizes)
  cards = shuffled_decks(allot(sizes, shares, stream.child(0)), deck_bounds, stream.child(1))
  labels.parallel_chunks(stripe_size, (start, edit stripe) => {
    var next_card =
      ranks[start / stripe_size].map(rank => deck_bounds[rank.category] + rank.earlier)
    for edit label in stripe {
      at = next_card[label]
      next_card[label] = at + 1
      label = cards[at]
    }
  })

  indexes_by_part(labels, shares.amounts.size, pieces.block_size)
}

// Counts the categories of the stripe at `start`, and labels each record with its tally's number.
fn tally<K: Key + Copy>(categories: [K], start: Size, edit labels: [u32]) -> List<Tally> {
  var numbers = Map<K, u32>(), tallies = List<Tally>()
  for offset, category in categories[start..start + labels.size] {
    number = numbers.get_or_insert(category, u32(tallies.size))
    if Int(number) == tallies.size {
      tallies.push(Tally { first_index: start + offset, count: 0 })
    }

    tallies[number].count += 1
    labels[offset] = number
  }

  tallies
}

// Returns each category's size, and each tally's rank. Categories are numbered as they first
// appear, so the outcome doesn't depend on their names, types or hashes.
fn merge<K: Key + Copy>(categories: [K], stripes: [List<Tally>]) -> (List<Size>, List<List<Rank>>) {
  var numbers = Map<K, Size>(), sizes = List<Size>(), ranks = List<List<Rank>>()
  for tallies in stripes {
    var stripe_ranks = List<Rank>()
    for each_tally in tallies {
      category = numbers.get_or_insert(categories[each_tally.first_index], sizes.size)
      if category == sizes.size { sizes.push(0) }
      stripe_ranks.push(Rank { category, earlier: sizes[category] })
      sizes[category] += each_tally.count
    }

    ranks.push(stripe_ranks)
  }

  (sizes, ranks)
}

// Returns the categories' decks, one after another.
fn shuffled_decks(quotas: [List<Int>], bounds: [Int], stream: Stream) -> List<u32> {
  var cards = List<u32>.filled(bounds[quotas.size], 0)

  // allow(slow-guard): it checks the bounds once, and there is only one for each category.
  parallel.parts(edit cards, bounds, (category, edit deck) => {
    buckets.shuffle_deck(
      edit deck,
      quotas[category],
      stream.child(category),
      Layout.for_size(deck.size),
    )
  })

  cards
}

fn indexes_by_part(parts: [u32], part_count: Size, block_size: BlockSize) -> List<List<Int>> {
  claim result.size == part_count

  blocks = parallel.filled_by(parts.size.ceil_div(block_size), number => {
    group(parts.chunk_up_to(number, block_size), part_count)
  })

  parallel.filled_by(part_count, part => {
    bounds = running_totals(blocks.map(block => block.offsets_of(part).size))
    var indexes = List.filled(bounds[blocks.size], 0)

    // allow(slow-guard): it checks the bounds once, and there is only one for each block.
    parallel.parts(edit indexes, bounds, (number, edit run) => {
      for at, offset in blocks[number].offsets_of(part) { run[at] = number * block_size + offset }
    })

    indexes
  })
}

// Returns 0, and then the total after each size.
fn running_totals(sizes: [Size]) -> List<Int> {
  var totals = List.filled(sizes.size + 1, 0)
  for at, size in sizes { totals[at + 1] = totals[at] + size }
  totals
}
