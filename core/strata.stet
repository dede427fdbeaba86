// The stratified split. Each category gets a deck with one card for each of its records, and as
// many cards for each part as its quota there. The decks are shuffled, and each record, in order,
// takes the next card from its category's deck.

import parallel
import ./buckets { Layout }
import ./census { Census, Labels, Rank, StripeSize, are_ranked, count_in }
import ./decks { are_quotas, is_deck, shuffle_deck }
import ./narrow { Narrow, can_number, widened }
import ./proofs/sort_lemmas { having }
import ./quotas { Shares, allot, is_within_one }
import ./splits { Assignment, Split, are_parts }
import ./streams { Stream }

part proofs/strata

// Cards are prefetched this many at a time.
const prefetch_count = 256

// How many of the first `end` records are of this category, and go to this part.
pub spec fn count_going<K: Key>(
  categories: [K],
  part_of: [Int],
  name: K,
  part: Int,
  end: Int,
) -> Int {
  require 0 <= end <= categories.size, categories.size == part_of.size

  range_list(0, end).count(index => categories[index] == name and part_of[index] == part)
}

// Whether `part_of` gives each record a part, and each category's count in each part is less than
// one from its exact share.
pub spec fn is_stratified<K: Key>(part_of: [Int], categories: [K], shares: [Int]) -> Bool {
  part_of.size == categories.size
    and (every part in part_of { 0 <= part < shares.size })
    and every name in categories {
      every part, share in shares {
        is_within_one(
          count_going(categories, part_of, name, part, categories.size),
          count_in(categories, name),
          share,
          shares.sum(),
        )
      }
    }
}

// Whether each list's count of each category's indexes is less than one from its exact share.
pub spec fn keep_proportions<K: Key>(lists: [[Int]], categories: [K], shares: [Int]) -> Bool {
  lists.size == shares.size and every name in categories {
    every part, indexes in lists {
      is_within_one(
        indexes.count(index => categories.get(index) == name),
        count_in(categories, name),
        shares[part],
        shares.sum(),
      )
    }
  }
}

pub fn split<T: Copy + Owned, K: Key + Copy>(
  categories: [K],
  shares: Shares,
  stream: Stream,
  stripe_size: StripeSize,
  record_at: pure fn(Int) -> T,
) -> Split<T> {
  spec records = range_list(0, categories.size).map(index => record_at(index))
  claim result.parts.size == shares.amounts.size
    and are_parts(result.parts, records, result.part_of)
  claim is_stratified(result.part_of, categories, shares.amounts)

  if can_number<u8>(shares.amounts.size) {
    draw_parts<K, u8>(categories, shares, stream, stripe_size).split(record_at)
  } else {
    draw_parts<K, u32>(categories, shares, stream, stripe_size).split(record_at)
  }
}

fn draw_parts<K: Key + Copy, Part: Narrow>(
  categories: [K],
  shares: Shares,
  stream: Stream,
  stripe_size: StripeSize,
) -> Assignment<Part> {
  claim is_stratified(widened(result.part_of), categories, shares.amounts)
  claim result.has_sizes(shares.amounts.size)

  census = Census.of(categories, stripe_size)
  deck_bounds = running_totals(census.sizes)
  quotas = allot(census.sizes, shares, stream.child(0))

  cards = shuffled_decks<Part>(quotas, deck_bounds, stream.child(1))
  parts = deal_cards(census, categories, stripe_size, cards, deck_bounds)
  proof quotas_are_met(
    categories,
    census.names.all,
    widened(parts),
    widened(cards),
    deck_bounds,
    quotas,
    shares.amounts.size,
  )
  proof stratifies(categories, census.names.all, widened(parts), quotas, shares.amounts)
  prove every part in 0..shares.amounts.size {
    widened(parts).count_of(part) == column_sum(quotas, part)
  } by {
    sizes_add_up(categories, census.names.all, widened(parts), quotas, shares.amounts.size, part)
  }

  Assignment { part_of: parts, sizes: column_sums(quotas, shares.amounts.size) }
}

fn column_sums(rows: [List<Int>], columns: Size) -> List<Int> {
  claim result.size == columns and every column, sum in result { sum == column_sum(rows, column) }

  var sums = List.filled(columns, 0)
  for row in rows {
    for at, count in row { sums[at] += count }
  }

  sums
}

// Returns the card that each record draws.
fn deal_cards<K: Key + Copy, Part: Narrow>(
  census: Census<K>,
  categories: [K],
  stripe_size: StripeSize,
  cards: [Part],
  bounds: [Int],
) -> List<Part> {
  spec is_ready = census.has_ranks(categories, stripe_size)
    and census.names.all.all_distinct(name => name)
    and census.names.all.size < bounds.size
  claim result.size == categories.size
  claim if is_ready {
    have_drawn(widened(result), 0, categories, census.names.all, widened(cards), bounds)
  }

  var parts = List.filled(categories.size, Part.narrowed(0))
  parallel.each_index(categories.size.ceil_div(stripe_size), stripe => {
    invariant if is_ready {
      have_drawn(
        widened(parts[..min(stripe * stripe_size, parts.size)]),
        0,
        categories,
        census.names.all,
        widened(cards),
        bounds,
      )
    }

    spec start = stripe * stripe_size
    spec earlier = widened(parts[..start])
    edit drawn = parts.chunk_up_to(stripe, stripe_size)
    deal_stripe(census.labels[stripe], census.ranks[stripe], cards, bounds, edit drawn)
    proof if is_ready {
      stripe_has_drawn(
        census.labels[stripe].all(),
        census.ranks[stripe],
        widened(drawn),
        earlier,
        categories,
        census.names.all,
        widened(cards),
        bounds,
      )
    }
  })

  parts
}

fn deal_stripe<Part: Narrow>(
  labels: Labels,
  ranks: [Rank],
  cards: [Part],
  bounds: [Int],
  edit drawn: [Part],
) {
  claim are_next_cards(widened(drawn), labels.all(), first_cards(ranks, bounds), widened(cards))

  var next_card = ranks.map(rank => bounds[rank.number] + rank.earlier)
  prove next_card == first_cards(ranks, bounds)
  draw_cards(labels.narrow, edit next_card, cards, edit drawn[..labels.narrow.size])
  spec after_narrow = next_card
  draw_cards(labels.wide, edit next_card, cards, edit drawn[labels.narrow.size..])
  proof next_cards_join(
    widened(drawn[..labels.narrow.size]),
    widened(labels.narrow),
    widened(drawn[labels.narrow.size..]),
    widened(labels.wide),
    first_cards(ranks, bounds),
    after_narrow,
    widened(cards),
  )
  prove labels.all() == widened(labels.narrow) + widened(labels.wide)
}

// Gives each record the next card for its label. A rare category's cards are seldom still in cache,
// so it finds and prefetches many cards before it reads any.
fn draw_cards<Label: Narrow, Part: Narrow>(
  labels: [Label],
  edit next_card: [Int],
  cards: [Part],
  edit drawn: [Part],
) {
  require drawn.size == labels.size
  claim are_next_cards(widened(drawn), widened(labels), old next_card, widened(cards))
  claim has_moved_on(next_card, old next_card, widened(labels))

  var places = [0; prefetch_count]
  for start in 0..labels.size by prefetch_count {
    spec done = min(start, labels.size)

    invariant are_next_cards(
      widened(drawn[..done]),
      widened(labels[..done]),
      old next_card,
      widened(cards),
    )
    invariant has_moved_on(next_card, old next_card, widened(labels[..done]))

    upcoming = labels[start..].first_items(prefetch_count)
    for at, label in upcoming {
      invariant has_moved_on(next_card, old next_card, widened(labels[..start + at]))
      invariant every earlier in 0..at {
        own = labels[start + earlier].widened()
        0 <= own < next_card.size
          and places[earlier]
            == (old next_card)[own] + widened(labels[..start + earlier]).count_of(own)
      }

      place = next_card[label.widened()]
      next_card[label.widened()] = place + 1
      cards.prefetch(place)
      places[at] = place
    }

    for at, edit card in drawn[start..start + upcoming.size] {
      invariant are_next_cards(
        widened(drawn[..start + at]),
        widened(labels[..start + at]),
        old next_card,
        widened(cards),
      )

      card = copy cards[places[at]]
    }
  }
}

// Returns the categories' decks, one after another.
fn shuffled_decks<Part: Narrow>(quotas: [List<Int>], bounds: [Int], stream: Stream) -> List<Part> {
  spec is_ready = bounds.size == quotas.size + 1
    and bounds[0] == 0
    and every category, counts in quotas {
      are_quotas(counts, bounds[category + 1] - bounds[category])
    }

  claim if is_ready { are_decks(widened(result), bounds, quotas, quotas.size) }

  var cards = List.filled(bounds[quotas.size], Part.narrowed(0))
  spec var filled = widened(cards[..0])

  // allow(slow-guard): it checks the bounds once, and there is only one for each category.
  parallel.parts(edit cards, bounds, (category, edit deck) => {
    invariant if is_ready {
      bounds[category] <= cards.size and widened(cards[..bounds[category]]) == filled
    }

    shuffle_deck(edit deck, quotas[category], stream.child(category), Layout.for_size(deck.size))
    proof if is_ready { next_deck(filled, widened(deck), bounds, quotas, category) }
    spec filled = filled + widened(deck)
  })

  cards
}

// Returns 0, and then the total after each size.
fn running_totals(sizes: [Size]) -> List<Int> {
  claim result.size == sizes.size + 1
    and result[0] == 0
    and every at, size in sizes { result[at + 1] == result[at] + size }

  var totals = List.filled(sizes.size + 1, 0)
  for at, size in sizes { totals[at + 1] = totals[at] + size }
  totals
}
