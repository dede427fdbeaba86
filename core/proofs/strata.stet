// Terms and lemmas for proving that a split meets its quotas.

part of strata

pub proof fn indexes_keep_proportions<K: Key>(
  lists: [[Int]],
  categories: [K],
  shares: [Int],
  part_of: [Int],
) {
  require lists.size == shares.size, are_parts(lists, range_list(0, categories.size), part_of)
  require is_stratified(part_of, categories, shares)
  claim keep_proportions(lists, categories, shares)
  claim every indexes in lists {
    every at in 1..indexes.size { indexes[at - 1] < indexes[at] }
  }

  prove every name in categories {
    every part, indexes in lists {
      indexes.count(index => categories.get(index) == name)
        == count_going(categories, part_of, name, part, categories.size)
    }
  } by {
    indexes_going(categories, part_of, name, part, categories.size)
  }

  prove every part, indexes in lists {
    every at in 1..indexes.size { indexes[at - 1] < indexes[at] }
  } by {
    indexes_rise(part_of, part, categories.size)
  }
}

proof fn indexes_going<K: Key>(categories: [K], part_of: [Int], name: K, part: Int, end: Int) {
  require 0 <= end <= categories.size, categories.size == part_of.size
  claim having(range_list(0, end), part_of[..end], part)
      .count(index => categories.get(index) == name)
    == count_going(categories, part_of, name, part, end)

  if end > 0 { indexes_going(categories, part_of, name, part, end - 1) }
}

proof fn indexes_rise(part_of: [Int], part: Int, end: Int) {
  require 0 <= end <= part_of.size

  spec indexes = having(range_list(0, end), part_of[..end], part)
  claim every index in indexes { index < end }
  claim every at in 1..indexes.size { indexes[at - 1] < indexes[at] }

  if end > 0 { indexes_rise(part_of, part, end - 1) }
}

// Whether the records from `start` on have drawn these cards, each the next in its category's deck.
spec fn have_drawn<K: Key>(
  drawn: [Int],
  start: Int,
  categories: [K],
  names: [K],
  cards: [Int],
  bounds: [Int],
) -> Bool {
  0 <= start <= categories.size - drawn.size
    and names.size < bounds.size
    and every at, card in drawn {
      every category, name in names {
        if name == categories[start + at] {
          cards.get(bounds[category] + count_in(categories[..start + at], name)) == card
        }
      }
    }
}

// Whether each category's count in each part is its quota.
spec fn meets_quotas<K: Key>(
  categories: [K],
  names: [K],
  part_of: [Int],
  quotas: [[Int]],
  part_count: Int,
) -> Bool {
  part_of.size == categories.size
    and quotas.size == names.size
    and names.all_distinct(name => name)
    and (every category in categories { names.has(category) })
    and (every part in part_of { 0 <= part < part_count })
    and every category, counts in quotas {
      counts.size == part_count and every part, count in counts {
        count_going(categories, part_of, names[category], part, categories.size) == count
      }
    }
}

proof fn quotas_are_met<K: Key>(
  categories: [K],
  names: [K],
  part_of: [Int],
  cards: [Int],
  bounds: [Int],
  quotas: [[Int]],
  part_count: Int,
) {
  require part_of.size == categories.size, have_drawn(part_of, 0, categories, names, cards, bounds)
  require names.all_distinct(name => name), every category in categories { names.has(category) }
  require quotas.size == names.size, are_decks(cards, bounds, quotas, quotas.size)
  require every category, name in names {
    bounds[category + 1] - bounds[category] == count_in(categories, name)
      and quotas[category].size == part_count
  }

  claim meets_quotas(categories, names, part_of, quotas, part_count)

  prove every category, counts in quotas {
    every part, count in counts {
      count_going(categories, part_of, names[category], part, categories.size) == count
    }
  } by {
    takes_its_deck(categories, names, part_of, cards, bounds, category, part, categories.size)
  }
}

// A category's first records have the first cards of its deck.
proof fn takes_its_deck<K: Key>(
  categories: [K],
  names: [K],
  part_of: [Int],
  cards: [Int],
  bounds: [Int],
  category: Int,
  part: Int,
  end: Int,
) {
  require part_of.size == categories.size, have_drawn(part_of, 0, categories, names, cards, bounds)
  require 0 <= category < names.size,
    0 <= end <= categories.size,
    0 <= bounds[category] <= cards.size

  spec top = bounds[category] + count_in(categories[..end], names[category])
  claim top <= cards.size
    and count_going(categories, part_of, names[category], part, end)
      == cards[bounds[category]..top].count_of(part)

  if end > 0 {
    takes_its_deck(categories, names, part_of, cards, bounds, category, part, end - 1)
  }
}

proof fn stratifies<K: Key>(
  categories: [K],
  names: [K],
  part_of: [Int],
  quotas: [[Int]],
  shares: [Int],
) {
  require meets_quotas(categories, names, part_of, quotas, shares.size)
  require every category, counts in quotas {
    every part, count in counts {
      is_within_one(count, count_in(categories, names[category]), shares[part], shares.sum())
    }
  }

  claim is_stratified(part_of, categories, shares)
}

// How many of the first `end` records have any of these names, and go to this part.
spec fn count_named<K: Key>(
  categories: [K],
  part_of: [Int],
  names: [K],
  part: Int,
  end: Int,
) -> Int {
  require 0 <= end <= categories.size, categories.size == part_of.size

  range_list(0, end).count(index => names.has(categories[index]) and part_of[index] == part)
}

proof fn one_more_name<K: Key>(
  categories: [K],
  part_of: [Int],
  names: [K],
  name: K,
  part: Int,
  end: Int,
) {
  require 0 <= end <= categories.size, categories.size == part_of.size, not names.has(name)
  claim count_named(categories, part_of, names + [name], part, end)
    == count_named(categories, part_of, names, part, end)
      + count_going(categories, part_of, name, part, end)

  if end > 0 {
    one_more_name(categories, part_of, names, name, part, end - 1)
  }
}

proof fn sizes_add_up<K: Key>(
  categories: [K],
  names: [K],
  part_of: [Int],
  quotas: [[Int]],
  part_count: Int,
  part: Int,
) {
  require meets_quotas(categories, names, part_of, quotas, part_count), 0 <= part < part_count
  claim part_of.count_of(part) == column_sum(quotas, part)

  prove every done in 0..=names.size {
    count_named(categories, part_of, names[..done], part, categories.size)
      == column_sum(quotas[..done], part)
  } by {
    if done > 0 {
      one_more_name(categories, part_of, names[..done - 1], names[done - 1], part, categories.size)
    }
  }

  prove every end in 0..=categories.size {
    count_named(categories, part_of, names, part, end) == part_of[..end].count_of(part)
  }
}

spec fn column_sum(rows: [[Int]], column: Int) -> Int {
  rows.sum(row => if 0 <= column < row.size { row[column] } else { 0 })
}

// Whether each record has the card that's next for its label, where labels start at these places.
spec fn are_next_cards(drawn: [Int], labels: [Int], first_card: [Int], cards: [Int]) -> Bool {
  drawn.size == labels.size and every at, label in labels {
    0 <= label < first_card.size
      and cards.get(first_card[label] + labels[..at].count_of(label)) == drawn[at]
  }
}

spec fn first_cards(ranks: [Rank], bounds: [Int]) -> [Int] {
  ranks.map(rank => if rank.number < bounds.size { bounds[rank.number] + rank.earlier } else { 0 })
}

proof fn stripe_has_drawn<K: Key>(
  labels: [Int],
  ranks: [Rank],
  drawn: [Int],
  earlier: [Int],
  categories: [K],
  names: [K],
  cards: [Int],
  bounds: [Int],
) {
  require have_drawn(earlier, 0, categories, names, cards, bounds), names.all_distinct(name => name)
  require are_ranked(labels, ranks, names, categories, earlier.size, earlier.size + drawn.size)
  require are_next_cards(drawn, labels, first_cards(ranks, bounds), cards)
  claim have_drawn(earlier + drawn, 0, categories, names, cards, bounds)
}

spec fn has_moved_on(next_card: [Int], first_card: [Int], labels: [Int]) -> Bool {
  next_card.size == first_card.size
    and every label, next in next_card { next == first_card[label] + labels.count_of(label) }
}

proof fn next_cards_join(
  drawn: [Int],
  labels: [Int],
  more_drawn: [Int],
  more_labels: [Int],
  first_card: [Int],
  next_card: [Int],
  cards: [Int],
) {
  require are_next_cards(drawn, labels, first_card, cards),
    has_moved_on(next_card, first_card, labels)
  require are_next_cards(more_drawn, more_labels, next_card, cards)
  claim are_next_cards(drawn + more_drawn, labels + more_labels, first_card, cards)
}

// Whether the first `count` decks lie between these bounds, and have their quotas.
spec fn are_decks(cards: [Int], bounds: [Int], quotas: [[Int]], count: Int) -> Bool {
  count <= quotas.size < bounds.size and every category in 0..count {
    0 <= bounds[category] <= bounds[category + 1] <= cards.size
      and is_deck(cards[bounds[category]..bounds[category + 1]], quotas[category])
  }
}

proof fn next_deck(cards: [Int], deck: [Int], bounds: [Int], quotas: [[Int]], category: Int) {
  require 0 <= category < quotas.size,
    are_decks(cards, bounds, quotas, category),
    is_deck(deck, quotas[category])
  require bounds[category] == cards.size, bounds[category + 1] == cards.size + deck.size
  claim are_decks(cards + deck, bounds, quotas, category + 1)
}
