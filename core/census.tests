import ./split_helpers { ShortStripe }

// Whether each record's label leads to its category's number and its rank there, as one plain pass
// finds them.
fn agrees_with_plain_count<K: Key + Copy>(categories: [K], stripe_size: StripeSize) -> Bool {
  census = Census.of(categories, stripe_size)
  var sizes = Map<K, Size>(), at = 0
  for stripe, labels in census.labels {
    var ranks = copy census.ranks[stripe]
    for label in labels.narrow.map(label => u32(label)) + labels.wide {
      category = sizes.position_or_insert(categories[at], 0)
      if ranks[label] != (Rank { category, earlier: sizes.value_at(category) }) { return false }
      ranks[label].earlier += 1
      sizes.value_at(category) += 1
      at += 1
    }
  }

  at == categories.size and census.sizes == sizes.values()
}

test "stripes of any size count as one plain pass does" (
  numbers: List<u8>,
  stripe_size: ShortStripe,
) {
  expect agrees_with_plain_count(numbers.map(number => "{number % 8}"), stripe_size)
}

test "stripes that repeat categories which the first one lacks count as one plain pass does" {
  ordered = each(100, 150, 450)
  categories = List.filled_by(1000, at => if at < ordered { at / 10 } else { at * 7919 % 61 })
  expect agrees_with_plain_count(categories, 100)
}

test "a stripe can have more categories than narrow labels can number" {
  count = each(65_536, 65_537, 70_000)
  expect agrees_with_plain_count(List.filled_by(90_000, at => at * 7919 % count), 80_000)
}

test "there are fewer stripes for many categories" {
  size = 1 << 23
  expect stripe_size_for(List<u16>.filled(size, 7)) == size / 64
  expect stripe_size_for(List.filled_by(size, at => u16(at % 5000))) == size / 16
}

test "there are fewer stripes for many scattered categories, though the list begins in order" {
  size = 1 << 22
  (ordered, count) = (each(8192, size / 2), each(5000, size / 16))
  categories = List.filled_by(size, at => if at < ordered { at / 100 } else { at * 7919 % count })
  expect stripe_size_for(categories) == size / 16
}

test "there are fewer stripes if each record has its own category, which probes don't show" {
  categories = List.filled_by(1 << 22, at => u32(at))
  expect not are_many_scattered(categories)
  expect stripe_size_for(categories) == categories.size / 16
}

test "a list keeps its many stripes if it's all in order, or its scattered categories are few" {
  size = 1 << 22
  expect stripe_size_for(List.filled_by(size, at => u32(at / 100))) == size / 64
  expect stripe_size_for(List.filled_by(size, at => u16(at % 1000))) == size / 64
}
