import ./split_helpers { ShortStripe }

// Whether each record's label leads to its key's number and its rank there, as one plain pass finds
// them.
fn agrees_with_plain_count<K: Key + Copy>(keys: [K], stripe_size: StripeSize) -> Bool {
  census = Census.of(keys, stripe_size)
  var sizes = Map<K, Size>(), at = 0
  for stripe, labels in census.labels {
    var ranks = copy census.ranks[stripe]
    for label in labels.narrow.map(label => u32(label)) + labels.wide {
      number = sizes.position_or_insert(keys[at], 0)
      if ranks[label] != (Rank { number, earlier: sizes.value_at(number) }) { return false }
      ranks[label].earlier += 1
      sizes.value_at(number) += 1
      at += 1
    }
  }

  at == keys.size and census.sizes == sizes.values()
}

test "stripes of any size count as one plain pass does" (
  numbers: List<u8>,
  stripe_size: ShortStripe,
) {
  expect agrees_with_plain_count(numbers.map(number => "{number % 8}"), stripe_size)
}

test "stripes that repeat keys which the first one lacks count as one plain pass does" {
  ordered = each(100, 150, 450)
  keys = List.filled_by(1000, at => if at < ordered { at / 10 } else { at * 7919 % 61 })
  expect agrees_with_plain_count(keys, 100)
}

test "a stripe can have more keys than narrow labels can number" {
  count = each(65_536, 65_537, 70_000)
  expect agrees_with_plain_count(List.filled_by(90_000, at => at * 7919 % count), 80_000)
}

test "there are fewer stripes for many keys" {
  size = 1 << 23
  expect stripe_size_for(List<u16>.filled(size, 7)) == size / 64
  expect stripe_size_for(List.filled_by(size, at => u16(at % 5000))) == size / 16
}

test "there are fewer stripes for many scattered keys, though the list begins in order" {
  size = 1 << 22
  (ordered, count) = (each(8192, size / 2), each(5000, size / 16))
  keys = List.filled_by(size, at => if at < ordered { at / 100 } else { at * 7919 % count })
  expect stripe_size_for(keys) == size / 16
}

test "there are fewer stripes if each record has its own key, which probes don't show" {
  keys = List.filled_by(1 << 22, at => u32(at))
  expect not are_many_scattered(keys)
  expect stripe_size_for(keys) == keys.size / 16
}

test "a list keeps its many stripes if it's all in order, or its scattered keys are few" {
  size = 1 << 22
  expect stripe_size_for(List.filled_by(size, at => u32(at / 100))) == size / 64
  expect stripe_size_for(List.filled_by(size, at => u16(at % 1000))) == size / 64
}
