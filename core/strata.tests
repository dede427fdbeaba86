import ./census { stripe_size_for }
import ./split_helpers { ShortStripe }

// Splits by the same quotas and decks, but a category at a time, with no stripes or blocks.
fn plain_split<K: Key + Copy>(categories: [K], shares: Shares, stream: Stream) -> List<List<Int>> {
  members = List.filled_by(categories.size, at => at).group_by(at => categories[at]).values()
  counts = allot(members.map(indexes => Size(indexes.size)), shares, stream.child(0))
  var parts = List.filled(shares.amounts.size, List<Int>())
  for category, indexes in members {
    var deck = List<Int>()
    for part, count in counts[category] { deck.grow_by(count, part) }
    buckets.shuffle(edit deck, stream.child(1).child(category), Layout.for_size(deck.size))
    for at, index in indexes { parts[deck[at]].push(index) }
  }

  parts.map(indexes => indexes.sorted())
}

test "stripes of any size give the plain version's split" (
  numbers: List<u8>,
  amounts: List<u8>,
  seed: u64,
  stripe_size: ShortStripe,
) {
  categories = numbers.map(number => number % 4)
  shares = Shares.of(amounts.map(amount => Int(amount)) + [1]) else panic("the shares are valid")
  stream = Stream.new(seed, :splitting)
  expect split(categories, shares, stream, stripe_size, at => at).parts
    == plain_split(categories, shares, stream)
}

test "the real stripes and blocks give the plain version's split" {
  categories = List.filled_by(140_000, at => u8(if at % 3 > 0 { 9 } else { at / 20_000 }))
  shares = Shares.of([7, 2, 1]) else panic("the shares are valid")
  stream = Stream.new(4, :splitting)
  expect split(categories, shares, stream, stripe_size_for(categories), at => at).parts
    == plain_split(categories, shares, stream)
}

test "a split with more parts than a byte can number is the plain version's" {
  categories = List.filled_by(2000, at => u8(at % 3))
  shares = Shares.of(List.filled(each(255, 256, 257, 3000), 1)) else panic("the shares are valid")
  stream = Stream.new(4, :splitting)
  expect split(categories, shares, stream, 700, at => at).parts
    == plain_split(categories, shares, stream)
}

test "a split whose labels change from narrow to wide is the plain version's" {
  categories = List.filled_by(100_000, at => at * 7919 % 70_000)
  shares = Shares.of([2, 1]) else panic("the shares are valid")
  stream = Stream.new(4, :splitting)
  expect split(categories, shares, stream, 90_000, at => at).parts
    == plain_split(categories, shares, stream)
}
