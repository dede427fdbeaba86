import ./split_helpers { ShortStripe, plain_classify, plain_members }

// Spins the same wheels, but classifies the groups by the plain rule, with no stripes or blocks.
fn plain_split(
  categories: [Int],
  groups: [Int],
  shares: Shares,
  stream: Stream,
) -> List<List<Int>> {
  (members, classified) = (plain_members(groups), plain_classify(categories, groups))
  var parts = List.filled(shares.amounts.size, List<Int>())
  for group, part in share_out(classified, Set.of(categories).size, shares, stream) {
    parts[part].extend(members[group])
  }

  parts.map(indexes => indexes.sorted())
}

fn is_plain(
  categories: [Int],
  groups: [Int],
  amounts: [Int],
  seed: u64,
  stripe_size: StripeSize,
) -> Bool {
  shares = Shares.of(amounts) else panic("the test's shares are valid")
  stream = Stream.new(seed, :grouping)
  split(categories, groups, shares, stream, stripe_size, at => at).parts
    == plain_split(categories, groups, shares, stream)
}

test "stripes of any size give the plain version's grouped split" (
  numbers: List<u8>,
  amounts: List<u8>,
  seed: u64,
  stripe_size: ShortStripe,
) {
  (categories, groups) = (numbers.map(it => Int(it % 4)), numbers.map(it => Int(it / 4 % 11)))
  expect is_plain(categories, groups, amounts.map(it => Int(it)) + [1], seed, stripe_size)
}

test "a grouped split with more parts than a byte can number is the plain version's" {
  (categories, groups) = (List.filled_by(2000, at => at % 3), List.filled_by(2000, at => at % 900))
  expect is_plain(categories, groups, List.filled(each(255, 256, 257, 3000), 1), 4, 700)
}

test "a grouped split whose labels change from narrow to wide is the plain version's" {
  categories = List.filled_by(100_000, at => at % 7 % 3)
  expect is_plain(categories, List.filled_by(100_000, at => at * 7919 % 70_000), [2, 1], 4, 90_000)
}
