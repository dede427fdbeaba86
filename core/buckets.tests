import /tests/helpers/statistics { is_even, numbers_below }
import ./decks { shuffle_deck }

type SmallBits = Int where 0 <= it <= 4
type SmallWave = Int where 1 <= it <= 5
type ShortSize = Int where 0 <= it <= 3000
type ShortStripe = Int where 1 <= it <= 1500

fn shuffled(records: [Int], seed: u64, layout: Layout) -> List<Int> {
  var result = copy records
  shuffle(edit result, Stream.new(seed, :shuffling), layout)
  result
}

// The same shuffle, with no blocks, no threads and no tricks with bits.
fn plain_shuffled(records: [Int], seed: u64, bucket_count: Size) -> List<Int> {
  stream = Stream.new(seed, :shuffling)
  var buckets = List.filled(bucket_count, List<Int>())
  for position, record in records {
    digit = stream.child(0).word_at(position / 4) / u64(65_536).pow(position % 4)
    buckets[Int(digit % u64(bucket_count))].push(record)
  }

  for number, edit bucket in buckets {
    var choices = stream.child(1 + number), at = 1
    while at < bucket.size {
      batch = if at + 3 <= bucket.size { 3 } else { 1 }
      var outcomes = 1
      for position in at..at + batch { outcomes *= position + 1 }
      outcome = choices.below(outcomes)
      for position in at..at + batch {
        outcomes /= position + 1
        bucket.swap(position, outcome / outcomes % (position + 1))
      }

      at += batch
    }
  }

  buckets.flatten()
}

test "stripes and waves of any size give the plain version's order, and lose nothing" (
  size: ShortSize,
  seed: u64,
  bucket_bits: SmallBits,
  stripe_size: ShortStripe,
  wave_size: SmallWave,
) {
  records = numbers_below(size)
  result = shuffled(records, seed, Layout { bucket_bits, stripe_size, wave_size })
  expect result == plain_shuffled(records, seed, 1 << bucket_bits)
  expect result.sorted() == records
}

// The second stripe keeps 127 buckets' piles, and with some of these seeds those reach into it.
test "a stripe's piles are saved when their buckets are larger than was guessed" {
  layout = Layout { bucket_bits: 8, stripe_size: 8192, wave_size: 1 }
  records = numbers_below(16_384)
  seed = u64(each(0..20))
  expect shuffled(records, seed, layout) == plain_shuffled(records, seed, 256)
}

test "a deck gets the order that shuffling its cards would" (
  amounts: List<u8>,
  seed: u64,
  bucket_bits: SmallBits,
  stripe_size: ShortStripe,
) {
  limit = each(3, 256)
  quotas = amounts.map(amount => Int(amount) % limit)
  cards = List.filled_by(quotas.size, kind => List.filled(quotas[kind], kind)).flatten()
  var deck = List<u16>.filled(cards.size, 0)
  layout = Layout { bucket_bits, stripe_size: 1 + stripe_size % 100, wave_size: 2 }
  shuffle_deck(edit deck, quotas, Stream.new(seed, :shuffling), layout)
  expect deck.map(card => Int(card)) == plain_shuffled(cards, seed, 1 << bucket_bits)
}

test "the first positions are those of a whole shuffle" (
  size: ShortSize,
  seed: u64,
  bucket_bits: SmallBits,
  stripe_size: ShortStripe,
) {
  whole = plain_shuffled(numbers_below(size), seed, 1 << bucket_bits)
  stream = Stream.new(seed, :shuffling)
  layout = Layout { bucket_bits, stripe_size, wave_size: 1 }
  for count in [0, min(1, whole.size), whole.size / 3, max(0, whole.size - 1), whole.size] {
    expect first_shuffled(size, count, stream, layout) == whole[..count]
  }
}

// With so many buckets for so few records, the first ones are often empty.
test "the first positions are found when the first try falls short" {
  seed = u64(each(0..20))
  layout = Layout { bucket_bits: 6, stripe_size: 2, wave_size: 1 }
  whole = plain_shuffled([0, 1, 2], seed, 64)
  expect first_shuffled(3, 2, Stream.new(seed, :shuffling), layout) == whole[..2]
}

test "the real layout gives the plain version's order, around the end of a stripe" {
  records = numbers_below(each(65_535, 65_536, 65_537, 200_003))
  layout = Layout.for_size(records.size)
  expect shuffled(records, 7, layout) == plain_shuffled(records, 7, layout.bucket_count())
}

test "every order is equally likely, across stripes and buckets" {
  layout = Layout { bucket_bits: each(1, 3), stripe_size: 2, wave_size: 1 }
  var counts = Map<List<Int>, Int>()
  for seed in 0..12_000 {
    counts.increment(shuffled([1, 2, 3, 4, 5], u64(seed), layout))
  }

  expect is_even(counts.values(), 120)
}

fn bucket_count_for(size: Size) -> Size { Layout.for_size(size).bucket_count() }

// A change to these would change the order that a seed gives.
test bucket_count_for {
  0           => 1
  65_535      => 1
  65_536      => 32
  1_000_000   => 128
  100_000_000 => 1024
  500_000_000 => 2048
  1 << 40     => 4096
}
