import /tests/helpers/statistics { numbers_below }

// Works out every record's time as a plain float, and sorts them all.
fn plain_winners(weights: [F64], count: Size, stream: Stream) -> List<Int> {
  ranked = numbers_below(weights.size)
    .filter(index => weights[index] != 0.0)
    .sorted_by(index => -(1.0 - chance_at(stream.child(0), index)).ln() / weights[index])

  ranked.first_items(count).list()
}

// The winners' indexes, or those of all that finish if there are fewer than `count`.
fn winning(weights: [F64], count: Size, stream: Stream, pieces: Pieces) -> List<Int> {
  available = weights.count(weight => weight != 0.0)
  if count > available {
    expect winners(weights, count, stream, pieces) fails :too_few_records(told)
      and told == available
  }

  winners(weights, min(count, available), stream, pieces)
}

test "the winners are the plain version's" (numbers: List<u8>, count: u8, seed: u64) {
  weights = numbers.map(number => F64(number))
  stream = Stream.new(seed, :weighing)
  expect winning(weights, count, stream, Pieces.for_size(weights.size))
    == plain_winners(weights, count, stream)
}

type ShortSize = Int where 0 <= it <= 6000

// Each stripe has a tray for each pile, so tiny ones of both would make the test slow.
type ShortPiece = Int where 40 <= it <= 2000

// Floats can't hold these times, so this ranks by the keys, which finish_times.tests checks.
test "weights of every scale, in any stripes and piles, give the order of their keys" (
  size: ShortSize,
  count: ShortSize,
  scales: List<u64>,
  seed: u64,
  stripe_size: ShortPiece,
  pile_size: ShortPiece,
) {
  weights = List.filled_by(size, at => {
    F64.from_bits((scales.get(at % (scales.size + 1)) else 0) % F64.infinity().bits())
  })

  stream = Stream.new(seed, :weighing)
  ranked = numbers_below(size)
    .filter(at => weights[at] != 0.0)
    .sorted_by(at => time_key(exponential(chance_at(stream.child(0), at)), weights[at]))

  expect winning(weights, count, stream, Pieces { stripe_size, pile_size })
    == ranked.first_items(count)
}

test "the first bad weight is found in any stripe, and in any lane of a vector" {
  at = each(0, 7, 8, 63, 64, 255, 256, 299, 300, 639, 998)
  var weights = List.filled(1000, 1.0)
  weights[at] = each(-1.0, -F64.from_bits(1), 0.0 / 0.0, F64.infinity())
  weights[999] = -1.0
  pieces = Pieces { stripe_size: 300, pile_size: 100 }
  stream = Stream.new(9, :weighing)
  expect winners(weights, each(0, 2000), stream, pieces) fails :bad_weight(told) and told == at
}

type Pattern = even | steep | periodic | mostly_zero

fn weight_at(pattern: Pattern, index: Int) -> F64 {
  match pattern {
    :even => 1.0
    :steep => 1.001.powi(index)
    :periodic => if index % probe_spacing == 0 { 1000.0 } else { 0.001 }
    :mostly_zero => if index % 100 == 7 { 2.5 } else { 0.0 }
  }
}

test "with cutoffs and several stripes, the winners are the plain version's" {
  pattern = each(Pattern.all)
  weights = List.filled_by(70_000, index => weight_at(pattern, index))
  stream = Stream.new(9, :weighing)
  ranked = plain_winners(weights, weights.size, stream)
  for count in [0, 1, 500, 30_000, 70_000] {
    pieces = Pieces { stripe_size: 1 << 16, pile_size: 1000 }
    expect winning(weights, count, stream, pieces) == ranked.first_items(count)
  }
}

test "the first cutoff lets through enough records, and not many more" {
  pattern = each(Pattern.even, :steep, :periodic)
  weights = List.filled_by(70_000, index => weight_at(pattern, index))
  stream = Stream.new(9, :weighing)
  expect 5000 <= first_try(weights, 5000, stream) < 16_000
}

// Returns how many records finish by the first cutoff.
fn first_try(weights: [F64], count: Size, stream: Stream) -> Int {
  pieces = Pieces.for_size(weights.size)
  plan = Plan.new(probe(weights, stream), safe_rank(count, weights.size), weights.size, pieces)
  stripes = finish_by(weights, stream, plan, pieces)
  piles.bounds(stripes, plan.pile_count)[plan.pile_count]
}

// The probed records are far heavier than the rest, so every cutoff lets only some of those
// through.
test "a cutoff that's too early is passed over" {
  stream = Stream.new(9, :weighing)
  var weights = List.filled(100 * probe_spacing, 1.0)
  for number in 0..100 { weights[probed_index(stream, number, probe_spacing)] = 1e9 }

  count = each(10, 20, 500)
  expect first_try(weights, count, stream) < count
  expect winning(weights, count, stream, Pieces.for_size(weights.size))
    == plain_winners(weights, count, stream)
}
