import ../tests/statistics { numbers_below }

// Works out every record's time as a plain float, and sorts them all.
fn plain_winners(weights: [F64], count: Size, stream: Stream) -> List<Int> {
  ranked = numbers_below(weights.size)
    .filter(index => weights[index] != 0.0)
    .sorted_by(index => -(1.0 - chance_at(stream.child(0), index)).ln() / weights[index])

  ranked.first_items(count).list()
}

test "the winners are the plain version's" (numbers: List<u8>, count: u8, seed: u64) {
  weights = numbers.map(number => F64(number))
  stream = Stream.new(seed, :weighing)
  expect winners(weights, count, stream) == plain_winners(weights, count, stream)
}

type Pattern = even | steep | periodic | mostly_zero

fn weight_at(pattern: Pattern, index: Int) -> F64 {
  match pattern {
    :even => 1.0
    :steep => 1.001.powi(index)
    :periodic => if index % probe_spacing == 0 { 1000.0 } else { 0.001 }
    :mostly_zero => if index % 100 == 7 { 2.5 } else { 0.0 }
  }
}

test "with cutoffs and several blocks, the winners are the plain version's" {
  pattern = each(Pattern.all)
  weights = List.filled_by(70_000, index => weight_at(pattern, index))
  stream = Stream.new(9, :weighing)
  ranked = plain_winners(weights, weights.size, stream)
  for count in [0, 1, 500, 30_000, 70_000] {
    expect winners(weights, count, stream) == ranked.first_items(count)
  }
}

test "the first cutoff lets through enough records, and not many more" {
  pattern = each(Pattern.even, :steep, :periodic)
  weights = List.filled_by(70_000, index => weight_at(pattern, index))
  stream = Stream.new(9, :weighing)
  expect 5000 <= finish_by(weights, stream, guess_cutoffs(weights, 5000, stream)[0]).size < 16_000
}

test "a cutoff that's too early is passed over" {
  weights = List.filled(100, 1.0)
  stream = Stream.new(9, :weighing)
  times = finish_by(weights, stream, no_cutoff).map(finisher => finisher.time).sorted()
  expect finish_enough(weights, 10, stream, [times[8], times[9], times[50]]).size == 10
  expect finish_enough(weights, 10, stream, [times[8]]).size == 100
}
