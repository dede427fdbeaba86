const least_chance = 0.5 / two_to_the_52
const least_weight = F64.from_bits(1)

fn is_accurate(chance: F64) -> Bool {
  wanted = -(1.0 - chance).ln()
  time = exponential(chance)
  time >= chance and (time - wanted).abs() <= 1e-15 * wanted
}

test "the exponential agrees with the standard logarithm" (seed: u64) {
  stream = Stream.new(seed, :weighing)
  for index in 0..100 { expect is_accurate(chance_at(stream, index)) }
}

test "the exponential is accurate near both ends" {
  for power in 1..=53 {
    expect is_accurate(0.5.powi(power)) and is_accurate(1.0 - 0.5.powi(power))
  }
}

test "keys sort as quotients do" (seed: u64, weight: u32, other_weight: u32) {
  stream = Stream.new(seed, :weighing)
  (time, other_time) = (exponential(chance_at(stream, 0)), exponential(chance_at(stream, 1)))
  (first, second) = (F64(weight) + 0.1, F64(other_weight) + 0.1)
  is_sooner = time / first < other_time / second
  expect (time_key(time, first) < time_key(other_time, second)) == is_sooner
}

test "doubling any weight is the same as halving its time" {
  time = each(2.0 * least_chance, 1.0, exponential(1.0 - least_chance))
  var weight = least_weight * each(1.0, 3.0)
  while (2.0 * weight).is_finite() {
    expect time_key(time, 2.0 * weight) == time_key(time / 2.0, weight)
    expect time_key(time, 2.0 * weight) < time_key(time, weight)
    weight *= 2.0
  }
}

test "the earliest key is never later than the real one" {
  scale = each(64.0 * least_weight, 1.0, F64.max_value() / 2.0)
  for chance_step in 0..64 {
    for weight_step in 0..64 {
      // The exponential of so small a chance is barely more than the chance, as in the worst case.
      chance = (1.0 + F64(chance_step) / 64.0) * 0.5.powi(40)
      weight = (1.0 + F64(weight_step) / 64.0) * scale
      expect earliest_key(chance, weight) <= time_key(exponential(chance), weight)
    }
  }
}
