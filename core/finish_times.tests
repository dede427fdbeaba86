const least_chance = 0.5 / two_to_the_52
const least_weight = F64.from_bits(1)

fn is_accurate(chance: F64) -> Bool {
  wanted = -(1.0 - chance).ln()
  time = exponential(chance)
  time >= chance and (time - wanted).abs() <= 1e-15 * wanted
}

test "the exponential agrees with the standard logarithm" (seed: u64) {
  stream = Stream.new(seed, :weighing)
  for index in 0..100 { expect is_accurate(chance_at(stream, index)) }
}

test "the exponential is accurate near both ends" {
  for power in 1..=53 {
    expect is_accurate(0.5.powi(power)) and is_accurate(1.0 - 0.5.powi(power))
  }
}

test "keys sort as quotients do" (seed: u64, weight: u32, other_weight: u32) {
  stream = Stream.new(seed, :weighing)
  (time, other_time) = (exponential(chance_at(stream, 0)), exponential(chance_at(stream, 1)))
  (first, second) = (F64(weight) + 0.1, F64(other_weight) + 0.1)
  is_sooner = time / first < other_time / second
  expect (time_key(time, first) < time_key(other_time, second)) == is_sooner
}

test "doubling any weight is the same as halving its time" {
  time = each(2.0 * least_chance, 1.0, exponential(1.0 - least_chance))
  var weight = least_weight * each(1.0, 3.0)
  while (2.0 * weight).is_finite() {
    expect time_key(time, 2.0 * weight) == time_key(time / 2.0, weight)
    expect time_key(time, 2.0 * weight) < time_key(time, weight)
    weight *= 2.0
  }
}

test "the cheap test passes a record that only just meets its deadline" {
  scale = each(64.0 * least_weight, 1.0, F64.max_value() / 2.0)
  for chance_step in 0..64 {
    for weight_step in 0..64 {
      // The exponential of so small a chance is barely more than the chance, as in the worst case.
      chance = (1.0 + F64(chance_step) / 64.0) * 0.5.powi(40)
      weight = (1.0 + F64(weight_step) / 64.0) * scale
      expect Deadline.new(time_key(exponential(chance), weight)).may_be_met(chance, weight)
    }
  }
}

test "the cheap test passes any record that meets its deadline, and no zero weight" (
  word: u64,
  bits: u64,
  later: u64,
) {
  weight = each(F64.from_bits(1 + bits % F64.max_value().bits()), least_weight, F64.max_value())
  chance = chance_of(each(word, 0, u64.max_value()))
  time = time_key(exponential(chance), weight)
  for key in [time, time.saturating_add(Int(later >> 1)), Int.max_value()] {
    deadline = Deadline.new(key)
    expect deadline.may_be_met(chance, weight)
    expect not deadline.may_be_met(chance, 0.0) and not deadline.may_be_met(chance, -0.0)
  }
}

// The first version's arithmetic, with branches and conversions. Every bit has to agree with it.
fn plain_time(word: u64, weight: F64) -> Int {
  chance = (F64(Int(word >> 12)) + 0.5) / two_to_the_52
  (mantissa, exponent) = decompose(1.0 - chance)
  is_high = mantissa > root_of_2
  near_one = if is_high { mantissa * 0.5 } else { mantissa }
  ratio = (near_one - 1.0) / (near_one + 1.0)
  var series = 0.0
  for term in reverse 0..10 { series = series * (ratio * ratio) + 2.0 / F64(2 * term + 1) }
  time = F64(1023 - exponent - Int(is_high)) * ln_of_2 - ratio * series

  (weight_mantissa, weight_exponent) = decompose(weight)
  quotient = (if time > chance { time } else { chance }) / weight_mantissa
  Int(quotient.bits()) - weight_exponent * (1 << 52)
}

fn decompose(number: F64) -> (F64, Int) {
  var bits = number.bits(), scaling = 0
  if bits < 1 << 52 { (bits, scaling) = ((number * two_to_the_52).bits(), 52) }
  (F64.from_bits((bits % (1 << 52)) | (1023 << 52)), Int(bits >> 52) - scaling)
}

test "a time is exactly the plain version's" (word: u64, seed: u64, bits: u64) {
  mixed = Stream.new(seed, :weighing).word_at(0)
  any_weight = F64.from_bits(1 + bits % F64.max_value().bits())
  for weight in [
    any_weight,
    least_weight,
    least_normal - least_weight,
    least_normal,
    F64.max_value(),
  ] {
    for each_word in [word, mixed, 0, u64.max_value()] {
      expect time_key(exponential(chance_of(each_word)), weight) == plain_time(each_word, weight)
    }
  }
}
