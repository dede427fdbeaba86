// The times in a weighted race. They use only the arithmetic that IEEE 754 defines exactly, so
// they're the same on every machine. They have no branches or guards, so that vectors can do them.

import ./streams { Stream }

const fraction_bits = 52
const fraction_mask: u64 = (1 << fraction_bits) - 1
const exponent_bias = 1023
const bits_of_one: u64 = exponent_bias << fraction_bits
const two_to_the_52: F64 = 4503599627370496.0
const least_normal = F64.from_bits(1 << fraction_bits)
const ln_of_2: F64 = 0.6931471805599453
const root_of_2: F64 = 1.4142135623730951

// Returns a uniform random number that's strictly between 0 and 1.
pub inline fn chance_at(stream: Stream, index: Int) -> F64 {
  claim result > 0.0

  chance_of(stream.word_at(index))
}

// Returns exactly `((word >> 12) + 0.5) / 2^52`, without converting an integer, as AVX2 can't.
pub inline fn chance_of(word: u64) -> F64 {
  claim result > 0.0

  F64.from_bits((word >> 12) | bits_of_one) - (1.0 - 0.5 / two_to_the_52)
}

// Returns -ln(1 - chance), which is never less than `chance`. It doesn't call `F64.ln`, whose last
// digits may change between releases.
pub inline fn exponential(chance: F64) -> F64 {
  bits = (1.0 - chance).bits()
  mantissa = mantissa_of(bits)
  is_high = mantissa > root_of_2
  near_one = if is_high { mantissa * 0.5 } else { mantissa }
  exponent = F64.from_bits((bits >> fraction_bits) | two_to_the_52.bits()) - two_to_the_52
  halvings = (if is_high { F64(exponent_bias - 1) } else { F64(exponent_bias) }) - exponent

  // ln(x) is 2(r + r^3/3 + r^5/5 + …) where r = (x - 1) / (x + 1), which here is within ±0.172.
  ratio = (near_one - 1.0) / (near_one + 1.0)
  var series = 0.0
  for term in reverse 0..10 { series = series * (ratio * ratio) + 2.0 / F64(2 * term + 1) }
  time = halvings * ln_of_2 - ratio * series
  if time > chance { time } else { chance }
}

// Returns a number that sorts as `time / weight` does, for a time from `chance_at` or
// `exponential` and a finite, positive weight. It's that quotient's bits with a wider exponent,
// since as a float the quotients of extreme weights would overflow or underflow, and tie.
pub inline fn time_key(time: F64, weight: F64) -> Int {
  // A subnormal weight has no mantissa from 1 to 2 until it's scaled up.
  is_subnormal = weight < least_normal
  bits = (weight * (if is_subnormal { two_to_the_52 } else { 1.0 })).bits()
  scaling: u64 = if is_subnormal { 52 << fraction_bits } else { 0 }
  Int.wrap((time / mantissa_of(bits)).bits() +% scaling -% (bits & ~fraction_mask))
}

// A time that's a little later than some key's. It's the product of two floats, since one can't
// reach as far as keys do.
pub type Deadline { first: F64, second: F64 }

// No key is as late as a time of 2 to this power, or as early as its reciprocal.
const widest_exponent = 1100

pub fn Deadline.new(key: Int) -> Deadline {
  exponent = (key >> fraction_bits).clamp(-widest_exponent, widest_exponent)
  margin = 1.0 + 1e-12
  first = mantissa_of(u64.wrap(key)) * margin * power_of_two(exponent / 2)
  Deadline { first, second: power_of_two(exponent - exponent / 2) }
}

// It's true if `time_key(exponential(chance), weight)` is at most the deadline's key, and false for
// a zero weight. It needs no logarithm or division. The factors are both large or both small, so a
// product that overflows or underflows is beyond any chance anyway.
pub inline fn Deadline.may_be_met(self, chance: F64, weight: F64) -> Bool {
  claim if result and chance > 0.0 { weight != 0.0 }

  chance <= weight * @first * @second
}

fn power_of_two(exponent: Int) -> F64 {
  F64.from_bits(u64(exponent_bias + exponent) << fraction_bits)
}

// Returns the mantissa, from 1 up to 2, of the normal number that has these bits.
inline fn mantissa_of(bits: u64) -> F64 { F64.from_bits((bits & fraction_mask) | bits_of_one) }
