// The times in a weighted race. They use only the arithmetic that IEEE 754 defines exactly, so
// they're the same on every machine.

import ./streams { Stream }

const fraction_bits = 52
const fraction_mask: u64 = (1 << fraction_bits) - 1
const exponent_bias = 1023
const two_to_the_52: F64 = 4503599627370496.0
const ln_of_2: F64 = 0.6931471805599453
const root_of_2: F64 = 1.4142135623730951

// Returns a uniform random number that's strictly between 0 and 1.
pub inline fn chance_at(stream: Stream, index: Int) -> F64 {
  (F64(Int(stream.word_at(index) >> 12)) + 0.5) / two_to_the_52
}

// Returns -ln(1 - chance), which is never less than `chance`. It doesn't call `F64.ln`, whose last
// digits may change between releases.
pub inline fn exponential(chance: F64) -> F64 {
  (mantissa, exponent) = decompose(1.0 - chance)
  is_high = mantissa > root_of_2
  near_one = if is_high { mantissa * 0.5 } else { mantissa }
  halvings = exponent_bias - exponent - Int(is_high)

  // ln(x) is 2(r + r^3/3 + r^5/5 + …) where r = (x - 1) / (x + 1), which here is within ±0.172.
  ratio = (near_one - 1.0) / (near_one + 1.0)
  var series = 0.0
  for term in reverse 0..10 { series = series * (ratio * ratio) + 2.0 / F64(2 * term + 1) }
  time = F64(halvings) * ln_of_2 - ratio * series
  if time > chance { time } else { chance }
}

// Returns a number that sorts as `time / weight` does, for a time from `chance_at` or
// `exponential` and a finite, positive weight. It's that quotient's bits with a wider exponent,
// since as a float the quotients of extreme weights would overflow or underflow, and tie.
pub inline fn time_key(time: F64, weight: F64) -> Int {
  (mantissa, exponent) = decompose(weight)
  Int((time / mantissa).bits()) - exponent * (1 << fraction_bits)
}

// Returns at most `time_key(exponential(chance), weight)`, far more cheaply. A float's bits are
// nearly its logarithm, so subtracting them divides, to within 0.172 of a doubling. The margin is
// 0.25 of one. A weight of -0.0 wraps, but only a positive weight's key is used.
pub inline fn earliest_key(chance: F64, weight: F64) -> Int {
  Int.wrap(chance.bits() -% weight.bits() -% (1 << (fraction_bits - 2)))
}

// Returns a finite, positive number's mantissa, from 1 up to 2, and its biased exponent. That's
// zero or less for a subnormal number.
inline fn decompose(number: F64) -> (F64, Int) {
  var bits = number.bits(), scaling = 0
  if bits <= fraction_mask { (bits, scaling) = ((number * two_to_the_52).bits(), 52) }

  mantissa = F64.from_bits((bits & fraction_mask) | (u64(exponent_bias) << fraction_bits))
  (mantissa, Int(bits >> fraction_bits) - scaling)
}
