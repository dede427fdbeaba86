// Helpers for the tests of fairness. Those use fixed seeds, so they pass or fail on every run.

// Pearson's chi-squared test. It allows five standard deviations, and a little more for the long
// tail of a test with few outcomes.
pub fn fits(counts: [Int], chances: [F64]) -> Bool {
  require counts.size == chances.size

  trials = F64(counts.sum())
  var chi_squared = 0.0
  for outcome, count in counts {
    expected = trials * chances[outcome]
    chi_squared += (F64(count) - expected).powi(2) / expected
  }

  freedom = F64(counts.size - 1)
  chi_squared < freedom + 5.0 * (2.0 * freedom).sqrt() + 8.0
}

// Whether there were this many different outcomes, each about as often as the others.
pub fn is_even(counts: [Int], outcomes: Size) -> Bool {
  counts.size == outcomes and fits(counts, List.filled(outcomes, 1.0 / F64(outcomes)))
}

pub fn numbers_below(size: Size) -> List<Int> { List.filled_by(size, number => number) }

expect is_even([1010, 990, 1000], 3)
expect not is_even([1150, 850, 1000], 3) and not is_even([1000, 1000], 3)
