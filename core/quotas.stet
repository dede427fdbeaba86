// Decides how many of each category's records each part of a split gets.
//
// Rounding each category to its nearest counts would put all of a thousand one-record categories in
// the largest part. So the counts are rounded together, in a way that keeps the parts' sizes right.

import ./rounding
import ./streams { Stream }

// Part p should get `amounts[p] / total` of everything.
pub type Shares { pub readonly amounts: List<Int>, pub readonly total: Int }
  claim @total == @amounts.sum() and @total > 0 and @amounts.size > 0
  claim every amount in @amounts { 0 <= amount <= @total }

// Returns none unless the amounts are all at least 0, and have a positive total that fits an Int.
pub fn Shares.of(amounts: [Int]) -> Shares? {
  claim (result is not none)
    == ((every amount in amounts { amount >= 0 }) and 0 < amounts.sum() <= Int.max_value())

  claim if result is some(shares) { shares.amounts == amounts and shares.total == amounts.sum() }

  var total = 0
  for amount in amounts {
    if amount < 0 { return none }
    total = try total.checked_add(amount)
  }

  if total == 0 { none } else { Shares { amounts, total } }
}

// Whether `count` is less than one away from `size * amount / total`.
pub spec fn is_within_one(count: Int, size: Int, amount: Int, total: Int) -> Bool {
  (count * total - size * amount).abs() < total
}

// Returns a row for each category, with its count in each part. Each is rounded up with just the
// chance that makes it exact on average.
pub fn allot(sizes: [Size], shares: Shares, stream: Stream) -> List<List<Int>> {
  claim result.size == sizes.size
  claim every category, counts in result {
    counts.size == shares.amounts.size
      and counts.sum() == sizes[category]
      and every part, count in counts {
        is_within_one(count, sizes[category], shares.amounts[part], shares.total)
      }
  }

  // One more category, which is then dropped, makes each part's exact size a whole number.
  padding = (-sizes.sum(size => Int(size))).floor_mod(shares.total)
  part_count = shares.amounts.size
  var remainders = List<Int>()
  for size in sizes { add_remainders(edit remainders, size, shares) }
  add_remainders(edit remainders, padding, shares)

  is_up = rounding.round_table(remainders, shares.total, part_count, stream)
  List.filled_by(sizes.size, category => {
    rounded_counts(sizes[category], shares, is_up.chunk(category, part_count))
  })
}

fn add_remainders(edit remainders: List<Int>, size: Int, shares: Shares) {
  for amount in shares.amounts { remainders.push(Int(i128(size) * amount % shares.total)) }
}

fn rounded_counts(size: Size, shares: Shares, is_up: [Bool]) -> List<Int> {
  claim result.size == shares.amounts.size and result.sum() == size
  claim every part, count in result {
    is_within_one(count, size, shares.amounts[part], shares.total)
  }

  counts = List.filled_by(shares.amounts.size, part => {
    rounded_count(size, shares.amounts[part], shares.total, is_up[part])
  })

  if counts.sum() != size { panic("rounding keeps each category's size") }
  counts
}

fn rounded_count(size: Size, amount: Int, total: Int, is_up: Bool) -> Int {
  require 0 <= amount <= total, total > 0
  claim is_within_one(result, size, amount, total)

  exact = i128(size) * amount
  Int((if is_up { exact + total - 1 } else { exact }) / total)
}
