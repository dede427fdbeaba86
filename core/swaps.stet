// Works out a Fisher-Yates shuffle's swaps ahead of it, with vector instructions. Each position is
// swapped with its partner, which is a random position at or before it.
//
// One word gives the partners of three positions, as the digits of a number in mixed radix
// (Brackett-Rozinsky and Lemire, 2024).

import ./streams { Stream, row_size }

// Up to this position, three partners fit in one random word with bits to spare.
pub const last_batched = 1 << 20

const partners_per_row = 3 * row_size

// The most partners that can be asked for at once.
pub const max_ready = 64

// It's small enough to leave most of the first-level cache to the records.
const capacity = max_ready + 16 * partners_per_row

// `partners[first..end]` are those of the positions just before `position`.
pub type Swaps {
  stream: Stream,
  size: Size,
  position: Size = 1,
  partners: [u64; capacity] = [0; capacity],
  first: Size = 0,
  end: Size = 1,
}

// The swaps for a list of this size. The first position is its own partner.
pub inline fn Swaps.new(stream: Stream, size: Size) -> Swaps { Swaps { stream, size } }

// Calls `use` with the partners of the next `count` positions.
pub inline fn Swaps.with_next(edit self, count: Size, use: fn([u64])) {
  require count <= max_ready

  if @end - @first < count { @refill() }
  use(@partners[..@end][@first..@first + count])
  @first += count
}

fn Swaps.refill(edit self) {
  @partners.copy_items(@first, 0, @end - @first)
  (@first, @end) = (0, @end - @first)

  batched = min(@size, last_batched)
  while @end + partners_per_row <= capacity and @position < @size {
    room = min(capacity - @end, max(batched - @position, 0))
    words = fill_rows(@stream, @position, edit @partners[@end..@end + room])
    @stream = @stream.after(words)
    @advance(3 * words)
    if words > 0 { continue }

    if @position + 3 <= batched {
      for lane, partner in next_three(edit @stream, @position) { @partners[@end + lane] = partner }
      @advance(3)
    } else {
      @partners[@end] = u64(@stream.below(@position + 1))
      @advance(1)
    }
  }
}

inline fn Swaps.advance(edit self, count: Size) {
  @position += count
  @end += count
}

// Returns the partners of the three positions from `position`.
pub inline fn next_three(edit stream: Stream, position: Size) -> [u64; 3] {
  require position + 3 <= last_batched

  (first, second, third) = (u64(position + 1), u64(position + 2), u64(position + 3))
  word = stream.next_unbiased(first * second * third)
  [
    word.mul_high(first),
    (word *% first).mul_high(second),
    (word *% first *% second).mul_high(third),
  ]
}

// Does the work of `next_three` for whole rows of words, and returns how many words it used. It
// stops before any row that has a word which `next_unbiased` might skip.
simd fn fill_rows(stream: Stream, position: Size, edit partners: [u64]) -> Size {
  if partners.size < partners_per_row { return 0 }

  doubtful = u64(position + partners.size).pow(3) >> 32
  var rows = stream.rows(), bounds = [u64(0); row_size]
  for lane in 0..row_size { bounds[lane] = u64(position + 3 * lane + 1) }
  for row in 0..partners.size / partners_per_row {
    // Vectors only multiply 32-bit numbers at full speed, so each word is kept in two halves.
    var low = rows.next(), high = [u64(0); row_size], digits = [[u64(0); row_size]; 3]
    for lane in 0..row_size { high[lane] = low[lane] >> 32 }
    for digit in 0..3 {
      for lane in 0..row_size {
        bound = low_half(bounds[lane] +% u64(digit))
        low[lane] = low_half(low[lane]) * bound
        high[lane] = low_half(high[lane]) * bound + (low[lane] >> 32)
        digits[digit][lane] = high[lane] >> 32
      }
    }

    var doubts: u8 = 0
    for lane in 0..row_size {
      doubts |= if low_half(high[lane]) <= doubtful { u8(1) << lane } else { 0 }
    }

    if doubts != 0 { return row * row_size }
    edit out = partners.chunk(row, partners_per_row)
    for lane in 0..row_size {
      out[3 * lane] = digits[0][lane]
      out[3 * lane + 1] = digits[1][lane]
      out[3 * lane + 2] = digits[2][lane]
    }

    for lane in 0..row_size { bounds[lane] = bounds[lane] +% partners_per_row }
  }

  partners.size / partners_per_row * row_size
}

inline fn low_half(word: u64) -> u64 { u64(u32.wrap(word)) }
