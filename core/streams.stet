// Random numbers that depend only on a seed and a position, so that any thread can work out any of
// them. The generator is SplitMix64 (Steele, Lea and Flood, 2014).
//
// Every outcome of the package follows from this file, so a change here breaks users' experiments.
// That's also why it doesn't use the `random` library, whose draws have changed between releases.

const golden_gamma: u64 = 0x9e37_79b9_7f4a_7c15

// The number of words in the widest vectors.
pub const row_size = 8

// Each job has its own stream, so that a shuffle, a weighted sample, a split and a grouped split
// that were given the same seed are unrelated.
pub table Purpose | number: Int {
  shuffling       | 0
  weighing        | 1
  splitting       | 2
  grouping        | 3
}

pub type Stream { state: u64 }

pub fn Stream.new(seed: u64, purpose: Purpose) -> Stream {
  Stream { state: mix(seed) }.child(purpose.number)
}

// Returns the word that's `position` words ahead, without moving the stream.
pub inline fn Stream.word_at(self, position: Int) -> u64 {
  mix(@state +% (u64.wrap(position) +% 1) *% golden_gamma)
}

// Returns the stream as it will be after this many more words.
pub inline fn Stream.after(self, words: Int) -> Stream {
  Stream { state: @state +% u64.wrap(words) *% golden_gamma }
}

// Returns a separate stream for a numbered piece of work, such as a bucket.
pub fn Stream.child(self, number: Int) -> Stream { Stream { state: @word_at(number) } }

pub inline fn Stream.next(edit self) -> u64 {
  @state = @state +% golden_gamma
  mix(@state)
}

// Returns a number from 0 to `bound - 1`, each equally likely.
pub inline fn Stream.below(edit self, bound: Int) -> Int {
  require bound > 0
  claim 0 <= result < bound

  Int(@next_unbiased(u64(bound)).mul_high(u64(bound)))
}

// Returns a word that gives every number below `bound` the same chance when it's scaled by
// `mul_high(bound)`. It skips the few words that would favor some of them (Lemire, 2019).
pub inline fn Stream.next_unbiased(edit self, bound: u64) -> u64 {
  require bound > 0

  loop {
    word = @next()
    fraction = word *% bound

    // The first test nearly always settles it, and saves the division.
    if fraction >= bound or fraction >= (0 -% bound) % bound { return word }
  }
}

// A stream that gives its words a row at a time, for vector code.
pub type Rows { states: [u64; row_size] }

pub inline fn Stream.rows(self) -> Rows {
  var states = [u64(0); row_size]
  for lane in 0..row_size { states[lane] = @after(lane + 1).state }
  Rows { states }
}

pub inline fn Rows.next(edit self) -> [u64; row_size] {
  var words = [u64(0); row_size]
  for lane in 0..row_size { words[lane] = mix(@states[lane]) }
  for lane in 0..row_size { @states[lane] = @states[lane] +% row_size *% golden_gamma }
  words
}

inline fn mix(word: u64) -> u64 {
  once = (word ^ (word >> 30)) *% 0xbf58_476d_1ce4_e5b9
  twice = (once ^ (once >> 27)) *% 0x94d0_49bb_1331_11eb
  twice ^ (twice >> 31)
}
