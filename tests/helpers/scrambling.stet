// Makes up inputs for tests and benchmarks, without the package's own random numbers. Recorded
// fingerprints depend on these inputs.

// Returns a word that looks random. One record's words in different columns are unrelated.
pub fn scrambled(index: Int, column: u64 = 0) -> u64 {
  once = (u64(index) +% (column << 40) +% 1) *% 0x9e37_79b9_7f4a_7c15
  (once ^ (once >> 32)) *% 0xd6e8_feb8_6659_fd93
}
