// Shuffles, samples and splits records from one seed, with the same outcome at any thread count.
//
// An outcome depends on the records' positions and not on their type, so two lists of one size
// that are given the same seed stay aligned. The random numbers aren't fit for secrets.

pub module

import parallel
import ./core/buckets { Layout }
import ./core/streams { Stream }

// Puts the records in a random order. It uses a second copy of them while it works.
pub fn in_place<T: Copy + Owned>(edit records: [T], seed: u64) uses nothing {
  buckets.shuffle(edit records, Stream.new(seed, :shuffling), Layout.for_size(records.size))
}

// Returns a copy of the records, in the order that `in_place` would give.
pub fn shuffled<T: Copy + Owned>(records: [T], seed: u64) -> List<T> uses nothing {
  var result = parallel.map(records, record => record)
  in_place(edit result, seed)
  result
}

// Returns the indexes from 0 to `size - 1`, in the order that `in_place` would give. Use it for
// records that are on disk, that borrow, or that are costly to copy.
pub fn order(size: Size, seed: u64) -> List<Int> uses nothing {
  var indexes = parallel.filled_by(size, index => index)
  in_place(edit indexes, seed)
  indexes
}
