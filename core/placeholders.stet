// A list has to hold something before threads can overwrite it, and records are all that's at hand.

import parallel

// Returns `size` placeholders, from no more than the first `size` records. Reading each record once
// would be slower, and repeating only one could fill memory, as it may own a large text.
pub fn placeholders<T: Copy + Owned>(size: Size, record_at: pure fn(Int) -> T) -> List<T> {
  parallel.filled_by(size, at => record_at(at >> 3))
}
