// A stable counting sort of one block's positions. It sorts two-byte offsets and not records, so
// that its scattered writes stay in cache however large a record is.

pub const max_block_size = 1 << 16

pub type BlockSize = Int where 1 <= it <= max_block_size

pub data Grouping { offsets: List<u16>, starts: List<u32> }

// Returns the offsets that have this label, in ascending order.
pub fn Grouping.offsets_of(self, label: Int) -> [u16] {
  @offsets[@starts[label]..@starts[label + 1]]
}

// Groups the offsets of `labels` by label. Each label has to be below `group_count`.
pub fn group(labels: [u32], group_count: Size) -> Grouping {
  require labels.size <= max_block_size

  // Each start begins at its group's end, and moves back as the group is filled from the back.
  var starts = List<u32>.filled(group_count + 1, 0)
  for label in labels { starts[label] += 1 }
  for label in 0..group_count { starts[label + 1] += starts[label] }

  var offsets = List<u16>.filled(labels.size, 0)
  for offset, label in reverse labels {
    at = starts[label] - 1
    offsets[at] = u16(offset)
    starts[label] = at
  }

  Grouping { offsets, starts }
}
