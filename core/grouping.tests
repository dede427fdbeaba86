type Label = u32 where it < 5

test "each group has its own offsets, in order" (labels: List<Label>) {
  grouping = group(labels.map(label => u32(label)), 5)
  expect grouping.offsets.size == labels.size
  for label in 0..5 {
    wanted = List.filled_by(labels.size, at => u16(at)).filter(at => Int(labels[at]) == label)
    expect grouping.offsets_of(label) == wanted
  }
}

test "a full block can fall in one group" {
  grouping = group(List<u32>.filled(max_block_size, 1), 3)
  expect grouping.starts == [0, 0, 65_536, 65_536]
  expect grouping.offsets.last() == 65_535
}
