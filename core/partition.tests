type ShortSize = Int where 0 <= it <= 500
type PartCount = Int where 1 <= it <= 20
type ShortBlock = Int where 1 <= it <= 150
type FewBlocks = Int where 1 <= it <= 4

test "each part has its own records, in order, in rounds of any size" (
  size: ShortSize,
  part_count: PartCount,
  pattern: List<u8>,
  block_size: ShortBlock,
  blocks: FewBlocks,
) {
  parts = List.filled_by(size, at => (pattern.get(at % (pattern.size + 1)) else 0) % u8(part_count))
  wanted = List.filled_by(part_count, part => {
    List.filled_by(size, at => at).filter(at => Int(parts[at]) == part).map(at => "{at}")
  })

  sizes = wanted.map(records => Int(records.size))
  expect partition(parts, sizes, Rounds { block_size, blocks }, at => "{at}") == wanted
}
