// One word at a time, with no vectors.
fn plain_partners(size: Size, seed: u64) -> List<u64> {
  var stream = Stream.new(seed, :shuffling), partners: List<u64> = [0]
  while partners.size + 3 <= min(size, last_batched) {
    partners.extend(next_three(edit stream, partners.size))
  }

  while partners.size < size { partners.push(u64(stream.below(partners.size + 1))) }
  partners.first_items(size).list()
}

type Step = Int where 1 <= it <= max_ready

fn partners_in_steps(size: Size, seed: u64, step: Step) -> List<u64> {
  var swaps = Swaps.new(Stream.new(seed, :shuffling), size), partners = List<u64>()
  while partners.size < size {
    swaps.with_next(min(step, size - partners.size), next => partners.extend(next))
  }

  partners
}

type ShortSize = Int where 0 <= it <= 2000

test "the partners are the plain version's" (size: ShortSize, seed: u64, step: Step) {
  expect partners_in_steps(size, seed, step) == plain_partners(size, seed)
}

// Near the last batch, about one word in thirty is skipped.
test "the partners are the plain version's where words are skipped, and past the last batch" {
  size = last_batched + 1000
  expect partners_in_steps(size, 3, max_ready) == plain_partners(size, 3)
}
