test "the words are SplitMix64's published ones" {
  var stream = Stream { state: 1234567 }
  expect stream.next() == 6457827717110365317
  expect stream.next() == 3203168211198807973
  expect stream.next() == 9817491932198370423
}

test "looking ahead gives the word that stepping reaches" (seed: u64, steps: u8) {
  start = Stream.new(seed, :shuffling)
  var stream = copy start
  for _ in 0..Int(steps) { _ = stream.next() }
  expect stream.next() == start.word_at(steps)
}

test "nearby seeds, purposes and children share no words" {
  var words = Set<u64>()
  for seed in 0..10 {
    for purpose in Purpose.all {
      for child in 0..10 {
        stream = Stream.new(u64(seed), purpose).child(child)
        for position in 0..10 { words.add(stream.word_at(position)) }
      }
    }
  }

  expect words.size == 4000
}

// Scaling every word to this bound would give the remainders chances of 3/8, 3/8 and 1/4.
test "a huge bound favors no number" {
  var stream = Stream.new(1, :shuffling), counts = [0; 3]
  for _ in 0..9000 { counts[stream.below(3 << 61) % 3] += 1 }
  expect counts.all(count => (count - 3000).abs() < 200)
}

test "rows have the stream's words, in order" (seed: u64, skipped: u8) {
  stream = Stream.new(seed, :shuffling)
  var rows = stream.after(skipped).rows()
  for row in 0..3 {
    for lane, word in rows.next() {
      expect word == stream.word_at(Int(skipped) + row * row_size + lane)
    }
  }
}
