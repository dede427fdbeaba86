// Shuffles, samples and splits records from one seed, with the same outcome at any thread count.
//
// An outcome depends on the records' positions and not on their type, so two lists of one size
// that are given the same seed stay aligned. The random numbers aren't fit for secrets.

pub module

import parallel
import ./core/batches { Schedule, can_be_cut, fewest_steps, may_be_short, nth_batch }
import ./core/buckets { Layout }
import ./core/census { stripe_size_for }
import ./core/grouped { is_within_a_group, keeps_groups }
import ./core/heats { drawable, is_bad, with_weight }
import ./core/proofs/list_lemmas { are_at, is_drawn_from, joined }
import ./core/quotas { Shares }
import ./core/race
import ./core/splits { Split, are_parts }
import ./core/strata { is_stratified, keep_proportions }
import ./core/streams { Stream }

// Why a sample was refused. Records with zero weight don't count as available.
pub type SampleError = too_few_records(available: Size) | bad_weight(index: Size) | sizes_differ

SampleError is Shown {
  fn text(self) -> Text {
    match self {
      :too_few_records(available) => "the sample is too large: only {available} can be drawn"
      :bad_weight(index) => "the weight at index {index} is negative, infinite or not a number"
      :sizes_differ => "there has to be one weight for each record"
    }
  }
}

// Why a split was refused.
pub type SplitError = bad_shares | sizes_differ

SplitError is Shown {
  fn text(self) -> Text {
    match self {
      :bad_shares => "shares can't be negative, and need a total that's positive and fits in an Int"
      :sizes_differ => "there has to be one category for each record"
    }
  }
}

// Why a grouped split was refused. It has its own type so that a caller's `match` on a SplitError
// needs no case that can't happen.
pub type GroupedSplitError = bad_shares | sizes_differ | groups_differ

GroupedSplitError is Shown {
  fn text(self) -> Text {
    match self {
      :bad_shares => SplitError.bad_shares.text()
      :sizes_differ => SplitError.sizes_differ.text()
      :groups_differ => "there has to be one group for each record"
    }
  }
}

// Why a worker's batches were refused.
pub type BatchError =
  | bad_size
  | bad_batch_size
  | bad_worker_count
  | bad_worker
  | too_few_records
  | uneven_records

BatchError is Shown {
  fn text(self) -> Text {
    match self {
      :bad_size => "the number of records is negative, or more than a list can hold"
      :bad_batch_size => "the batch size has to be at least 1"
      :bad_worker_count => "the number of workers has to be at least 1"
      :bad_worker => "the worker's number isn't among the workers, which count from 0"
      :too_few_records => "there are fewer records than workers, so a batch would be empty"
      :uneven_records => "with batches of one, the records have to divide evenly among the workers"
    }
  }
}

// Puts the records in a random order. While it works, it holds a copy of about half of a large
// list.
pub fn in_place<T: Copy + Owned>(edit records: [T], seed: u64) uses nothing {
  claim is_permutation(records, old records)

  buckets.shuffle(edit records, Stream.new(seed, :shuffling), Layout.for_size(records.size))
}

// Returns a copy of the records, in the order that `in_place` would give.
pub fn shuffled<T: Copy + Owned>(records: [T], seed: u64) -> List<T> uses nothing {
  claim is_permutation(result, records)

  var result = parallel.map(records, record => record)
  in_place(edit result, seed)
  result
}

// Returns the indexes from 0 to `size - 1`, in the order that `in_place` would give. Use it for
// records that are on disk, that borrow, or that are costly to copy.
pub fn order(size: Size, seed: u64) -> List<Int> uses nothing {
  claim is_permutation(result, range_list(0, size))

  var indexes = parallel.filled_by(size, index => index)
  in_place(edit indexes, seed)
  indexes
}

// Returns one worker's batches of indexes, one for each step of training. In each step the workers
// take the next batches of `order(size, seed)` in turn, from worker 0. No record is dropped or
// repeated, so if they don't fill the last step, the last two steps share their records evenly.
pub fn worker_batches(
  size: Int,
  batch_size: Int,
  worker_count: Int,
  worker: Int,
  seed: u64,
) -> List<List<Int>> fails BatchError uses nothing {
  spec is_valid = Size.of(size) is not none and batch_size >= 1 and 0 <= worker < worker_count
  claim succeeds == (is_valid and can_be_cut(size, batch_size, worker_count))
  claim if fails :bad_size { Size.of(size) is none }
  claim if fails :bad_batch_size { batch_size < 1 }
  claim if fails :bad_worker_count { worker_count < 1 }
  claim if fails :bad_worker { worker_count >= 1 and not (0 <= worker < worker_count) }
  claim if fails :too_few_records { 0 < size < worker_count }
  claim if fails :uneven_records { batch_size == 1 and size % worker_count != 0 }

  // No worker runs out early, or gets a batch that it can't use.
  claim if succeeds { result.size == fewest_steps(size, batch_size, worker_count) }
  claim if succeeds {
    every batch in result { 1 <= batch.size <= batch_size }
  }

  // No record counts for far more than the others, by being in a tiny batch among full ones.
  claim if succeeds and result.size >= 2 {
    every batch in result { batch.size >= batch_size / 2 }
  }

  // Batches are short only in the last two steps, and only if the records don't fill the last one.
  claim if succeeds {
    every step, batch in result {
      batch.size == batch_size or may_be_short(size, batch_size, worker_count, step)
    }
  }

  claim if succeeds {
    every step, batch in result {
      batch == nth_batch(order(size, seed), batch_size, worker_count, step * worker_count + worker)
    }
  }

  valid_size = Size.of(size) else fail :bad_size
  if batch_size < 1 { fail :bad_batch_size }
  if worker_count < 1 { fail :bad_worker_count }
  if not (0 <= worker < worker_count) { fail :bad_worker }
  if 0 < size < worker_count { fail :too_few_records }
  schedule = Schedule.of(valid_size, batch_size, worker_count) else fail :uneven_records

  indexes = order(valid_size, seed)
  parallel.filled_by(schedule.step_count, step => schedule.batch(indexes, step, worker).list())
}

// Draws `count` records without replacement. They're the first ones that `shuffled` would give, so
// a larger sample from the same seed begins with the smaller one.
pub fn sample<T: Copy + Owned>(records: [T], count: Size, seed: u64) -> List<T> fails SampleError
    uses nothing {
  claim fails == (count > records.size)
  claim if succeeds { result.size == count and is_drawn_from(result, records) }

  indexes = sample_indexes(records.size, count, seed)
  picked = records_at(indexes, records)
  proof list_lemmas.drawn_by_index(indexes, records, picked)
  picked
}

// Returns the indexes of the records that `sample` would draw from a list of this size.
pub fn sample_indexes(size: Size, count: Size, seed: u64) -> List<Int> fails SampleError
    uses nothing {
  claim fails == (count > size)
  claim if succeeds {
    result.size == count and is_drawn_from(result, range_list(0, size))
  }

  // The claim above covers this one, which is for callers' proofs. They can't name `is_drawn_from`
  // or use its lemmas, and the prover doesn't work out for itself that the indexes differ.
  claim if succeeds {
    result.all_distinct(index => index) and result.all(index => 0 <= index < size)
  }

  if count > size { fail :too_few_records(size) }
  stream = Stream.new(seed, :shuffling)
  indexes = buckets.first_shuffled(size, count, stream, Layout.for_size(size))
  proof list_lemmas.drawn_indexes_differ(indexes, size)
  indexes
}

// Draws `count` records without replacement, and returns them in the order drawn. In each draw, a
// record that's left has a chance in proportion to its weight.
pub fn weighted_sample<T: Copy + Owned>(
  records: [T],
  weights: [F64],
  count: Size,
  seed: u64,
) -> List<T> fails SampleError uses nothing {
  claim if succeeds { result.size == count }
  claim if succeeds {
    is_drawn_from(result, with_weight(records, weights, 0, records.size))
  }

  // The claim above covers this one, which is for callers' proofs. It says that a record with zero
  // weight is never sampled, in terms that they can use and that don't rely on `with_weight`.
  claim if succeeds {
    every drawn in result {
      any index in 0..records.size { identical(drawn, records[index]) and weights[index] > 0.0 }
    }
  }

  claim if succeeds {
    every weight in weights { weight >= 0.0 and weight.is_finite() }
  }

  claim if fails :bad_weight(index) { is_bad(weights, index) }

  if weights.size != records.size { fail :sizes_differ }
  indexes = weighted_indexes(weights, count, seed)
  picked = records_at(indexes, records)
  proof heats.picked_with_weight(indexes, records, weights, picked)
  picked
}

// Returns the indexes of the records that `weighted_sample` would draw.
pub fn weighted_indexes(weights: [F64], count: Size, seed: u64) -> List<Int> fails SampleError
    uses nothing {
  claim if succeeds { result.size == count }
  claim if succeeds { is_drawn_from(result, drawable(weights, 0, weights.size)) }

  // The claim above covers these two, which are for callers' proofs, as in the other samples.
  claim if succeeds { result.all_distinct(index => index) }
  claim if succeeds {
    every index in result { 0 <= index < weights.size and weights[index] > 0.0 }
  }

  claim if succeeds {
    every weight in weights { weight >= 0.0 and weight.is_finite() }
  }

  claim if fails :bad_weight(index) { is_bad(weights, index) }

  stream = Stream.new(seed, :weighing)
  indexes = race.winners(weights, count, stream, race.Pieces.for_size(weights.size)) catch refusal {
    match refusal {
      :too_few_records(available) => fail :too_few_records(available)
      :bad_weight(index) => fail :bad_weight(index)
    }
  }

  proof heats.drawn_with_weight(indexes, weights)
  proof list_lemmas.drawn_indexes_differ(indexes, weights.size)
  indexes
}

// Samples draw indexes, and only then copy records. Drawing handles more than it returns, and one
// of those others could own any amount of memory.
fn records_at<T: Copy + Owned>(indexes: [Int], records: [T]) -> List<T> {
  claim are_at(result, indexes, records)

  parallel.map(indexes, index => records[index])
}

// Splits the records at random into one part for each share, such as [80, 10, 10]. Each category's
// count in each part is less than one from its exact share, and so is each part's size. A part
// keeps its records in their original order.
pub fn split<T: Copy + Owned, K: Key + Copy>(
  records: [T],
  categories: [K],
  shares: [Int],
  seed: u64,
) -> List<List<T>> fails SplitError uses nothing {
  claim fails == (categories.size != records.size or not are_valid_shares(shares))
  claim if succeeds {
    result.size == shares.size and is_permutation(joined(result), records)
  }

  claim if succeeds {
    any part_of: List<Int> {
      are_parts(result, records, part_of) and is_stratified(part_of, categories, shares)
    }
  }

  if categories.size != records.size { fail :sizes_differ }
  drawn = draw_split(categories, shares, seed, index => records[index])
  proof splits.parts_keep_all(drawn.parts, records, drawn.part_of)
  drawn.parts
}

// Returns the indexes of the records that `split` would put in each part.
pub fn split_indexes<K: Key + Copy>(categories: [K], shares: [Int], seed: u64) -> List<List<Int>>
    fails SplitError uses nothing {
  claim fails == not are_valid_shares(shares)
  claim if succeeds { result.size == shares.size }
  claim if succeeds {
    is_permutation(joined(result), range_list(0, categories.size))
  }

  claim if succeeds { keep_proportions(result, categories, shares) }
  claim if succeeds {
    every part in result {
      every at in 1..part.size { part[at - 1] < part[at] }
    }
  }

  drawn = draw_split(categories, shares, seed, index => index)
  proof {
    all = range_list(0, categories.size)
    prove identical(all.map(index => index), all)
    splits.parts_keep_all(drawn.parts, all, drawn.part_of)
    strata.indexes_keep_proportions(drawn.parts, categories, shares, drawn.part_of)
  }

  drawn.parts
}

spec fn are_valid_shares(shares: [Int]) -> Bool {
  (every share in shares { share >= 0 }) and 0 < shares.sum() <= Int.max_value()
}

fn draw_split<T: Copy + Owned, K: Key + Copy>(
  categories: [K],
  shares: [Int],
  seed: u64,
  record_at: pure fn(Int) -> T,
) -> Split<T> fails SplitError {
  valid_shares = Shares.of(shares) else fail :bad_shares
  stream = Stream.new(seed, :splitting)
  strata.split(categories, valid_shares, stream, stripe_size_for(categories), record_at)
}

// Splits the records at random into one part for each share, and never breaks up a group. A group
// counts under the rarest category that it holds. Each part's number of the records that count
// under a category differs from its exact share by less than the largest of their groups. A part
// keeps its records in their original order, and its size is only right on average.
pub fn grouped_split<T: Copy + Owned, K: Key + Copy, G: Key + Copy>(
  records: [T],
  categories: [K],
  groups: [G],
  shares: [Int],
  seed: u64,
) -> List<List<T>> fails GroupedSplitError uses nothing {
  claim fails
    == (groups.size != records.size
      or categories.size != records.size
      or not are_valid_shares(shares))
  claim (fails :groups_differ) == (groups.size != records.size)
  claim if succeeds {
    result.size == shares.size and is_permutation(joined(result), records)
  }

  claim if succeeds {
    any part_of: List<Int> {
      are_parts(result, records, part_of)
        and keeps_groups(part_of, groups, shares.size)
        and is_within_a_group(part_of, categories, groups, shares)
    }
  }

  if groups.size != records.size { fail :groups_differ }
  if categories.size != records.size { fail :sizes_differ }
  drawn = draw_grouped_split(categories, groups, shares, seed, index => records[index])
  proof splits.parts_keep_all(drawn.parts, records, drawn.part_of)
  drawn.parts
}

// Returns the indexes of the records that `grouped_split` would put in each part.
pub fn grouped_split_indexes<K: Key + Copy, G: Key + Copy>(
  categories: [K],
  groups: [G],
  shares: [Int],
  seed: u64,
) -> List<List<Int>> fails GroupedSplitError uses nothing {
  spec all = range_list(0, categories.size)
  claim fails == (groups.size != categories.size or not are_valid_shares(shares))
  claim (fails :groups_differ) == (groups.size != categories.size)
  claim if succeeds {
    result.size == shares.size and is_permutation(joined(result), all)
  }

  claim if succeeds {
    any part_of: List<Int> {
      are_parts(result, all, part_of) and is_within_a_group(part_of, categories, groups, shares)
    }
  }

  // Nobody who was in training turns up in the test.
  claim if succeeds {
    every later, part in result {
      every earlier in result[..later] {
        every index in part { earlier.all(other => groups.get(other) != groups.get(index)) }
      }
    }
  }

  if groups.size != categories.size { fail :groups_differ }
  drawn = draw_grouped_split(categories, groups, shares, seed, index => index)
  proof {
    prove identical(all.map(index => index), all)
    splits.parts_keep_all(drawn.parts, all, drawn.part_of)
    grouped.share_no_group(drawn.parts, groups, drawn.part_of)
  }

  drawn.parts
}

fn draw_grouped_split<T: Copy + Owned, K: Key + Copy, G: Key + Copy>(
  categories: [K],
  groups: [G],
  shares: [Int],
  seed: u64,
  record_at: pure fn(Int) -> T,
) -> Split<T> fails GroupedSplitError {
  valid_shares = Shares.of(shares) else fail :bad_shares
  stream = Stream.new(seed, :grouping)
  stripe_size = max(stripe_size_for(categories), stripe_size_for(groups))
  grouped.split(categories, groups, valid_shares, stream, stripe_size, record_at)
}
