// Sorts one pile of a race's finishers. Their times are random, so within a pile's narrow range
// they're spread almost evenly, and a finisher's time nearly gives its place.

import ./proofs/list_lemmas { is_drawn_from, joined }
import ./proofs/sort_lemmas { are_placed, start_of }

pub data Finisher { time: Int, index: Int }

pub spec fn indexes_of(finishers: [Finisher]) -> [Int] { finishers.map(finisher => finisher.index) }

// Divides a range of times into cells of one size.
pub type Cells { shift: Int where 1 <= it < 64, first: Int, pub readonly count: Size }
  claim -(1 << 62) <= @first < 1 << 62 and @count > 0

// Returns from about half of `most` to about `most` cells, or fewer if the range is narrower.
pub fn Cells.new(earliest: Int, latest: Int, most: Size) -> Cells {
  require earliest <= latest, most >= 4

  // Times are halved at least once, so that their differences fit in an Int.
  shift = 1 + u64(((latest >> 1) - (earliest >> 1)) / most).bit_width()
  Cells { shift, first: earliest >> shift, count: (latest >> shift) - (earliest >> shift) + 1 }
}

// A time that's outside the range belongs to the nearest cell.
pub inline fn Cells.cell_of(self, time: Int) -> Int {
  claim result == @exact_cell(time)

  min(max((time >> @shift) - @first, 0), @count - 1)
}

// Proofs use this, since it can't overflow.
spec fn Cells.exact_cell(self, time: Int) -> Int {
  min(max((time >> @shift) - @first, 0), @count - 1)
}

pub fn Cells.start_of(self, cell: Int) -> Int { (@first + cell) * (1 << @shift) }

// Insertion is quick for this many finishers, whatever their order.
const few = 24

// A larger pile wouldn't fit in cache, and is sorted the usual way.
const most_for_cells = 1 << 22

// Fills `out` with the indexes of the first finishers, by time. Ties keep their order. It's fastest
// if the times are spread from `earliest` to `latest`.
pub fn rank(runs: [[Finisher]], earliest: Int, latest: Int, edit out: [Int]) {
  claim is_drawn_from(out, indexes_of(joined(runs)))

  if out.is_empty() { return }

  size = runs.sum(run => run.size)
  var finishers = if few < size <= most_for_cells {
    nearly_sorted(runs, size, Cells.new(earliest, latest, 2 * size))
  } else {
    copy_of(runs, size).sorted_by(finisher => finisher.time)
  }

  for next in 1..finishers.size {
    invariant is_permutation(finishers, joined(runs))

    var at = next
    while at > 0 and finishers[at - 1].time > finishers[at].time {
      finishers.swap(at - 1, at)
      at -= 1
    }
  }

  for place, edit index in out { index = finishers[place].index }

  proof list_lemmas.drawn_start(indexes_of(finishers), indexes_of(joined(runs)), out.size)
}

// Returns the finishers in order of time, apart from groups of a few neighbors.
fn nearly_sorted(runs: [[Finisher]], size: Size, cells: Cells) -> List<Finisher> {
  claim is_permutation(result, joined(runs))

  spec all = joined(runs)
  spec keys = all.map(finisher => cells.exact_cell(finisher.time))
  spec var done = 0
  var tops = List<u32>.filled(cells.count, 0)
  for number, run in runs {
    invariant done == joined(runs[..number]).size and done <= all.size

    proof list_lemmas.run_in_joined(runs, number)
    later = runs[min(number + 4, runs.size - 1)]
    for at, finisher in run {
      invariant every cell, top in tops { top == keys[..done + at].count_of(cell) }

      later.prefetch(at)
      tops[cells.cell_of(finisher.time)] += 1
    }

    spec done += run.size
  }

  // Weights that are far apart can leave most of the range empty, and the rest crowded.
  var total: u32 = 0, crowded = List<(u32, u32)>()
  for cell, edit top in tops {
    invariant total == start_of(keys, cell)
    invariant every other in 0..cell { tops[other] == start_of(keys, other) }

    if top > few { crowded.push((total, total + top)) }
    (top, total) = (total, total + top)
  }

  // The list starts with placeholders, which are all overwritten.
  var finishers = copy_of(runs, size)
  spec done = 0
  for number, run in runs {
    invariant done == joined(runs[..number]).size and finishers.size == all.size

    proof list_lemmas.run_in_joined(runs, number)
    for at, finisher in run {
      invariant are_placed(finishers, tops, all, keys, done + at)

      proof sort_lemmas.place_next(finishers, tops, all, keys, done + at)
      edit top = tops[cells.cell_of(finisher.time)]
      finishers.prefetch(top)
      finishers[top] = finisher
      top += 1
    }

    spec done += run.size
  }

  proof sort_lemmas.all_placed(finishers, tops, all, keys)
  for (start, end) in crowded { finishers[start..end].sort_by_int(finisher => finisher.time) }

  finishers
}

fn copy_of(runs: [[Finisher]], size: Size) -> List<Finisher> {
  claim identical(result, joined(runs))

  var finishers = List<Finisher>()
  finishers.reserve_exact(size)
  for run in runs { finishers.extend(run) }
  finishers
}
