// Sorts one pile of a race's finishers. Their times are random, so within a pile's narrow range
// they're spread almost evenly, and a finisher's time nearly gives its place.

pub data Finisher<T: Owned> { time: Int, record: T }

// Divides a range of times into cells of one size.
pub type Cells { shift: Int where 1 <= it < 64, first: Int, pub readonly count: Size }

// Returns from about half of `most` to about `most` cells, or fewer if the range is narrower.
pub fn Cells.new(earliest: Int, latest: Int, most: Size) -> Cells {
  require earliest <= latest, most >= 4

  // Times are halved at least once, so that their differences fit in an Int.
  shift = 1 + u64(((latest >> 1) - (earliest >> 1)) / most).bit_width()
  Cells { shift, first: earliest >> shift, count: (latest >> shift) - (earliest >> shift) + 1 }
}

// A time that's outside the range belongs to the nearest cell.
pub inline fn Cells.cell_of(self, time: Int) -> Int {
  min(max((time >> @shift) - @first, 0), @count - 1)
}

pub fn Cells.start_of(self, cell: Int) -> Int { (@first + cell) * (1 << @shift) }

// Insertion is quick for this many finishers, whatever their order.
const few = 24

// A larger pile wouldn't fit in cache, and is sorted the usual way.
const most_for_cells = 1 << 22

// Fills `out` with the records of the first finishers, by time. Ties keep their order. It's fastest
// if the times are spread from `earliest` to `latest`.
pub fn rank<T: Copy + Owned>(runs: [[Finisher<T>]], earliest: Int, latest: Int, edit out: [T]) {
  if out.is_empty() { return }

  size = runs.sum(run => run.size)
  var finishers = if few < size <= most_for_cells {
    nearly_sorted(runs, size, Cells.new(earliest, latest, 2 * size))
  } else {
    joined(runs, size).sorted_by(finisher => finisher.time)
  }

  for next in 1..finishers.size {
    var at = next
    while at > 0 and finishers[at - 1].time > finishers[at].time {
      finishers.swap(at - 1, at)
      at -= 1
    }
  }

  for place, edit record in out { swap(edit record, edit finishers[place].record) }
}

// Returns the finishers in order of time, apart from groups of a few neighbors.
fn nearly_sorted<T: Copy + Owned>(
  runs: [[Finisher<T>]],
  size: Size,
  cells: Cells,
) -> List<Finisher<T>> {
  var tops = List<u32>.filled(cells.count, 0)
  for number, run in runs {
    later = runs[min(number + 4, runs.size - 1)]
    for at, finisher in run {
      later.prefetch(at)
      tops[cells.cell_of(finisher.time)] += 1
    }
  }

  // Weights that are far apart can leave most of the range empty, and the rest crowded.
  var total: u32 = 0, crowded = List<(u32, u32)>()
  for edit top in tops {
    if top > few { crowded.push((total, total + top)) }
    (top, total) = (total, total + top)
  }

  // The list starts with placeholders, which are all overwritten.
  var finishers = joined(runs, size)
  for run in runs {
    for finisher in run {
      edit top = tops[cells.cell_of(finisher.time)]
      finishers.prefetch(top)
      finishers[top] = finisher
      top += 1
    }
  }

  for (start, end) in crowded { finishers[start..end].sort_by_int(finisher => finisher.time) }
  finishers
}

fn joined<T: Copy + Owned>(runs: [[Finisher<T>]], size: Size) -> List<Finisher<T>> {
  var finishers = List<Finisher<T>>()
  finishers.reserve_exact(size)
  for run in runs { finishers.extend(run) }
  finishers
}
