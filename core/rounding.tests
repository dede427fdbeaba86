import /tests/helpers/statistics { fits }

type Side = Int where 1 <= it <= 8
type Denominator = Int where 1 <= it <= 12

// A table of random fractions, whose last row and column make the sums whole.
fn random_table(rows: Side, columns: Side, denominator: Denominator, seed: u64) -> List<List<Int>> {
  var stream = Stream.new(seed, :shuffling)
  var table =
    List.filled_by(rows - 1, _ => List.filled_by(columns - 1, _ => stream.below(denominator)))
  last_row = List.filled_by(columns - 1, at => (-table.sum(row => row[at])).floor_mod(denominator))
  table.push(last_row)
  for edit row in table { row.push((-row.sum()).floor_mod(denominator)) }
  table
}

test "every sum is kept, and a zero stays zero" (
  rows: Side,
  columns: Side,
  denominator: Denominator,
  seed: u64,
) {
  table = random_table(rows, columns, denominator, seed)
  is_up = round_table(table.flatten(), denominator, columns, Stream.new(seed, :splitting))
  rounded = is_up.map(up => Int(up) * denominator).chunks(columns).list()
  for at, row in table { expect rounded[at].sum() == row.sum() }
  for at in 0..columns {
    expect rounded.sum(row => row[at]) == table.sum(row => row[at])
  }

  for at, numerator in table.flatten() { expect numerator > 0 or not is_up[at] }
}

test "each cell is rounded up as often as its fraction says" {
  tenths: List<Int> = [1, 3, 6, 7, 8, 5, 4, 4, 2, 8, 5, 7]
  var ups = [0; 12]
  for seed in 0..4000 {
    for at, is_up in round_table(tenths, 10, 3, Stream.new(u64(seed), :splitting)) {
      ups[at] += Int(is_up)
    }
  }

  for at, count in ups {
    chance = F64(tenths[at]) / 10.0
    expect fits([count, 4000 - count], [chance, 1.0 - chance])
  }
}

// The same walk, which searches a whole line at each step.
fn plain_round_table(cells: [List<Int>], denominator: Int, choices: Stream) -> List<Bool> {
  var table = copy cells, stream = copy choices
  rows = table.size
  for row in 0..rows {
    var path: List<Line> = [row]
    loop {
      line = path[path.size - 1]
      open = List.filled_by(rows + table[0].size, other => other).filter(other => {
        (line < rows) != (other < rows)
          and 0 < table[min(line, other)][max(line, other) - rows] < denominator
      })

      first = open.first() else break
      next = if path.get(path.size - 2) == first { open[open.size - 1] } else { first }
      start = path.find(next) else {
        path.push(next)
        continue
      }

      cycle = List.filled_by(path.size - start, at => {
        (one, other) = (path[start + at], path.get(start + at + 1) else next)
        (min(one, other), max(one, other) - rows, if at % 2 == 0 { 1 } else { -1 })
      })

      rooms =
        cycle.map(((y, x, sign)) => if sign > 0 { denominator - table[y][x] } else { table[y][x] })
      (forward, back) = (rooms.min() else 0, denominator - (rooms.max() else 0))
      shift = if stream.below(forward + back) < back { forward } else { -back }
      for (y, x, sign) in cycle { table[y][x] += sign * shift }
      path.truncate(start + 1)
    }
  }

  table.flatten().map(numerator => numerator == denominator)
}

test "the rounding is the plain version's" (
  rows: Side,
  columns: Side,
  denominator: Denominator,
  seed: u64,
) {
  table = random_table(rows, columns, denominator, seed)
  stream = Stream.new(seed, :splitting)
  expect round_table(table.flatten(), denominator, columns, stream)
    == plain_round_table(table, denominator, stream)
}
