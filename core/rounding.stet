// Rounds every fraction in a table to 0 or 1 without changing any row's or column's sum, so that
// each has just its own chance of becoming 1 (Cox, 1987). All of those sums have to be whole.
//
// Call a cell open if it's neither 0 nor 1. A row or column with one open cell has to have another,
// so a walk along open cells always closes a cycle. Adding and subtracting the same amount by turns
// around the cycle keeps the sums, and can go on until some cell is no longer open.

import ./streams { Stream }

// A line is a row or a column. The rows are numbered first, and then the columns.
type Line = Int

// The lines that may still cross one line at an open cell. Both ends only move inward.
data Span { first: Line, last: Line }

type Table { numerators: List<Int>, denominator: Int, rows: Size, columns: Size, spans: List<Span> }

// Returns whether each cell was rounded up. The cells are given and returned row by row.
pub fn round_table(
  take numerators: List<Int>,
  denominator: Int,
  columns: Size,
  choices: Stream,
) -> List<Bool> {
  require columns > 0, numerators.size % columns == 0

  rows = numerators.size / columns
  spans = List.filled(rows, Span { first: rows, last: rows + columns - 1 })
    + List.filled(columns, Span { first: 0, last: rows - 1 })

  var table = Table { numerators, denominator, rows, columns, spans }, stream = copy choices
  var path = List<Line>(), is_on_path = List.filled(rows + columns, false)
  for row in 0..rows {
    path.push(row)
    is_on_path[row] = true
    while table.step_from(path[path.size - 1], path.get(path.size - 2)) is some(next) {
      if is_on_path[next] {
        start = path.find_last(next) else panic("a marked line is on the path")
        table.shift_around(path[start..], edit stream)
        for line in path[start + 1..] { is_on_path[line] = false }
        path.truncate(start + 1)
      } else {
        path.push(next)
        is_on_path[next] = true
      }
    }

    if path.size > 1 { panic("a row or column doesn't have a whole sum") }
    path.clear()
  }

  table.numerators.map(numerator => numerator == denominator)
}

// Returns the index of the cell where a row and a column cross, given in either order.
fn Table.cell(self, line: Line, other: Line) -> Int {
  min(line, other) * @columns + max(line, other) - @rows
}

fn Table.is_open(self, line: Line, other: Line) -> Bool {
  0 < @numerators[@cell(line, other)] < @denominator
}

// Returns a line that crosses this one at an open cell, other than the one that the walk came from.
fn Table.step_from(edit self, line: Line, came_from: Line?) -> Line? {
  var first = @spans[line].first, last = @spans[line].last
  while first <= last and not @is_open(line, first) { first += 1 }
  while first < last and not @is_open(line, last) { last -= 1 }
  @spans[line] = Span { first, last }

  if first > last { return none }
  if came_from != first { first } else if came_from != last { last } else { none }
}

// Shifts the cycle's cells as far as they can go one way or the other, with odds that leave each
// one's expected value as it was.
fn Table.shift_around(edit self, cycle: [Line], edit stream: Stream) {
  var room_forward = @denominator, room_back = @denominator
  for at, line in cycle {
    numerator = @numerators[@cell(line, cycle[(at + 1) % cycle.size])]
    room = if at % 2 == 0 { @denominator - numerator } else { numerator }
    room_forward = min(room_forward, room)
    room_back = min(room_back, @denominator - room)
  }

  goes_forward = stream.below(room_forward + room_back) < room_back
  shift = if goes_forward { room_forward } else { -room_back }
  for at, line in cycle {
    cell = @cell(line, cycle[(at + 1) % cycle.size])
    @numerators[cell] += if at % 2 == 0 { shift } else { -shift }
  }
}
