// Rounds every fraction in a table to 0 or 1 without changing any row's or column's sum, so that
// each has just its own chance of becoming 1 (Cox, 1987). All of those sums have to be whole.
//
// Call a cell open if it's neither 0 nor 1. A row or column with one open cell has to have another,
// so a walk along open cells always closes a cycle. Adding and subtracting the same amount by turns
// around the cycle keeps the sums, and can go on until some cell is no longer open.

import ./streams { Stream }

// A line is a row or a column. The rows are numbered first, and then the columns.
type Line = Int

// The lines that may still cross one line at an open cell. Both ends only move inward. The cell
// where line n crosses it is at index `origin + n * stride`.
data Span { first: Line, last: Line, origin: Int, stride: Int }

// A line on the walk's path, and the cell that the walk left it by.
data Step { line: Line, exit: Int }

type Table { numerators: List<Int>, denominator: Int, spans: List<Span> }

const off_path = -1

// Returns whether each cell was rounded up. The cells are given and returned row by row.
pub fn round_table(
  take numerators: List<Int>,
  denominator: Int,
  columns: Size,
  choices: Stream,
) -> List<Bool> {
  require columns > 0, numerators.size % columns == 0

  rows = numerators.size / columns
  spans = List.filled_by(rows + columns, line => {
    if line < rows {
      Span { first: rows, last: rows + columns - 1, origin: line * columns - rows, stride: 1 }
    } else {
      Span { first: 0, last: rows - 1, origin: line - rows, stride: columns }
    }
  })

  var table = Table { numerators, denominator, spans }, stream = copy choices
  var path = List<Step>(), depth_of = List.filled(rows + columns, off_path)
  for row in 0..rows {
    var line = row, came_from = off_path
    depth_of[row] = 0
    while table.step_from(line, came_from) is some((next, exit)) {
      path.push(Step { line, exit })
      start = depth_of[next]
      if start == off_path {
        depth_of[next] = path.size
        came_from = line
      } else {
        table.shift_around(path[start..], edit stream)
        for step in path[start + 1..] { depth_of[step.line] = off_path }
        path.truncate(start)
        came_from = if start == 0 { off_path } else { path[start - 1].line }
      }

      line = next
    }

    if not path.is_empty() { panic("a row or column doesn't have a whole sum") }
  }

  table.numerators.map(numerator => numerator == denominator)
}

inline fn Table.is_open(self, cell: Int) -> Bool {
  numerator = @numerators[cell]
  (numerator > 0) & (numerator < @denominator)
}

// Returns a line that crosses this one at an open cell, other than the one that the walk came from,
// along with that cell.
inline fn Table.step_from(edit self, line: Line, came_from: Line) -> (Line, Int)? {
  span = @spans[line]
  var next = span.first
  while next <= span.last and not @is_open(span.cell(next)) { next += 1 }
  @spans[line].first = next
  if next > span.last { return none }
  if next != came_from { return (next, span.cell(next)) }

  next = span.last
  while not @is_open(span.cell(next)) { next -= 1 }
  @spans[line].last = next
  if next != came_from { (next, span.cell(next)) } else { none }
}

inline fn Span.cell(self, line: Line) -> Int { @origin + line * @stride }

// Shifts the cycle's cells as far as they can go one way or the other, with odds that leave each
// one's expected value as it was. Rows and columns take turns, so it has an even number of steps.
inline fn Table.shift_around(edit self, cycle: [Step], edit stream: Stream) {
  var room_forward = @denominator, room_back = @denominator
  for pair in 0..cycle.size / 2 {
    (rising, falling) = (@numerators[cycle[2 * pair].exit], @numerators[cycle[2 * pair + 1].exit])
    room_forward = min(room_forward, min(@denominator - rising, falling))
    room_back = min(room_back, min(rising, @denominator - falling))
  }

  goes_forward = stream.below(room_forward + room_back) < room_back
  shift = Int(goes_forward) * (room_forward + room_back) - room_back
  for pair in 0..cycle.size / 2 {
    @numerators[cycle[2 * pair].exit] += shift
    @numerators[cycle[2 * pair + 1].exit] -= shift
  }
}
