// The straight line between two waypoints, and what lies near it.

import ./grids { Cell, Grid, Position }
import ./margins { clearance }
import ./routing { Waypoint }
import ./spans { Span, part_within }

pub type Leg { from: Waypoint, to: Waypoint }

pub fn Leg.new(from: Waypoint, to: Waypoint) -> Leg { Leg { from, to } }

// Measures to the nearest point of the leg, which may be one of its ends.
pub fn Leg.distance_to(self, point: Position) -> F64 {
  (from, to) = (@from.position(), @to.position())
  longer = max((to.x - from.x).abs(), (to.y - from.y).abs())
  if longer == 0.0 { return from.distance_to(point) }

  // No two lengths are multiplied, since that could overflow or underflow.
  (run, rise) = ((to.x - from.x) / longer, (to.y - from.y) / longer)
  length = (run * run + rise * rise).sqrt()
  (x, y) = (run / length, rise / length)
  if (point.x - from.x) * x + (point.y - from.y) * y <= 0.0 { return from.distance_to(point) }
  if (point.x - to.x) * x + (point.y - to.y) * y >= 0.0 { return to.distance_to(point) }
  ((point.x - from.x) * y - (point.y - from.y) * x).abs()
}

// Returns whether the leg keeps off every cell with zero speed. It never leaves the columns and
// rows between its ends' cells, so an end may be on the very edge of a wall that's outside those.
pub fn Leg.is_open(self, grid: Grid, speeds: [F64]) -> Bool {
  require speeds.size == grid.cell_count

  (a, b) = (@from.cell, @to.cell)
  (low_row, high_row) = (min(a.row, b.row), max(a.row, b.row))
  for column in min(a.column, b.column)..=max(a.column, b.column) {
    Span { low, high } = @span_in(column, grid)
    first = (low - clearance).round().to_int_clamped(low_row, high_row)
    last = (high + clearance).round().to_int_clamped(low_row, high_row)
    for row in first..=last {
      index = grid.index(Cell(column, row)) else return false
      if speeds[index] == 0.0 { return false }
    }
  }

  true
}

// Returns the least and greatest y of the leg's part in a column, in cells.
fn Leg.span_in(self, column: Int, grid: Grid) -> Span {
  (from_x, to_x) = (@from.x / grid.dx - F64(column), @to.x / grid.dx - F64(column))
  (from_y, to_y) = (@from.y / grid.dy, @to.y / grid.dy)
  part = part_within(from_x, to_x, 0.5 + clearance)
  Span.between(from_y + part.low * (to_y - from_y), from_y + part.high * (to_y - from_y))
}

// Returns how long it takes to walk the leg, at the speed of each cell on the way.
pub fn Leg.duration(self, grid: Grid, speeds: [F64]) -> F64 {
  require speeds.size == grid.cell_count

  longer = max((@to.x - @from.x).abs(), (@to.y - @from.y).abs())
  if longer == 0.0 { return 0.0 }

  end = @to.cell
  var cell = @from.cell, done = 0.0, total = 0.0

  // Each step is to a new column or row, so the end comes before the count runs out.
  for _ in 0..grid.columns + grid.rows {
    index = grid.index(cell) else return F64.infinity()
    in_column = part_until_leaving(cell.column, end.column, @from.x, @to.x, grid.dx)
    in_row = part_until_leaving(cell.row, end.row, @from.y, @to.y, grid.dy)
    part = min(in_column, in_row)
    if part > done { total += (part - done) * (longer / speeds[index]) }
    if cell == end { break }

    done = part
    if cell.row == end.row or (cell.column != end.column and in_column < in_row) {
      cell.column += if cell.column < end.column { 1 } else { -1 }
    } else {
      cell.row += if cell.row < end.row { 1 } else { -1 }
    }
  }

  // The leg's length could overflow where its time doesn't.
  (run, rise) = ((@to.x - @from.x) / longer, (@to.y - @from.y) / longer)
  total * (run * run + rise * rise).sqrt()
}

// Returns how much of a leg is done when it leaves a column or a row, on its way to the `last`.
fn part_until_leaving(line: Int, last: Int, from: F64, to: F64, spacing: F64) -> F64 {
  if line == last { return 1.0 }
  border = (F64(line) + if line < last { 0.5 } else { -0.5 }) * spacing
  (border - from) / (to - from)
}
