// Traces routes downhill through the times. descent.stet finds a route's cells and where it enters
// each, and then smoothing.stet and bends.stet move those points within their cells.

part descent, smoothing, bends, routing_rules

import ./grids { Cell, Grid, Position }
import ./labeling
import ./marching { Front, Step }
import ./margins { bend_offset, max_rounded_offset, max_taut_offset }
import ./spans { Span, part_within }

// A point on a route, and the cell that it's in. The center of a cell is at x = column * dx and
// y = row * dy.
pub data Waypoint { cell: Cell, x: F64, y: F64 }

pub fn Waypoint.position(self) -> Position { Position(@x, @y) }

fn waypoint_at(cell: Cell, position: Position) -> Waypoint {
  Waypoint { cell, x: position.x, y: position.y }
}

// How far a point is from its cell's center, in cells. The sides are at -0.5 and 0.5.
type Offset { x: F64, y: F64 }
  claim -0.5 <= @x <= 0.5 and -0.5 <= @y <= 0.5

// Rounding can carry a position that's on a side just past it.
fn Offset.new(grid: Grid, cell: Cell, position: Position) -> Offset {
  center = grid.center(cell)
  Offset {
    x: limited((position.x - center.x) / grid.dx, 0.5),
    y: limited((position.y - center.y) / grid.dy, 0.5),
  }
}

fn limited(offset: F64, bound: F64) -> F64 {
  if offset < -bound { -bound } else if offset <= bound { offset } else { bound }
}

type Visit { index: Size, cell: Cell, offset: Offset }
  claim Size.of(@cell.column) is not none and Size.of(@cell.row) is not none

// Returns a waypoint in each cell from a position in a settled one to a source with its label.
pub fn route(
  front: Front,
  owners: [Int],
  speeds: [F64],
  start: Size,
  from: Position,
) -> List<Waypoint> {
  require speeds.size == front.grid.cell_count
  proved require can_trace(front, owners) and front.has_settled(start)
  claim is_route(result, front, owners, start) and stays_in_cells(result, front.grid)
  claim identical(result[0].position(), from)

  visits = descend(front, owners, start, from)
  end = visits[visits.size - 1]
  is_centered = not front.is_accurate() and from == front.grid.center(visits[0].cell)
  easing: Easing = if is_centered { :rounded } else { :taut }
  on_the_way = visits.map(visit => speeds[visit.index])
  waypoints(front.grid, visits, on_the_way, from, front.origin(end.index).position, easing)
}

// Smooths a descent, and puts its ends at exactly two positions. If they're apart in one cell, that
// cell gets a waypoint for each. `speeds` has one for each visit.
fn waypoints(
  grid: Grid,
  take visits: List<Visit>,
  speeds: [F64],
  from: Position,
  to: Position,
  easing: Easing,
) -> List<Waypoint> {
  require speeds.size == visits.size
  proved require visits.size > 0
  spec count = (old visits).size

  claim result.size == if count == 1 and from != to { 2 } else { count }
  claim every at, point in result { point.cell == (old visits)[min(at, count - 1)].cell }
  claim identical(result[0].position(), from) and result[result.size - 1].is_at(to)
  claim stays_in_cells(result, grid)

  last = visits.size - 1
  (start, end) = (waypoint_at(visits[0].cell, from), waypoint_at(visits[last].cell, to))
  if last == 0 and from != to { return [start, end] }

  visits[last].offset = Offset(grid, end.cell, to)
  ease(edit visits, speeds, grid, easing)
  var points = visits.map(visit => visit.waypoint(grid))
  points[last] = end
  points[0] = start
  points
}

fn Visit.waypoint(self, grid: Grid) -> Waypoint {
  claim result.cell == @cell and result.is_in_cell(grid)

  x = coordinate(@cell.column, @offset.x, grid.dx)
  y = coordinate(@cell.row, @offset.y, grid.dy)
  Waypoint { cell: @cell, x, y }
}

// Returns the x of a point in a column, or the y of one in a row.
fn coordinate(line: Size, offset: F64, spacing: F64) -> F64 {
  proved require -0.5 <= offset <= 0.5 and spacing > 0.0 and spacing.is_finite()
  claim (F64(line) - 0.5) * spacing <= result <= (F64(line) + 0.5) * spacing
  claim if offset == 0.0 { result == F64(line) * spacing }

  prove F64(line) - 0.5 == F64(line) + -0.5
  (F64(line) + offset) * spacing
}
