// Traces routes downhill through the times.
//
// A route crosses each cell in a straight line, against the direction in which the front crossed
// it, and leaves by a side. So it only ever enters a neighbor that the cell's time came from.
// Unlike small steps down an interpolated gradient, it can't stall, circle or clip a wall.

part bends, routing_rules

import ./grids { Cell, Grid, Position }
import ./labeling
import ./marching { Front, Step, Upwind }

// A point on a route, and the cell that it's in. The center of a cell is at x = column * dx and
// y = row * dy.
pub data Waypoint { cell: Cell, x: F64, y: F64 }

pub fn Waypoint.position(self) -> Position { Position(@x, @y) }

fn waypoint_at(cell: Cell, position: Position) -> Waypoint {
  Waypoint { cell, x: position.x, y: position.y }
}

// How far a point is from its cell's center, in cells. The sides are at -0.5 and 0.5.
type Offset { x: F64, y: F64 }
  claim -0.5 <= @x <= 0.5 and -0.5 <= @y <= 0.5

// Rounding can carry a position that's on a side just past it.
fn Offset.new(grid: Grid, cell: Cell, position: Position) -> Offset {
  center = grid.center(cell)
  Offset {
    x: limited((position.x - center.x) / grid.dx, 0.5),
    y: limited((position.y - center.y) / grid.dy, 0.5),
  }
}

fn limited(offset: F64, bound: F64) -> F64 {
  if offset < -bound { -bound } else if offset <= bound { offset } else { bound }
}

type Visit { index: Size, cell: Cell, offset: Offset }
  claim Size.of(@cell.column) is not none and Size.of(@cell.row) is not none

// How a route is smoothed. The plain march's routes from centers are rounded. Near an end that's
// off center, that would put a kink in a straight line, so all other routes are pulled taut.
type Easing = rounded | taut

// Waypoints keep just inside their cells, so that a route along a wall doesn't touch it.
table Easing.max_offset(self) -> F64 {
  :rounded => 0.49
  :taut    => 0.4999
}

// This many rounds spread a turn over about five waypoints on each side.
const easing_rounds = 16

// Returns a waypoint in each cell from a position in a settled one to a source with its label.
pub fn route(
  front: Front,
  owners: [Int],
  speeds: [F64],
  start: Size,
  from: Position,
) -> List<Waypoint> {
  require speeds.size == front.grid.cell_count
  proved require can_trace(front, owners) and front.has_settled(start)
  claim is_route(result, front, owners, start) and are_placed(result, front.grid)
  claim identical(result[0].position(), from)

  visits = descend(front, owners, start, from)
  end = visits[visits.size - 1]
  is_centered = not front.is_accurate() and from == front.grid.center(visits[0].cell)
  easing: Easing = if is_centered { :rounded } else { :taut }
  on_the_way = visits.map(visit => speeds[visit.index])
  waypoints(front.grid, visits, on_the_way, from, front.origin(end.index).position, easing)
}

// Lists where a route enters each cell, except that it starts at `from`.
fn descend(front: Front, owners: [Int], start: Size, from: Position) -> List<Visit> {
  proved require can_trace(front, owners) and front.has_settled(start)
  claim terminates
  claim is_descent(result, front, owners, start)
  claim is_stepped(result, front, owners)
  claim identical(result[0].offset, Offset(front.grid, front.grid.cell(start), from))
  claim front.upwind(result[result.size - 1].index).is_start()

  cell = front.grid.cell(start)
  first = Visit { index: start, cell, offset: Offset(front.grid, cell, from) }
  var visit = first
  var visits: List<Visit> = [first]

  // Each step is to a cell that was settled earlier, so the source comes before the count runs out.
  for steps in 0..front.order.size {
    invariant is_descent(visits, front, owners, start) and identical(visits[visits.size - 1], visit)
    invariant is_stepped(visits, front, owners) and identical(visits[0], first)
    invariant front.rank(visit.index) + steps < front.order.size

    next = next_visit(front, owners, visit) else break
    visits.push(next)
    visit = next
  }

  visits
}

// Crosses a cell to an upwind neighbor with the same label. Only a source has none.
fn next_visit(front: Front, owners: [Int], visit: Visit) -> Visit? {
  // An importer's build couldn't prove the first of these if it were a `proved require`.
  require visit.index < front.grid.cell_count and front.is_settled(visit.index)
  proved require can_trace(front, owners)
  claim (result is none) == front.upwind(visit.index).is_start()
  claim if result is some(next) {
    next.is_on(front)
      and front.is_downhill(visit.index, next.index)
      and owners[next.index] == owners[visit.index]
  }

  (index, entry) = (visit.index, visit.offset)
  upwind = front.upwind(index)
  (in_row, in_column) = (index + upwind.x, index + upwind.y * front.grid.columns)
  may_use_row = upwind.x != 0 and owners[in_row] == owners[index]
  may_use_column = upwind.y != 0 and owners[in_column] == owners[index]
  if not may_use_row and not may_use_column { return none }

  course = if front.is_accurate() { aim(front, visit) else upwind } else { upwind }
  uses_row = may_use_row and (not may_use_column or meets_row_neighbor_first(entry, course))
  exit = exit_point(entry, course, uses_row)
  next = if uses_row { in_row } else { in_column }
  offset = if uses_row { Offset { ..exit, x: -exit.x } } else { Offset { ..exit, y: -exit.y } }
  Visit { index: next, cell: front.grid.cell(next), offset }
}

// An accurate front's rays converge, so the way back depends on where in its cell a route is.
// Returns none if that way would lead away from an upwind neighbor.
fn aim(front: Front, visit: Visit) -> Upwind? {
  proved require front.is_accurate() and front.has_settled(visit.index)

  (grid, upwind, heading) = (front.grid, front.upwind(visit.index), front.ray(visit.index).heading)
  radius = front.origin(visit.index).position.distance_to(grid.center(visit.cell))
  columns = -radius * heading.x / grid.dx - visit.offset.x
  rows = -radius * heading.y / grid.dy - visit.offset.y
  x_weight = columns.abs() / (columns.abs() + rows.abs())
  if x_weight.is_nan() or columns * F64(upwind.x) < 0.0 or rows * F64(upwind.y) < 0.0 {
    return none
  }

  Upwind {
    x: step_toward(columns, upwind.x),
    y: step_toward(rows, upwind.y),
    x_weight: F32(x_weight),
  }
}

fn step_toward(cells: F64, upwind: Step) -> Step {
  if cells < 0.0 { -1 } else if cells > 0.0 { 1 } else { upwind }
}

// Smooths a descent, and puts its ends at exactly two positions. If they're apart in one cell, that
// cell gets a waypoint for each. `speeds` has one for each visit.
fn waypoints(
  grid: Grid,
  take visits: List<Visit>,
  speeds: [F64],
  from: Position,
  to: Position,
  easing: Easing,
) -> List<Waypoint> {
  require speeds.size == visits.size
  proved require visits.size > 0
  spec count = (old visits).size

  claim result.size == if count == 1 and from != to { 2 } else { count }
  claim every at, point in result { point.cell == (old visits)[min(at, count - 1)].cell }
  claim identical(result[0].position(), from) and result[result.size - 1].is_at(to)
  claim are_placed(result, grid)

  last = visits.size - 1
  (start, end) = (waypoint_at(visits[0].cell, from), waypoint_at(visits[last].cell, to))
  if last == 0 and from != to { return [start, end] }

  visits[last].offset = Offset(grid, end.cell, to)
  ease(edit visits, speeds, grid, easing)
  var points = visits.map(visit => visit.waypoint(grid))
  points[last] = end
  points[0] = start
  points
}

fn Visit.waypoint(self, grid: Grid) -> Waypoint {
  claim result.cell == @cell and result.is_in_cell(grid)

  x = coordinate(@cell.column, @offset.x, grid.dx)
  y = coordinate(@cell.row, @offset.y, grid.dy)
  Waypoint { cell: @cell, x, y }
}

fn coordinate(position: Size, offset: F64, spacing: F64) -> F64 {
  proved require -0.5 <= offset <= 0.5 and spacing > 0.0 and spacing.is_finite()
  claim (F64(position) - 0.5) * spacing <= result <= (F64(position) + 0.5) * spacing
  claim if offset == 0.0 { result == F64(position) * spacing }

  prove F64(position) - 0.5 == F64(position) + -0.5
  (F64(position) + offset) * spacing
}

// A route's progress across a cell on one axis: how far it is from the side that it's heading for,
// and how fast it's getting there.
type Approach { gap: F64, rate: F64 }

fn approaches(entry: Offset, upwind: Upwind) -> (Approach, Approach) {
  x = Approach { gap: 0.5 - entry.x * F64(upwind.x), rate: upwind.x_weight }
  y = Approach { gap: 0.5 - entry.y * F64(upwind.y), rate: 1.0 - x.rate }
  (x, y)
}

fn Approach.ends_before(self, other: Approach) -> Bool { @gap * other.rate < other.gap * @rate }

// Returns the gap that's left when `other` ends. One that ends first slides along its side.
fn Approach.gap_after(self, other: Approach) -> F64 {
  claim if @gap >= 0.0 { 0.0 <= result <= @gap }

  if not other.ends_before(self) { return 0.0 }
  left = @gap - other.gap * @rate / other.rate

  // Rounding mustn't carry the route past either side.
  if left > 0.0 { min(left, @gap) } else { 0.0 }
}

fn meets_row_neighbor_first(entry: Offset, upwind: Upwind) -> Bool {
  (x, y) = approaches(entry, upwind)
  x.ends_before(y)
}

// Returns where a route leaves a cell for the upwind neighbor in its row, or else in its column.
fn exit_point(entry: Offset, upwind: Upwind, uses_row: Bool) -> Offset {
  (x, y) = approaches(entry, upwind)
  (x_gap, y_gap) = if uses_row { (0.0, y.gap_after(x)) } else { (x.gap_after(y), 0.0) }
  Offset {
    x: if upwind.x == 0 { entry.x } else { (0.5 - x_gap) * F64(upwind.x) },
    y: if upwind.y == 0 { entry.y } else { (0.5 - y_gap) * F64(upwind.y) },
  }
}

// Draws each point toward the middle of those beside it, as far as its cell allows. This rounds off
// the hook that a route has near a source, where the front is too curved for the grid. Where the
// speed changes sharply, the route bends instead.
fn ease(edit visits: [Visit], speeds: [F64], grid: Grid, easing: Easing) {
  require speeds.size == visits.size
  claim is_eased(visits, old visits)

  bound = easing.max_offset()
  for _ in 0..easing_rounds {
    for at in 1..visits.size - 1 {
      if refracted(visits, speeds, at, grid, bound) is some(offset) {
        visits[at].offset = offset
        continue
      }

      (before, after) = (visits[at - 1].seen_from(visits[at]), visits[at + 1].seen_from(visits[at]))
      (x, y) = match easing {
        :rounded => ((before.0 + after.0) / 2.0, (before.1 + after.1) / 2.0)
        :taut => middle_in_cell(before, after, bound)
      }

      visits[at].offset = Offset { x: limited(x, bound), y: limited(y, bound) }
    }
  }
}

// Returns the point of a line that's nearest its middle while within `bound` of the center on both
// axes. If the line misses that square, it's a point that faces the square's corner.
fn middle_in_cell(from: (F64, F64), to: (F64, F64), bound: F64) -> (F64, F64) {
  (x, y) = (part_within(from.0, to.0, bound), part_within(from.1, to.1, bound))
  (enters, leaves) = (max(x.0, y.0), min(x.1, y.1))
  part = (0.5).clamp(min(enters, leaves), max(enters, leaves))
  (from.0 + part * (to.0 - from.0), from.1 + part * (to.1 - from.1))
}

// Returns the first and last parts of the way between two offsets that are within `bound` of zero.
pub fn part_within(from: F64, to: F64, bound: F64) -> (F64, F64) {
  if from == to { return (0.0, 1.0) }
  (low, high) = ((-bound - from) / (to - from), (bound - from) / (to - from))
  (min(low, high).clamp(0.0, 1.0), max(low, high).clamp(0.0, 1.0))
}

// Returns how far the point is from the center of another's cell, in cells.
fn Visit.seen_from(self, other: Visit) -> (F64, F64) {
  claim result.0.is_finite() and result.1.is_finite()

  x = F64(@cell.column - other.cell.column) + @offset.x
  y = F64(@cell.row - other.cell.row) + @offset.y
  (x, y)
}
