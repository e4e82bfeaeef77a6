// Finds the cells of a route, and where it enters each.
//
// A route crosses each cell in a straight line, against the direction in which the front crossed
// it, and leaves by a side. So it only ever enters a neighbor that the cell's time came from.
// Unlike small steps down an interpolated gradient, it can't stall, circle or clip a wall.

part of routing

// The direction in which a route crosses a cell: which way it goes on each axis, and how much of
// its movement, measured in cells, is along the row.
type Course { x: Step, y: Step, x_share: F32 }

// Lists where a route enters each cell, except that it starts at `from`.
fn descend(front: Front, owners: [Int], start: Size, from: Position) -> List<Visit> {
  proved require can_trace(front, owners) and front.has_settled(start)
  claim terminates
  claim is_descent(result, front, owners, start)
  claim is_stepped(result, front, owners)
  claim identical(result[0].offset, Offset(front.grid, front.grid.cell(start), from))
  claim front.upwind(result[result.size - 1].index).is_start()

  cell = front.grid.cell(start)
  first = Visit { index: start, cell, offset: Offset(front.grid, cell, from) }
  var visit = first
  var visits: List<Visit> = [first]

  // Each step is to a cell that was settled earlier, so the source comes before the count runs out.
  for steps in 0..front.order.size {
    invariant is_descent(visits, front, owners, start) and identical(visits[visits.size - 1], visit)
    invariant is_stepped(visits, front, owners) and identical(visits[0], first)
    invariant front.rank(visit.index) + steps < front.order.size

    next = next_visit(front, owners, visit) else break
    visits.push(next)
    visit = next
  }

  visits
}

// Crosses a cell to an upwind neighbor with the same label. Only a source has none.
fn next_visit(front: Front, owners: [Int], visit: Visit) -> Visit? {
  // An importer's build couldn't prove the first of these if it were a `proved require`.
  require visit.index < front.grid.cell_count and front.is_settled(visit.index)
  proved require can_trace(front, owners)
  claim (result is none) == front.upwind(visit.index).is_start()
  claim if result is some(next) {
    next.is_on(front)
      and front.is_downhill(visit.index, next.index)
      and owners[next.index] == owners[visit.index]
  }

  (index, entry) = (visit.index, visit.offset)
  upwind = front.upwind(index)
  (in_row, in_column) = (index + upwind.x, index + upwind.y * front.grid.columns)
  may_use_row = upwind.x != 0 and owners[in_row] == owners[index]
  may_use_column = upwind.y != 0 and owners[in_column] == owners[index]
  if not may_use_row and not may_use_column { return none }

  to_upwind = Course { x: upwind.x, y: upwind.y, x_share: upwind.x_weight }
  course = if front.is_accurate() { aim(front, visit) else to_upwind } else { to_upwind }
  uses_row = may_use_row and (not may_use_column or meets_row_neighbor_first(entry, course))
  exit = exit_point(entry, course, uses_row)
  next = if uses_row { in_row } else { in_column }
  offset = if uses_row { Offset { ..exit, x: -exit.x } } else { Offset { ..exit, y: -exit.y } }
  Visit { index: next, cell: front.grid.cell(next), offset }
}

// An accurate front's rays converge, so the way back depends on where in its cell a route is.
// Returns none if that way would lead away from an upwind neighbor.
fn aim(front: Front, visit: Visit) -> Course? {
  proved require front.is_accurate() and front.has_settled(visit.index)

  (grid, upwind, heading) = (front.grid, front.upwind(visit.index), front.ray(visit.index).heading)
  radius = front.origin(visit.index).position.distance_to(grid.center(visit.cell))
  columns = -radius * heading.x / grid.dx - visit.offset.x
  rows = -radius * heading.y / grid.dy - visit.offset.y
  x_share = columns.abs() / (columns.abs() + rows.abs())
  if x_share.is_nan() or columns * F64(upwind.x) < 0.0 or rows * F64(upwind.y) < 0.0 { return none }

  Course {
    x: step_toward(columns, upwind.x),
    y: step_toward(rows, upwind.y),
    x_share: F32(x_share),
  }
}

fn step_toward(cells: F64, upwind: Step) -> Step {
  if cells < 0.0 { -1 } else if cells > 0.0 { 1 } else { upwind }
}

// A route's progress across a cell on one axis: how far it is from the side that it's heading for,
// and how fast it's getting there.
type Approach { gap: F64, rate: F64 }

fn approaches(entry: Offset, course: Course) -> (Approach, Approach) {
  x = Approach { gap: 0.5 - entry.x * F64(course.x), rate: course.x_share }
  y = Approach { gap: 0.5 - entry.y * F64(course.y), rate: 1.0 - x.rate }
  (x, y)
}

fn Approach.ends_before(self, other: Approach) -> Bool { @gap * other.rate < other.gap * @rate }

// Returns the gap that's left when `other` ends. One that ends first slides along its side.
fn Approach.gap_after(self, other: Approach) -> F64 {
  claim if @gap >= 0.0 { 0.0 <= result <= @gap }

  if not other.ends_before(self) { return 0.0 }
  left = @gap - other.gap * @rate / other.rate

  // Rounding mustn't carry the route past either side.
  if left > 0.0 { min(left, @gap) } else { 0.0 }
}

fn meets_row_neighbor_first(entry: Offset, course: Course) -> Bool {
  (x, y) = approaches(entry, course)
  x.ends_before(y)
}

// Returns where a route leaves a cell for the upwind neighbor in its row, or else in its column.
fn exit_point(entry: Offset, course: Course, uses_row: Bool) -> Offset {
  (x, y) = approaches(entry, course)
  (x_gap, y_gap) = if uses_row { (0.0, y.gap_after(x)) } else { (x.gap_after(y), 0.0) }
  Offset {
    x: if course.x == 0 { entry.x } else { (0.5 - x_gap) * F64(course.x) },
    y: if course.y == 0 { entry.y } else { (0.5 - y_gap) * F64(course.y) },
  }
}
