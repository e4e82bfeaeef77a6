// Traces routes downhill through the times.
//
// A route crosses each cell in a straight line, against the direction in which the front crossed
// it, and leaves by a side. So it only ever enters a neighbor that the cell's time came from.
// Unlike small steps down an interpolated gradient, it can't stall, circle or clip a wall.

part routing_rules

import ./grids { Cell, Grid }
import ./labeling
import ./marching { Front, Upwind }

// A point on a route, and the cell that it's in. The center of a cell is at x = column * dx and
// y = row * dy.
pub data Waypoint { cell: Cell, x: F64, y: F64 }

// How far a point is from its cell's center, in cells. The sides are at -0.5 and 0.5.
type Offset { x: F64, y: F64 }

type Visit { index: Size, cell: Cell, offset: Offset }

const center = Offset { x: 0.0, y: 0.0 }

// Waypoints keep just inside their cells, so that a route along a wall doesn't touch it.
const max_offset = 0.49

// This many rounds spread a turn over about five waypoints on each side.
const easing_rounds = 16

// Returns a waypoint in each cell from a settled one to a source with its label.
pub fn route(front: Front, owners: [Int], start: Size) -> List<Waypoint> {
  proved require can_trace(front, owners) and front.has_settled(start)
  claim is_route(result, front, owners, start)

  waypoints(front.grid, descend(front, owners, start))
}

// Lists where a route enters each cell, except that it starts at a center.
fn descend(front: Front, owners: [Int], start: Size) -> List<Visit> {
  proved require can_trace(front, owners) and front.has_settled(start)
  claim terminates
  claim is_descent(result, front, owners, start)
  claim is_stepped(result, front, owners)
  claim front.upwind(result[result.size - 1].index).is_start()

  var visit = Visit { index: start, cell: front.grid.cell(start), offset: center }
  var visits: List<Visit> = [visit]
  while next_visit(front, owners, visit) is some(next) {
    invariant is_descent(visits, front, owners, start) and identical(visits[visits.size - 1], visit)
    invariant is_stepped(visits, front, owners)
    decreases front.rank(visit.index)

    visits.push(next)
    visit = next
  }

  visits
}

// Crosses a cell to an upwind neighbor with the same label. Only a source has none.
fn next_visit(front: Front, owners: [Int], visit: Visit) -> Visit? {
  proved require can_trace(front, owners) and visit.is_on(front)
  claim (result is none) == front.upwind(visit.index).is_start()
  claim if result is some(next) {
    next.is_on(front)
      and front.is_downhill(visit.index, next.index)
      and owners[next.index] == owners[visit.index]
  }

  (index, entry) = (visit.index, visit.offset)
  upwind = front.upwind(index)
  (in_row, in_column) = (index + upwind.x, index + upwind.y * front.grid.columns)
  may_use_row = upwind.x != 0 and owners[in_row] == owners[index]
  may_use_column = upwind.y != 0 and owners[in_column] == owners[index]
  if not may_use_row and not may_use_column { return none }

  uses_row = may_use_row and (not may_use_column or meets_row_neighbor_first(entry, upwind))
  exit = exit_point(entry, upwind, uses_row)
  next = if uses_row { in_row } else { in_column }
  offset = if uses_row { Offset { ..exit, x: -exit.x } } else { Offset { ..exit, y: -exit.y } }
  Visit { index: next, cell: front.grid.cell(next), offset }
}

// Smooths a descent, and ends it at its last cell's center.
fn waypoints(grid: Grid, take visits: List<Visit>) -> List<Waypoint> {
  proved require visits.size > 0 and identical(visits[0].offset, center)
  claim result.size == (old visits).size
  claim every at, point in result { point.cell == (old visits)[at].cell }

  visits[visits.size - 1].offset = center
  ease(edit visits)
  visits.map(visit => {
    position = visit.offset_from(Cell(0, 0))
    Waypoint { cell: visit.cell, x: position.x * grid.dx, y: position.y * grid.dy }
  })
}

// A route's progress across a cell on one axis: how far it is from the side that it's heading for,
// and how fast it's getting there.
type Approach { gap: F64, rate: F64 }

fn approaches(entry: Offset, upwind: Upwind) -> (Approach, Approach) {
  x = Approach { gap: 0.5 - entry.x * F64(upwind.x), rate: upwind.x_weight }
  y = Approach { gap: 0.5 - entry.y * F64(upwind.y), rate: 1.0 - x.rate }
  (x, y)
}

fn Approach.ends_before(self, other: Approach) -> Bool { @gap * other.rate < other.gap * @rate }

// Returns the gap that's left when `other` ends. One that ends first slides along its side.
fn Approach.gap_after(self, other: Approach) -> F64 {
  if other.ends_before(self) { @gap - other.gap * @rate / other.rate } else { 0.0 }
}

fn meets_row_neighbor_first(entry: Offset, upwind: Upwind) -> Bool {
  (x, y) = approaches(entry, upwind)
  x.ends_before(y)
}

// Returns where a route leaves a cell for the upwind neighbor in its row, or else in its column.
fn exit_point(entry: Offset, upwind: Upwind, uses_row: Bool) -> Offset {
  (x, y) = approaches(entry, upwind)
  (x_gap, y_gap) = if uses_row { (0.0, y.gap_after(x)) } else { (x.gap_after(y), 0.0) }
  Offset {
    x: if upwind.x == 0 { entry.x } else { (0.5 - x_gap) * F64(upwind.x) },
    y: if upwind.y == 0 { entry.y } else { (0.5 - y_gap) * F64(upwind.y) },
  }
}

// Draws each point toward the middle of those beside it, as far as its cell allows. This rounds off
// the hook that a route has near a source, where the front is too curved for the grid.
fn ease(edit visits: [Visit]) {
  claim is_eased(visits, old visits)

  for _ in 0..easing_rounds {
    invariant is_eased(visits, old visits)

    for at in 1..visits.size - 1 {
      invariant is_eased(visits, old visits)

      before = visits[at - 1].offset_from(visits[at].cell)
      after = visits[at + 1].offset_from(visits[at].cell)
      visits[at].offset = Offset {
        x: ((before.x + after.x) / 2.0).clamp(-max_offset, max_offset),
        y: ((before.y + after.y) / 2.0).clamp(-max_offset, max_offset),
      }
    }
  }
}

fn Visit.offset_from(self, origin: Cell) -> Offset {
  Offset {
    x: F64(@cell.column - origin.column) + @offset.x,
    y: F64(@cell.row - origin.row) + @offset.y,
  }
}
