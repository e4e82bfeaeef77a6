// The terms that the claims about a route are written in, and why a limit changes no route.

part of routing

pub spec fn can_trace(front: Front, owners: [Int]) -> Bool {
  front.is_traceable() and labeling.follow_the_front(owners, front)
}

// The points go downhill from `start`, through cells with its label, to where the front started.
// Only a route that stays in one cell has two points in it.
pub spec fn is_route(points: [Waypoint], front: Front, owners: [Int], start: Int) -> Bool {
  points.size > 0 and every at, point in points {
    front.grid.index(point.cell) is some(index)
      and front.has_settled(index)
      and owners.get(index) == owners.get(start)
      and (at > 0 or index == start)
      and if at == points.size - 1 {
        front.upwind(index).is_start() and point.is_at(front.origin(index).position)
      } else {
        front.grid.index(points[at + 1].cell) is some(next)
          and (front.is_downhill(index, next) or is_line_in_cell(points))
      }
  }
}

pub spec fn is_line_in_cell(points: [Waypoint]) -> Bool {
  points.size == 2
    and points[0].cell == points[1].cell
    and points[0].position() != points[1].position()
}

// Each point between the two ends is in the cell that it names.
pub spec fn stays_in_cells(points: [Waypoint], grid: Grid) -> Bool {
  points.size > 0 and every at in 1..points.size - 1 { points[at].is_in_cell(grid) }
}

// `==` takes in both zeros, and `identical` a coordinate that isn't a number.
pub spec fn Waypoint.is_at(self, position: Position) -> Bool {
  @position() == position or identical(@position(), position)
}

pub spec fn Waypoint.is_in_cell(self, grid: Grid) -> Bool {
  (column, row) = (F64(@cell.column), F64(@cell.row))
  (column - 0.5) * grid.dx <= @x <= (column + 0.5) * grid.dx
    and (row - 0.5) * grid.dy <= @y <= (row + 0.5) * grid.dy
}

pub proof fn center_is_in_cell(point: Waypoint, grid: Grid) {
  claim if grid.index(point.cell) is not none and point.is_at(grid.center(point.cell)) {
    point.is_in_cell(grid)
  }

  if grid.index(point.cell) is not none {
    prove coordinate(point.cell.column, 0.0, grid.dx) == grid.center(point.cell).x
    prove coordinate(point.cell.row, 0.0, grid.dy) == grid.center(point.cell).y
  }
}

spec fn Visit.is_on(self, front: Front) -> Bool {
  front.has_settled(@index) and front.grid.index(@cell) == @index
}

// The visits are the first part of a route from `start`.
spec fn is_descent(visits: [Visit], front: Front, owners: [Int], start: Int) -> Bool {
  visits.size > 0
    and visits[0].index == start
    and (every visit in visits {
      visit.is_on(front) and owners.get(visit.index) == owners.get(start)
    })
    and every at in 1..visits.size { front.is_downhill(visits[at - 1].index, visits[at].index) }
}

// The ends stay where they were, and the other points stay in their cells.
spec fn is_eased(visits: [Visit], before: [Visit]) -> Bool {
  visits.size == before.size
    and (visits.size == 0
      or (identical(visits[0], before[0])
        and identical(visits[visits.size - 1], before[visits.size - 1])))
    and every at, visit in visits { visit.cell == before[at].cell }
}

// Each visit is the one that follows from the visit before.
spec fn is_stepped(visits: [Visit], front: Front, owners: List<Int>) -> Bool {
  can_trace(front, owners) and every at in 1..visits.size {
    visits[at - 1].is_on(front)
      and identical(next_visit(front, owners, visits[at - 1]), some(visits[at]))
  }
}

// Settling more cells changes no route, since each step only reads cells that were settled before.
pub proof fn route_is_kept(
  partial: Front,
  full: Front,
  before: List<Int>,
  after: List<Int>,
  speeds: [F64],
  start: Size,
  from: Position,
) {
  require can_trace(partial, before) and can_trace(full, after) and full.extends(partial)
  require every index in 0..partial.grid.cell_count {
    if partial.has_settled(index) { before[index] == after[index] }
  }

  require partial.has_settled(start) and speeds.size == partial.grid.cell_count
  claim if route(partial, before, speeds, start, from) returns a
      and route(full, after, speeds, start, from) returns b {
    identical(a, b)
  }

  prove every visit: Visit {
    if visit.is_on(partial) {
      visit.is_on(full)
        and identical(next_visit(partial, before, visit), next_visit(full, after, visit))
    }
  } by {
    prove identical(full.upwind(visit.index), partial.upwind(visit.index))
    prove partial.points_downhill(visit.index, partial.upwind(visit.index))
  }

  if descend(partial, before, start, from) returns a
      and descend(full, after, start, from) returns b {
    prove every at in 0..min(a.size, b.size) { identical(a[at], b[at]) }
    prove a.size == b.size
    prove identical(a, b)
  }
}
