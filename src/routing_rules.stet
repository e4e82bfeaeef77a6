// The terms that the claims about a route are written in, and why a limit changes no route.

part of routing

pub spec fn can_trace(front: Front, owners: [Int]) -> Bool {
  front.is_traceable() and labeling.follow_the_front(owners, front)
}

// The points go downhill from `start`, through cells with its label, to where the front started.
pub spec fn is_route(points: [Waypoint], front: Front, owners: [Int], start: Int) -> Bool {
  points.size > 0 and every at, point in points {
    front.grid.index(point.cell) is some(index)
      and front.has_settled(index)
      and owners.get(index) == owners.get(start)
      and (at > 0 or index == start)
      and if at == points.size - 1 {
        front.upwind(index).is_start()
      } else {
        front.grid.index(points[at + 1].cell) is some(next) and front.is_downhill(index, next)
      }
  }
}

// Each point is in the cell that it names, and the two ends are at their cells' centers.
pub spec fn are_placed(points: [Waypoint], grid: Grid) -> Bool {
  points.size > 0
    and points[0].is_centered(grid)
    and points[points.size - 1].is_centered(grid)
    and every point in points { point.is_in_cell(grid) }
}

spec fn Waypoint.is_centered(self, grid: Grid) -> Bool {
  @x == F64(@cell.column) * grid.dx and @y == F64(@cell.row) * grid.dy
}

spec fn Waypoint.is_in_cell(self, grid: Grid) -> Bool {
  (column, row) = (F64(@cell.column), F64(@cell.row))
  (column - 0.5) * grid.dx <= @x <= (column + 0.5) * grid.dx
    and (row - 0.5) * grid.dy <= @y <= (row + 0.5) * grid.dy
}

spec fn Visit.is_on(self, front: Front) -> Bool {
  front.has_settled(@index) and front.grid.index(@cell) == @index
}

// The visits are the first part of a route from `start`.
spec fn is_descent(visits: [Visit], front: Front, owners: [Int], start: Int) -> Bool {
  visits.size > 0
    and visits[0].index == start
    and identical(visits[0].offset, center)
    and (every visit in visits {
      visit.is_on(front) and owners.get(visit.index) == owners.get(start)
    })
    and every at in 1..visits.size { front.is_downhill(visits[at - 1].index, visits[at].index) }
}

// The ends stay where they were, and the other points stay in their cells.
spec fn is_eased(visits: [Visit], before: [Visit]) -> Bool {
  visits.size == before.size
    and (visits.size == 0
      or (identical(visits[0], before[0])
        and identical(visits[visits.size - 1], before[visits.size - 1])))
    and every at, visit in visits { visit.cell == before[at].cell }
}

// Each visit is the one that follows from the visit before.
spec fn is_stepped(visits: [Visit], front: Front, owners: List<Int>) -> Bool {
  can_trace(front, owners) and every at in 1..visits.size {
    visits[at - 1].is_on(front)
      and identical(next_visit(front, owners, visits[at - 1]), some(visits[at]))
  }
}

// Settling more cells changes no route, since each step only reads cells that were settled before.
pub proof fn route_is_kept(
  partial: Front,
  full: Front,
  before: List<Int>,
  after: List<Int>,
  start: Size,
) {
  require can_trace(partial, before) and can_trace(full, after) and full.extends(partial)
  require every index in 0..partial.grid.cell_count {
    if partial.has_settled(index) { before[index] == after[index] }
  }

  require partial.has_settled(start)
  claim if route(partial, before, start) returns a and route(full, after, start) returns b {
    identical(a, b)
  }

  prove every visit: Visit {
    if visit.is_on(partial) {
      visit.is_on(full)
        and identical(next_visit(partial, before, visit), next_visit(full, after, visit))
    }
  } by {
    prove identical(full.upwind(visit.index), partial.upwind(visit.index))
    prove partial.points_downhill(visit.index, partial.upwind(visit.index))
  }

  if descend(partial, before, start) returns a and descend(full, after, start) returns b {
    prove every at in 0..min(a.size, b.size) { identical(a[at], b[at]) }
    prove a.size == b.size
    prove identical(a, b)
  }
}
