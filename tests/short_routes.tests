// Short routes, on small examples.

import fronts { Arrivals, Cell, Grid, Position, Source, Waypoint, accurate_march, march }
import ../support/measures { walk }
import ../support/scenes { Method, Scene, source_at }

test "a straight trip is just its two ends" {
  arrivals = open_ground()
  (start, source) = (Position(40.4, 60.4), Position(10.4, 20.4))
  tolerance = each(0.1, F64.infinity())
  expect arrivals.route_at(start)?.size == 71
  expect positions(arrivals.short_route_at(start, tolerance)) == [start, source]
  expect positions(arrivals.short_route_at(Position(10.1, 20.0), tolerance))
    == [Position(10.1, 20.0), source]
  expect positions(arrivals.short_route_at(source, tolerance)) == [source]
}

test "the plain march's straight trip is just its two ends, given room for its curve" {
  grid = Grid(41, 41)
  arrivals = march(grid, grid.map(_ => 1.0), [Source { cell: Cell(5, 5) }])
  expect arrivals.route(Cell(35, 19))?.size == 45
  expect positions(arrivals.short_route(Cell(35, 19), 1.0))
    == [Position(35.0, 19.0), Position(5.0, 5.0)]
}

test "a curve keeps more waypoints as the tolerance shrinks, in the spacings' units" {
  scale = each(1.0, 30.0, 1e-200, 1e200)
  grid = Grid(101, 101, scale, scale)
  speeds = grid.map(cell => (1.0 + 0.05 * F64(cell.row)) * scale)
  arrivals = accurate_march(grid, speeds, [source_at(20.3 * scale, 10.4 * scale)])
  start = Position(80.2 * scale, 10.3 * scale)
  expect arrivals.route_at(start)?.size == 85
  expect arrivals.short_route_at(start, 0.5 * scale) is some(route) and 6 <= route.size <= 14
  expect arrivals.short_route_at(start, 0.05 * scale) is some(route) and 17 <= route.size <= 32

  // One straight leg would take 14% longer than the curve.
  expect arrivals.short_route_at(start, F64.infinity())?.size == 3
}

test "a short route leads to the source that claims its start" {
  grid = Grid(41, 41)
  sources = [source_at(10.4, 20.0, label: 1), source_at(30.4, 20.0, label: 2, start: 1.0)]
  arrivals = accurate_march(grid, grid.map(_ => 1.0), sources)
  expect positions(arrivals.short_route_at(Position(24.4, 28.0), 0.1))
    == [Position(24.4, 28.0), Position(30.4, 20.0)]
}

test "an unreached start has no short route" {
  arrivals = open_ground(limit: 40.0)
  for start in [Position(40.4, 60.4), Position(-1.0, 0.0), Position(F64.nan(), 0.0)] {
    expect arrivals.short_route_at(start, 0.1) is none
  }

  for cell in [Cell(40, 60), Cell(-1, 0)] { expect arrivals.short_route(cell, 0.1) is none }
}

test "a bad tolerance is refused, whether or not the start was reached" {
  arrivals = open_ground(limit: 40.0)
  tolerance = each(-1.0, F64.nan(), -5e-324, -F64.infinity())
  for start in [Position(40.4, 60.4), Position(-1.0, 0.0), Position(10.1, 20.0)] {
    expect arrivals.short_route_at(start, tolerance) fails :bad_tolerance
  }

  for cell in [Cell(40, 60), Cell(-1, 0), Cell(10, 20)] {
    expect arrivals.short_route(cell, tolerance) fails :bad_tolerance
  }
}

test "a long corridor is one leg, even with no tolerance" {
  grid = Grid(200_000, 1)
  arrivals = march(grid, grid.map(_ => 1.0), [Source { cell: Cell(0, 0) }])
  for tolerance in [0.001, 0.0, -0.0] {
    expect positions(arrivals.short_route(Cell(199_999, 0), tolerance))
      == [Position(199_999.0, 0.0), Position(0.0, 0.0)]
  }
}

test "a short route goes around a wall, however large the tolerance" {
  grid = Grid(101, 61)
  speeds = grid.map(cell => if cell.column == 50 and cell.row < 40 { 0.0 } else { 1.0 })
  arrivals = accurate_march(grid, speeds, [source_at(0.0, 0.0)])
  route = arrivals.short_route(Cell(100, 0), each(50.0, F64.infinity())) else panic("it's reached")
  expect 3 <= route.size <= 4
  for point in route[1..route.size - 1] { expect point.y > 39.5 }
}

test "a short route keeps out of slow ground that the full one skirts" {
  grid = Grid(101, 101)
  speeds = grid.map(cell => if 30 <= cell.column <= 70 and cell.row <= 50 { 0.01 } else { 1.0 })
  arrivals = Scene.from_center(grid, speeds, Cell(10, 50), each(Method.all)).march()
  for tolerance in [0.05, 0.5, F64.infinity()] {
    route = arrivals.short_route(Cell(90, 50), tolerance) else panic("it's reached")
    expect walk(grid, speeds, route) < 85.0 and route.size <= 8
  }
}

test "a short route goes around a slow strip if the full one does" {
  grid = Grid(21, 21)
  speeds = grid.map(cell => if cell.column == 10 and cell.row <= 14 { 0.001 } else { 1.0 })
  arrivals = Scene.from_center(grid, speeds, Cell(2, 2), each(Method.all)).march()
  for tolerance in [0.5, F64.infinity()] {
    route = arrivals.short_route(Cell(18, 2), tolerance) else panic("it's reached")
    expect walk(grid, speeds, route) < 32.0 and route.size <= 8
  }
}

fn open_ground(limit: F64 = F64.infinity()) -> Arrivals {
  grid = Grid(101, 101)
  accurate_march(grid, grid.map(_ => 1.0), [source_at(10.4, 20.4)], limit)
}

fn positions(route: List<Waypoint>?) -> List<Position>? {
  (try route).map(point => point.position())
}
