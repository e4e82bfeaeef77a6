// Full routes, in both marches.

import fronts {
  Arrivals, Cell, Grid, PointSource, Position, Source, Waypoint, accurate_march, march,
}
import random
import ../support/measures { distance, length, walk }
import ../support/places { draw_position, positions_in }
import ../support/scenes { Method, Numbers, Scene, neighbors, source_at }

test "a route runs from a cell's center to its source's" {
  arrivals = march(Grid(5, 1, dx: 2.0), [1.0, 1.0, 1.0, 0.0, 1.0], [Source { cell: Cell(0, 0) }])
  expect arrivals.route(Cell(2, 0))?.map(point => (point.x, point.y))
    == [(4.0, 0.0), (2.0, 0.0), (0.0, 0.0)]
  expect arrivals.route(Cell(0, 0)) == [Waypoint { cell: Cell(0, 0), x: 0.0, y: 0.0 }]
  expect arrivals.route(Cell(each(3..6), 0)) is none
}

test "a position's route starts exactly there, and is a straight line within one cell" {
  arrivals = march(Grid(3, 1), [1.0, 1.0, 0.0], [Source { cell: Cell(0, 0) }])
  end = Waypoint { cell: Cell(0, 0), x: 0.0, y: 0.0 }
  expect arrivals.route_at(Position(1.3, -0.5))
    == [Waypoint { cell: Cell(1, 0), x: 1.3, y: -0.5 }, end]
  expect arrivals.route_at(Position(0.1, 0.2)) == [Waypoint { ..end, x: 0.1, y: 0.2 }, end]
  expect arrivals.route_at(Position(0.0, 0.0)) == [end]
  expect arrivals.route_at(Position(each(1.5, -0.6, F64.nan()), 0.0)) is none
}

test "a route goes downhill through open cells to its own source" (seed: u32, numbers: Numbers) {
  scene = Scene(seed, numbers).using(each(Method.all), seed)
  arrivals = scene.march()
  for cell in arrivals.order() { check_route(scene, arrivals, cell) }
}

test "a route across a large scene goes downhill to its own source" (seed: u32, numbers: Numbers) {
  scene = Scene(seed, numbers, min_side: 40, max_side: 160).using(each(Method.all), seed)
  arrivals = scene.march()
  order = arrivals.order().reversed()
  for at in 0..order.size by 499 { check_route(scene, arrivals, order[at]) }
}

test "on open ground, a route is nearly straight at any angle" {
  grid = Grid(121, 121, 1.0, each(1.0, 0.5))
  arrivals = march(grid, grid.map(_ => 1.0), [Source { cell: Cell(60, 60) }])
  for along in 0..=120 by 5 {
    for cell in [Cell(along, 0), Cell(along, 120), Cell(0, along), Cell(120, along)] {
      route = arrivals.route(cell) else panic("open ground is all reached")

      // A route in eight directions is up to 8% too long, and turns by 45 degrees at a time.
      expect length(route) <= 1.01 * distance(route[0], route[route.size - 1])
      expect sharpest_turn(route) <= 20.0
    }
  }
}

test "an accurate route runs from one real position to another" {
  grid = Grid(101, 101)
  arrivals = accurate_march(grid, grid.map(_ => 1.0), [source_at(10.4, 20.4)])
  route = arrivals.route_at(Position(40.4, 60.4)) else panic("open ground is all reached")
  expect route.first()?.position() == Position(40.4, 60.4)
  expect route.last()?.position() == Position(10.4, 20.4)
  expect length(route) <= 50.5
}

test "on open ground, an accurate route is straight, however short" (seed: u32) {
  var rng = random.new(seed)
  grid = Grid(30, 30, 1.0, each(1.0, 0.2, 0.01, 20.0))
  (from, to) = (draw_position(edit rng, grid), draw_position(edit rng, grid))
  arrivals = accurate_march(grid, grid.map(_ => 1.0), [PointSource { position: to }])
  route = arrivals.route_at(from) else panic("open ground is all reached")
  expect length(route) <= from.distance_to(to) + 1e-3 * max(grid.dx, grid.dy)

  // Where the line goes exactly through a corner, a waypoint sidesteps into a cell beside it.
  (columns, rows) = ((to.x - from.x) / grid.dx, (to.y - from.y) / grid.dy)
  for point in route {
    aside = columns * (point.y - from.y) / grid.dy - rows * (point.x - from.x) / grid.dx
    expect aside.abs() <= 1e-3 * columns.hypot(rows)
  }
}

test "a route bends around the end of a wall" {
  grid = Grid(101, 61)
  speeds = grid.map(cell => if cell.column == 50 and cell.row < 40 { 0.0 } else { 1.0 })
  arrivals = march(grid, speeds, [Source { cell: Cell(0, 0) }])
  route = arrivals.route(Cell(100, 0)) else panic("there's a way around")
  taut = 2.0 * (49.5).hypot(39.5) + 1.0
  expect taut <= length(route) <= 1.02 * taut
}

test "a route refracts by Snell's law" {
  // The sines are 3/5 on the slow side and 4/5 on the fast side if it crosses at row 45.
  grid = Grid(121, 126)
  speeds = grid.map(cell => if cell.column <= 60 { 3.0 } else { 4.0 })
  arrivals = march(grid, speeds, [Source { cell: Cell(0, 0) }])
  route = arrivals.route(Cell(120, 125)) else panic("open ground is all reached")
  expect route.first_where(point => point.cell.column == 60) is some(bend)
    and (bend.y - 45.0).abs() <= 1.0

  // The exact time is 75 / 3 + 100 / 4, and a march over this range is up to two steps late.
  expect arrivals.time(Cell(120, 125)) is some(time) and 50.0 <= time <= 50.0 + 2.0 / 3.0
}

test "a waypoint moves to the border only where the speed changes sharply" {
  (speed, middle, error) = each((1.05, 1.0, 0.0), (1.2, 1.4999999, 1e-9))
  scene = Scene.from_center(Grid(3, 1), [1.0, 1.0, speed], Cell(0, 0), each(Method.all))
  arrivals = scene.march(F64.infinity())
  route = arrivals.route(Cell(2, 0)) else panic("every cell is open")
  expect route.size == 3 and route.all(point => point.y == 0.0)
  expect route[0].x == 2.0 and (route[1].x - middle).abs() <= error and route[2].x == 0.0
  expect arrivals.short_route(Cell(2, 0), 0.0) == [route[0], route[2]]
}

test "a route crosses a river nearly straight" {
  grid = Grid(101, 101)
  speeds = grid.map(cell => if cell.column == 50 { 0.01 } else { 1.0 })
  (from, to, most) = each((Cell(58, 79), Cell(48, 9), 188.0), (Cell(51, 27), Cell(48, 87), 177.0))
  arrivals = Scene.from_center(grid, speeds, to, each(Method.all)).march()
  expect arrivals.route(from) is some(route) and walk(grid, speeds, route) < most
}

test "a route over a slow strip takes at most a tenth longer than its time" (seed: u32) {
  var rng = random.new(seed)
  side = rng.between(6, 40)
  (grid, is_along_rows) = (Grid(side, side, 0.3, 0.3), rng.chance(0.5))
  width = [1, 1, 2, side / 2][rng.below(4)]
  (first, slow) = (rng.between(1, side - width - 1), [0.1, 1e-6][rng.below(2)].pow(rng.float()))

  // This is -1 on one side of the strip, 0 in it and 1 on the other.
  banks = grid.map(cell => {
    line = if is_along_rows { cell.row } else { cell.column }
    if line < first { -1 } else if line < first + width { 0 } else { 1 }
  })

  var home = rng.below(grid.cell_count)
  while banks[home] == 0 { home = rng.below(grid.cell_count) }
  speeds = banks.map(bank => if bank == 0 { slow } else { 1.0 })
  scene = Scene.centered(grid, speeds, [Source { cell: grid.cell(home) }])
  arrivals = scene.using(each(Method.all), seed).march()
  for _ in 0..60 {
    start = draw_position(edit rng, grid)
    route = arrivals.route_at(start) else panic("every cell is open")
    if grid.index(route[0].cell) is some(index) and banks[index] == -banks[home] {
      expect arrivals.time_at(start) is some(time) and walk(grid, speeds, route) <= 1.1 * time
    }
  }
}

test "a route from bank to bank of a slow strip takes at most a tenth longer than its time" {
  grid = Grid(3, 1)
  speeds = [1.0, each(0.5, 0.01, 1e-6), 1.0]
  source = source_at(each(-0.4, 0.3, 0.499), each(-0.5, 0.0, 0.499))
  arrivals = accurate_march(grid, speeds, [source])
  for start in positions_in(grid, Cell(2, 0)) {
    route = arrivals.route_at(start) else panic("every cell is open")
    expect arrivals.time_at(start) is some(time) and walk(grid, speeds, route) <= 1.1 * time
  }
}

fn check_route(scene: Scene, arrivals: Arrivals, cell: Cell) {
  expect arrivals.route(cell) == arrivals.route_at(scene.grid.center(cell))
  for position in positions_in(scene.grid, cell) {
    route = arrivals.route_at(position) else panic("a settled cell has routes")
    expect route[0].cell == cell and route[0].position() == position
    is_line = route.size == 2 and route[1].cell == cell and route[1] != route[0]
    check_waypoints(scene, arrivals, if is_line { route[1..] } else { route[..] })
  }
}

fn check_waypoints(scene: Scene, arrivals: Arrivals, route: [Waypoint]) {
  (cell, last) = (route[0].cell, route.size - 1)
  expect Set.of(route.map(point => point.cell)).size == route.size
  for at, point in route {
    expect scene.is_open(point.cell) and arrivals.label(point.cell) == arrivals.label(cell)
    expect scene.grid.cell_at(point.position()) == point.cell
    if at == 0 or at == last { continue }
    expect (point.x / scene.grid.dx - F64(point.cell.column)).abs() < 0.5
    expect (point.y / scene.grid.dy - F64(point.cell.row)).abs() < 0.5
  }

  // Cells that share a side make a rectangle, so a line between their waypoints stays in them.
  times = route.map(point => arrivals.time(point.cell) else panic("it's settled"))
  for at in 1..route.size {
    expect neighbors(route[at - 1].cell).has(route[at].cell) and times[at] <= times[at - 1]
  }

  label = arrivals.label(cell) else panic("a settled cell has a label")
  claimant = scene.sources.first_where(source => scene.due(source, route[last].cell) == times[last])
  expect claimant?.position == route[last].position() and claimant?.label == label
}

// Returns the largest change of heading at any waypoint, in degrees.
fn sharpest_turn(route: [Waypoint]) -> F64 {
  var sharpest = 0.0
  for at in 2..route.size {
    (a, b, c) = (route[at - 2], route[at - 1], route[at])
    cross = (b.x - a.x) * (c.y - b.y) - (b.y - a.y) * (c.x - b.x)
    dot = (b.x - a.x) * (c.x - b.x) + (b.y - a.y) * (c.y - b.y)
    sharpest = max(sharpest, cross.atan2(dot).abs().to_degrees())
  }

  sharpest
}
