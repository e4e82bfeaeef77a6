import random

fn leg_between(grid: Grid, from: Position, to: Position) -> Leg {
  Leg(waypoint_in(grid, from), waypoint_in(grid, to))
}

fn waypoint_in(grid: Grid, position: Position) -> Waypoint {
  cell = grid.cell_at(position) else panic("it's on the grid")
  Waypoint { cell, x: position.x, y: position.y }
}

test "a distance is to the nearest point of the leg, at any scale" {
  scale = each(1.0, 1e-300, 1e300)
  grid = Grid(20, 20, scale, scale)
  leg = leg_between(grid, Position(3.0 * scale, 4.0 * scale), Position(9.0 * scale, 12.0 * scale))

  // These are beside the leg, on it, and past each end of it.
  (x, y, distance) = each((10.0, 5.0, 5.0), (6.0, 8.0, 0.0), (0.0, 0.0, 5.0), (14.0, 24.0, 13.0))
  expect (leg.distance_to(Position(x * scale, y * scale)) / scale).is_near(distance, 1e-12)
}

test "a leg may have no length, or one that overflows" {
  point = Position(1.0, 1.0)
  expect leg_between(Grid(2, 2), point, point).distance_to(Position(4.0, 5.0)) == 5.0

  leg = leg_between(Grid(17, 17, 1e307, 1e307), Position(0.0, 0.0), Position(1.6e308, 1.6e308))
  expect leg.distance_to(Position(1.5e308, 1.5e308)) == 0.0
  expect (leg.distance_to(Position(1.6e308, 0.0)) / 1.6e308).is_near((0.5).sqrt(), 1e-12)
}

test "a leg can't slip between walls that meet at a corner, even from that corner" {
  grid = Grid(2, 2)
  start = each(1.0, 0.5)
  leg = leg_between(grid, Position(start, start), Position(0.0, 0.0))
  expect leg.is_open(grid, [1.0, 1.0, 1.0, 1.0])
  expect not leg.is_open(grid, [1.0, 0.0, 0.0, 1.0])
}

test "a leg may follow the edge of a wall, where that belongs to open cells" {
  grid = Grid(9, 3)
  speeds = grid.map(cell => if cell.row == 1 { 1.0 } else { 0.0 })
  leg = leg_between(grid, Position(0.0, 0.5), Position(8.0, each(0.5, 1.4999999)))
  expect leg.is_open(grid, speeds)
}

test "a leg is walked at the speed of each cell on the way, at any scale" {
  scale = each(1.0, 1e-300, 4e307)
  grid = Grid(3, 2, scale, 1.5 * scale)
  speeds = [1.0, 0.5, 0.0, 0.0, 0.25, 0.125].map(speed => speed * scale)

  // It's 2.5 long, and a quarter of it is in each open cell.
  (a, b) = (Position(0.0, 0.0), Position(2.0 * scale, 1.5 * scale))
  leg = each(leg_between(grid, a, b), leg_between(grid, b, a))
  expect leg.duration(grid, speeds).is_near(2.5 / 4.0 * 15.0, 1e-12)
  expect leg_between(grid, a, a).duration(grid, speeds) == 0.0
}

test "a leg pays nothing for a cell whose edge or corner it only touches" {
  grid = Grid(2, 2)
  along = leg_between(grid, Position(0.0, 0.5), Position(1.0, 0.5))
  expect along.duration(grid, [1e-300, 1e-300, 1.0, 1.0]) == 1.0
  diagonal = leg_between(grid, Position(1.0, 0.0), Position(0.0, 1.0))
  expect diagonal.duration(grid, [1e-300, 1.0, 1.0, 1e-300]) == (2.0).sqrt()
}

// With ends on eighths of a cell, whole numbers say exactly which cells a leg touches.
test "a leg is blocked by just the walls that it touches" (seed: u32) {
  var rng = random.new(seed)
  grid = Grid(6, 6, each(1.0, 0.1, 1e300), each(1.0, 0.7, 1e-300))
  (a, b) = (draw_eighths(edit rng), draw_eighths(edit rng))
  leg = Leg(waypoint_on(grid, a), waypoint_on(grid, b))
  for wall in grid.map(cell => cell) {
    sides = [(-4, -4), (-4, 4), (4, -4), (4, 4)].map(((x, y)) => {
      (b.0 - a.0) * (8 * wall.row + y - a.1) - (b.1 - a.1) * (8 * wall.column + x - a.0)
    })

    is_touched = is_between(wall.column, leg.from.cell.column, leg.to.cell.column)
      and is_between(wall.row, leg.from.cell.row, leg.to.cell.row)
      and sides.any(side => side <= 0)
      and sides.any(side => side >= 0)
    speeds = grid.map(cell => if cell == wall { 0.0 } else { 1.0 })
    expect leg.is_open(grid, speeds) == not is_touched
  }
}

fn draw_eighths(edit rng: random.Rng) -> (Int, Int) { (rng.between(-4, 43), rng.between(-4, 43)) }

fn waypoint_on(grid: Grid, eighths: (Int, Int)) -> Waypoint {
  (x, y) = eighths
  cell = Cell((x + 4) / 8, (y + 4) / 8)
  Waypoint { cell, x: F64(x) / 8.0 * grid.dx, y: F64(y) / 8.0 * grid.dy }
}

fn is_between(line: Int, a: Int, b: Int) -> Bool { min(a, b) <= line <= max(a, b) }
