// How near the accurate march's times at positions are to the true ones, by exact geometry.

import fronts { Arrivals, Cell, Grid, PointSource, Position, accurate_march }
import math { tau }
import random { Rng }
import ../support/measures { exact_time, is_near }
import ../support/places { draw_position, positions_in }
import ../support/scenes { source_at }

// How high a cell is, for a width of 1.
const heights = [1.0, 1.0, 0.7, 0.2, 0.01, 1e-9, 3.0, 40.0]

fn draw_grid(edit rng: Rng, max_side: Size) -> Grid {
  Grid(rng.between(1, max_side), rng.between(1, max_side), 1.0, heights[rng.below(heights.size)])
}

fn time_at(arrivals: Arrivals, position: Position) -> F64 {
  arrivals.time_at(position) else panic("open ground is all reached")
}

test "trips between real positions take their true times" {
  grid = each(Grid(101, 101), Grid(101, 505, dy: 0.2))
  arrivals = accurate_march(grid, grid.map(_ => 1.0), [source_at(10.4, 20.4)])
  expect arrivals.time_at(Position(10.4, 20.4)) == 0.0
  expect is_near(arrivals.time_at(Position(10.1, 20.0)), 0.5, 1e-14)
  for (x, y, time) in [(14.6, 26.0, 7.0), (40.4, 60.4, 50.0), (70.4, 100.4, 100.0)] {
    expect is_near(arrivals.time_at(Position(x, y)), time, 1e-9)
  }
}

test "on even ground, one source's times are right everywhere" (seed: u32) {
  var rng = random.new(seed)
  grid = draw_grid(edit rng, 40)
  speed = (6.0 * rng.float() - 3.0).exp()
  source = PointSource { position: draw_position(edit rng, grid), start: rng.float() - 0.5 }
  check_even_ground(grid, speed, source)
}

const scales = [1e-300, 1e-160, 1e-17, 1.0, 1e17, 1e160, 1e300]

test "one source's times are right at any scale, and on the narrowest cells" (seed: u32) {
  var rng = random.new(seed)
  grid = Grid(7, 7, scales[rng.below(scales.size)], scales[rng.below(scales.size)])
  speed = max(grid.dx, grid.dy) * (10.0).powi(rng.between(-5, 5))
  check_even_ground(grid, speed, PointSource { position: draw_position(edit rng, grid) })
}

test "a cell may be too wide to measure in its own heights" {
  check_even_ground(Grid(2, 2, 1e160, 1e-160), 1.0, source_at(0.0, 0.0))
}

fn check_even_ground(grid: Grid, speed: F64, source: PointSource) {
  arrivals = accurate_march(grid, grid.map(_ => speed), [source])

  // The promise is a fifth of a crossing, but anything more than rounding is a slip.
  tolerance = 1e-6 * max(grid.dx, grid.dy) / speed
  for position in grid.map(cell => positions_in(grid, cell)).join([]) {
    exact = source.start + source.position.distance_to(position) / speed
    expect is_near(arrivals.time_at(position), exact, tolerance)
  }
}

test "smoothly varying ground is crossed in its true time" {
  grid = Grid(101, 101)
  speeds = grid.map(cell => 1.0 + 0.05 * F64(cell.row))
  arrivals = accurate_march(grid, speeds, [source_at(20.3, 10.4)])
  for (x, y, time) in [(80.2, 0.3, 41.216), (70.6, 60.7, 26.697), (20.3, 90.0, 25.721)] {
    expect is_near(arrivals.time_at(Position(x, y)), time, 0.2)
  }
}

test "each of two sources has its own times" {
  grid = Grid(41, 41)
  sources = [source_at(10.4, 20.0, label: 1), source_at(30.4, 20.0, label: 2, start: 1.0)]
  arrivals = accurate_march(grid, grid.map(_ => 1.0), sources)
  (position, label, time) = each((Position(16.4, 28.0), 1, 10.0), (Position(24.4, 28.0), 2, 11.0))
  expect arrivals.label_at(position) == label and is_near(arrivals.time_at(position), time, 1e-9)
  expect arrivals.route_at(position)?.last()?.position() == sources[label - 1].position
}

test "a source that's three crossings ahead has its true time and its label" (seed: u32) {
  var rng = random.new(seed)
  grid = draw_grid(edit rng, 50)
  var sources: List<PointSource> = [PointSource { position: draw_position(edit rng, grid) }]
  for label in 1..rng.between(2, 8) {
    // One that starts just before another's front arrives gets a long, narrow region.
    (position, rival) = (draw_position(edit rng, grid), sources[rng.below(label)])
    lead = 6.0 * rng.float() * max(grid.dx, grid.dy)
    sources.push(PointSource { position, label, start: exact_time(rival, position) - lead })
  }

  check_leaders(grid, sources)
}

test "a ring of sources doesn't close in early on one that's inside it" {
  grid = Grid(121, 121)
  ring = List.filled_by(60, label => {
    angle = tau * F64(label) / 60.0
    source_at(60.0 + 58.0 * angle.cos(), 60.0 + 58.0 * angle.sin(), label)
  })

  check_leaders(grid, ring + [source_at(60.2, 59.9, label: 60, start: 54.0)])
}

// The speed is 1, and each source's label has to be its place in the list.
fn check_leaders(grid: Grid, sources: [PointSource]) {
  arrivals = accurate_march(grid, grid.map(_ => 1.0), sources)
  crossing = max(grid.dx, grid.dy)
  for position in grid.map(cell => positions_in(grid, cell)).join([]) {
    first = sources.min_by(source => exact_time(source, position)) else panic("there's a source")
    exact = exact_time(first, position)
    if sources.count(source => exact_time(source, position) < exact + 3.0 * crossing) == 1 {
      expect arrivals.label_at(position) == first.label
      expect is_near(arrivals.time_at(position), exact, 0.02 * crossing)
    }
  }
}

test "a wall right beside a source stops its front" {
  (grid, sources) = (Grid(9, 9), [source_at(3.4, 0.0)])
  speeds = grid.map(cell => if cell.column == 4 and cell.row < 8 { 0.0 } else { 1.0 })
  arrivals = accurate_march(grid, speeds, sources)
  expect 16.0 <= time_at(arrivals, Position(4.6, 0.0)) <= 19.0
  expect arrivals.route_at(Position(4.6, 0.0))?.any(point => point.cell == Cell(4, 8)) == true
  expect arrivals.time_at(Position(3.5, 0.0)) is none

  closed = grid.map(cell => if cell.column == 4 { 0.0 } else { 1.0 })
  expect accurate_march(grid, closed, sources).time_at(Position(4.6, 0.0)) is none
}

test "a slow strip costs its whole crossing" {
  grid = Grid(30, 9)
  speeds = grid.map(cell => if cell.column == 4 { 0.01 } else { 1.0 })
  arrivals = accurate_march(grid, speeds, [source_at(1.25, 4.0)])
  expect is_near(arrivals.time_at(Position(6.0, 4.0)), 103.75, 1e-9)
  expect is_near(arrivals.time_at(Position(25.25, 4.0)), 123.0, 1e-9)
}

test "a slow strip costs its crossing at any angle, however thin or near the source" (seed: u32) {
  var rng = random.new(seed)
  grid = Grid(12, 12, 1.0, heights[rng.below(heights.size)])
  (first, count) = (rng.between(1, 4), rng.between(1, 3))
  slow = [0.9, 0.5, 0.1, 1e-3, 1e-12][rng.below(5)]
  speeds = grid.map(cell => if first <= cell.row < first + count { slow } else { 1.0 })
  from = draw_position(edit rng, Grid(12, first, grid.dx, grid.dy))
  arrivals = accurate_march(grid, speeds, [PointSource { position: from }])

  (edge, crossing) = ((F64(first) - 0.5) * grid.dy, max(grid.dx, grid.dy))
  rounding = 1e-12 * grid.dy / slow
  for cell in arrivals.order().filter(cell => cell.row >= first) {
    for to in positions_in(grid, cell) {
      width = min(to.y - edge, F64(count) * grid.dy)
      (time, open) = (time_at(arrivals, to), to.y - from.y - width)
      straight_across = open + width / slow - rounding
      expect time >= straight_across - if to == grid.center(cell) { 0.0 } else { 0.05 * crossing }

      // Just behind a strip that's beside the source, the front is a wedge, and is taken for a
      // circle.
      expect time >= refracted_time((to.x - from.x).abs(), open, width, slow) - 0.6 * crossing
    }
  }
}

// Returns the least time to move `sideways` while crossing some `open` ground at a speed of 1, and
// a slow strip. By Snell's law, that's the greatest of these sums over the sine of the first angle.
fn refracted_time(sideways: F64, open: F64, width: F64, slow: F64) -> F64 {
  var time = 0.0
  for degrees in 0..=90 {
    angle = F64(degrees).to_radians()
    in_strip = width / slow * (1.0 - (slow * angle.sin()).powi(2)).sqrt()
    time = max(time, sideways * angle.sin() + open * angle.cos() + in_strip)
  }

  time
}
