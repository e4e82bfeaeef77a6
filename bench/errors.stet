// Measures the accurate march's errors against exact times, in crossings. The argument is the
// number of scenes of each kind.

import fronts { Arrivals, Cell, Grid, PointSource, Position }
import random { Rng }
import ../support/measures { exact_time }
import ../support/places { draw_in_rows }

// The most that any time was early, and late.
type Errors { early: F64 = 0.0, late: F64 = 0.0 }

fn Errors.add(edit self, arrivals: Arrivals, position: Position, exact: F64, crossing: F64) {
  time = arrivals.time_at(position) else panic("every open cell is joined to a source")
  @early = max(@early, (exact - time) / crossing)
  @late = max(@late, (time - exact) / crossing)
}

const side = 60
const trips_per_scene = 500

fn main() -> u8 {
  [argument] = Env.args() else return usage()
  count = argument.to_int() else return usage()
  report(
    "one source",
    count,
    (edit errors, edit rng, grid) => crowd(edit errors, edit rng, grid, 1, 0.0),
  )
  report(
    "three crossings ahead",
    count,
    (edit errors, edit rng, grid) => crowd(edit errors, edit rng, grid, 12, 3.0),
  )
  report(
    "where fronts meet",
    count,
    (edit errors, edit rng, grid) => crowd(edit errors, edit rng, grid, 12, 0.0),
  )
  report("a slope", count, slope)
  report("past a wall", count, wall)
  report("past a slow strip", count, strip)
  report("into a new speed", count, boundary)
  0
}

fn usage() -> u8 {
  Log.line("usage: errors COUNT")
  2
}

fn report(name: Str, count: Int, measure: fn(edit Errors, edit Rng, Grid) fails fronts.Problem) {
  for (dx, dy) in [(1.0, 1.0), (1.0, 0.2), (0.2, 1.0), (1.0, 0.01), (0.01, 1.0)] {
    var errors = Errors {}, rng = random.new(1)
    for _ in 0..count { measure(edit errors, edit rng, Grid(side, side, dx, dy)) }
    Console.print(
      "{name}, {dx} by {dy}: {errors.early.to_fixed(3)} early, {errors.late.to_fixed(3)} late"
    )
  }
}

// Each source starts shortly before another's front gets to it. A position counts if the first to
// arrive is ahead by `margin`.
fn crowd(edit errors: Errors, edit rng: Rng, grid: Grid, most: Int, margin: F64) {
  var sources: List<PointSource> = [PointSource { position: draw_in_rows(edit rng, grid, 0, side) }]
  for count in 1..rng.between(1, most) {
    (position, rival) = (draw_in_rows(edit rng, grid, 0, side), sources[rng.below(count)])
    start = exact_time(rival, position) - 10.0 * rng.float()
    sources.push(PointSource { position, start })
  }

  arrivals = fronts.accurate_march(grid, grid.map(_ => 1.0), sources)
  for _ in 0..trips_per_scene {
    to = draw_in_rows(edit rng, grid, 0, side)
    times = sources.map(source => exact_time(source, to)).sorted()
    if times.size == 1 or times[1] - times[0] >= margin { errors.add(arrivals, to, times[0], 1.0) }
  }
}

// The speed is 1 + 0.05 y, so rays are arcs of circles. A trip counts if its arc stays on the grid.
fn slope(edit errors: Errors, edit rng: Rng, grid: Grid) {
  from = draw_in_rows(edit rng, grid, 0, side / 3)
  speeds = grid.map(cell => 1.0 + 0.05 * grid.center(cell).y)
  arrivals = fronts.accurate_march(grid, speeds, [PointSource { position: from }])
  for _ in 0..trips_per_scene {
    to = draw_in_rows(edit rng, grid, 0, side / 3)
    (a, b) = (1.0 + 0.05 * from.y, 1.0 + 0.05 * to.y)
    exact = (1.0 + (0.05 * from.distance_to(to)).powi(2) / (2.0 * a * b)).acosh() / 0.05
    sag = 0.05 * from.distance_to(to).powi(2) / 8.0
    if sag < F64(side / 2) * grid.dy { errors.add(arrivals, to, exact, 1.0 / min(a, b)) }
  }
}

// The wall is the left half of the middle row, and a trip goes around both of its end's corners.
fn wall(edit errors: Errors, edit rng: Rng, grid: Grid) {
  middle = side / 2
  speeds = grid.map(cell => if cell.row == middle and cell.column < middle { 0.0 } else { 1.0 })
  near = Position((F64(middle) - 0.5) * grid.dx, (F64(middle) - 0.5) * grid.dy)
  far = Position(near.x, near.y + grid.dy)
  from = draw_in_rows(edit rng, grid, 0, middle)
  if from.x > near.x { return }

  arrivals = fronts.accurate_march(grid, speeds, [PointSource { position: from }])
  for _ in 0..trips_per_scene {
    to = draw_in_rows(edit rng, grid, middle + 1, side)
    exact = from.distance_to(near) + grid.dy + far.distance_to(to)
    if to.x < far.x { errors.add(arrivals, to, exact, 1.0) }
  }
}

// One row is up to a hundred times slower. A crossing is at the speed of the open ground.
fn strip(edit errors: Errors, edit rng: Rng, grid: Grid) {
  (row, slow) = (rng.between(1, 10), (0.01).pow(rng.float()))
  from = draw_in_rows(edit rng, grid, 0, row)
  speeds = grid.map(cell => if cell.row == row { slow } else { 1.0 })
  arrivals = fronts.accurate_march(grid, speeds, [PointSource { position: from }])
  for _ in 0..trips_per_scene {
    to = draw_in_rows(edit rng, grid, row + 1, side)
    errors.add(arrivals, to, refracted(to.x - from.x, to.y - from.y - grid.dy, grid.dy, slow), 1.0)
  }
}

// From some row on, the ground is up to ten times slower or faster. A crossing is at the lower
// speed.
fn boundary(edit errors: Errors, edit rng: Rng, grid: Grid) {
  (row, speed) = (rng.between(1, 10), (10.0).pow(2.0 * rng.float() - 1.0))
  from = draw_in_rows(edit rng, grid, 0, row)
  speeds = grid.map(cell => if cell.row < row { 1.0 } else { speed })
  arrivals = fronts.accurate_march(grid, speeds, [PointSource { position: from }])
  edge = (F64(row) - 0.5) * grid.dy
  for _ in 0..trips_per_scene {
    to = draw_in_rows(edit rng, grid, row, side)
    exact = refracted(to.x - from.x, edge - from.y, to.y - edge, speed)
    errors.add(arrivals, to, exact, 1.0 / min(speed, 1.0))
  }
}

// Returns the least time to move `sideways` across a layer whose speed is 1, and then another.
fn refracted(sideways: F64, first: F64, second: F64, speed: F64) -> F64 {
  total = sideways.abs()
  var low = 0.0, high = total
  for _ in 0..50 {
    bend = (low + high) / 2.0
    rest = total - bend
    if bend / bend.hypot(first) < rest / rest.hypot(second) / speed {
      low = bend
    } else {
      high = bend
    }
  }

  low.hypot(first) + (total - low).hypot(second) / speed
}
