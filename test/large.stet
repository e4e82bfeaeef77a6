// Runs each call on a million cells, where a slip in cost or in rounding would show.

import fronts { Arrivals, Cell, Grid, PointSource, Position, Source }
import random
import ../support/measures { exact_time }
import ../support/places { draw_anywhere }
import ../support/scenes { Scene }

const side = 1001

fn main() {
  grid = Grid(side, side)
  cross_a_maze(grid)
  cross_rough_ground(grid)
  cross_even_ground(grid)
  cross_even_ground(Grid(side, side, dy: 0.05))
  divide_between_sources(grid, grid.map(cell => if cell.row == 500 { 3.0 } else { 1.0 }))
  divide_between_sources(grid, grid.map(cell => if cell.column == 500 and cell.row <= 600 {
    0.0
  } else {
    1.0
  }))

  sample_behind_straight_fronts(grid)
  resample_a_shoreline()
  measure_a_circle(grid)
  shorten_a_corridor()
  shorten_a_winding_route(grid)
  shorten_a_winding_route(Grid(5, 200_001))
}

// The maze is one corridor, which runs along every other row.
fn maze(grid: Grid) -> List<F64> {
  grid.map(cell => {
    gap = if cell.row % 4 == 1 { grid.columns - 1 } else { 0 }
    if cell.row % 2 == 0 or cell.column == gap { 1.0 } else { 0.0 }
  })
}

fn cross_a_maze(grid: Grid) {
  speeds = maze(grid)
  length = speeds.count(speed => speed > 0.0)
  arrivals = fronts.march(grid, speeds, [Source { cell: Cell(0, 0), label: 7 }])
  end = Cell(side - 1, side - 1)
  if arrivals.time(end) != F64(length - 1) { panic("the time isn't the corridor's length") }
  if arrivals.label(end) != 7 { panic("the label was lost") }
  if arrivals.route(end)?.size != length { panic("the route doesn't follow the corridor") }
}

// A fifth of the cells are walls. Each route is checked by its coordinates.
fn cross_rough_ground(grid: Grid) {
  var rng = random.new(1)
  sources = List.filled_by(4, label => {
    Source { cell: grid.cell(rng.below(grid.cell_count)), label, start: 100.0 * rng.float() }
  })

  speeds = grid.map(cell => {
    is_wall = rng.chance(0.2) and not sources.any(source => source.cell == cell)
    if is_wall { 0.0 } else { 0.1 + rng.float() }
  })

  arrivals = fronts.march(grid, speeds, sources)
  order = arrivals.order()
  if order.size < grid.cell_count * 3 / 4 { panic("the front stopped short") }
  for at in 0..order.size by 1009 {
    route = arrivals.route(order[at]) else panic("a settled cell has no route")
    label = arrivals.label(order[at]) else panic("a settled cell has no label")
    if route.last()?.cell != sources[label].cell { panic("a route doesn't end at its source") }
    for step in 1..route.size {
      (from, to) = (route[step - 1], route[step])
      for part in [0.25, 0.5, 0.75, 1.0] {
        (x, y) = (from.x + part * (to.x - from.x), from.y + part * (to.y - from.y))
        cell = Cell(x.round().to_int_clamped(), y.round().to_int_clamped())
        index = grid.index(cell) else panic("a route leaves the grid")
        if speeds[index] == 0.0 { panic("a route clips a wall") }
      }
    }
  }
}

// The accurate march keeps its promise however far it goes.
fn cross_even_ground(grid: Grid) {
  var rng = random.new(2)
  sources = List.filled_by(4, label => {
    PointSource { position: draw_anywhere(edit rng, grid), label, start: 100.0 * rng.float() }
  })

  arrivals = fronts.accurate_march(grid, grid.map(_ => 1.0), sources)
  for trip in 0..200_000 {
    to = draw_anywhere(edit rng, grid)
    walks = sources.map(source => exact_time(source, to))
    first = walks.find_min_by(walk => walk) else panic("there are sources")
    if walks.count(walk => walk < walks[first] + 3.0) > 1 { continue }

    time = arrivals.time_at(to) else panic("open ground wasn't all reached")
    if not ((time - walks[first]).abs() <= 0.02) { panic("a time is too far from the truth") }
    if arrivals.label_at(to) != first { panic("a position has the wrong label") }
    if trip % 200 == 0 and arrivals.route_at(to)?.last()?.position() != sources[first].position {
      panic("a route doesn't end exactly at its source")
    }
  }
}

// A border that drifts by a little in each cell would be far off by the edge of the grid.
fn divide_between_sources(grid: Grid, speeds: [F64]) {
  sources = [
    PointSource { position: Position(400.0, 100.0), label: 0 },
    PointSource { position: Position(550.0, 300.0), label: 1 },
    PointSource { position: Position(810.0, 730.0), label: 2 },
  ]

  scene = Scene { grid, speeds, sources, method: :accurate }
  if not (scene.lateness_by_lone_marches() <= 3.0) {
    panic("a cell's source is far behind the first")
  }
}

// Behind a nearly straight front, a whole column of cells is reached at nearly the same time.
fn resample_a_shoreline() {
  grid = Grid(2000, 2000)
  shoreline = List.filled_by(grid.rows, row => Source { cell: Cell(0, row) })
  arrivals = fronts.march(grid, grid.map(cell => 1.0 + 1e-7 * F64(cell.row)), shoreline)
  for shift in [0.25, -0.25] {
    start = Clock.monotonic()
    times = grid.map(cell => arrivals.time_at(Position(F64(cell.column) + shift, F64(cell.row))))
    if Clock.monotonic() - start >= 1s { panic("times at positions took too long") }

    for index, time in times {
      Cell { column, row } = grid.cell(index)
      exact = (F64(column) + shift).abs() / (1.0 + 1e-7 * F64(row))
      if not (time is some(found) and (found - exact).abs() <= 0.01) {
        panic("a time from the shoreline is too far from the truth")
      }
    }
  }
}

// However a front comes to be nearly straight, a time costs about the same all around a center.
fn sample_behind_straight_fronts(grid: Grid) {
  var rng = random.new(3)
  for scene in 0..4 {
    (tilt, is_along_row, is_by_speed) = (1e-4 * rng.float(), scene % 2 == 0, scene < 2)
    (gain, delay) = if is_by_speed { (tilt / F64(side), 0.0) } else { (0.0, tilt) }
    speeds = grid.map(cell => 1.0 + gain * F64(if is_along_row { cell.column } else { cell.row }))
    sources = List.filled_by(side, at => {
      Source {
        cell: if is_along_row { Cell(at, 500) } else { Cell(500, at) },
        start: delay * F64(at),
      }
    })

    points =
      sources.map(source => PointSource { position: grid.center(source.cell), start: source.start })
    sample_around_centers(grid, fronts.march(grid, speeds, sources))
    sample_around_centers(grid, fronts.accurate_march(grid, speeds, points))
  }
}

// Each million takes under a tenth of a second.
fn sample_around_centers(grid: Grid, arrivals: Arrivals) {
  for (x, y) in [(-0.4, -0.4), (-0.4, 0.4), (0.4, -0.4), (0.4, 0.4)] {
    start = Clock.monotonic()
    times = grid.map(cell => arrivals.time_at(Position(F64(cell.column) + x, F64(cell.row) + y)))
    if Clock.monotonic() - start >= 1s { panic("times behind a straight front took too long") }
    if times.any(time => time is none) { panic("open ground wasn't all reached") }
  }
}

fn measure_a_circle(grid: Grid) {
  exact = grid.map(cell => F64(cell.column - 500).hypot(F64(cell.row - 500)) - 300.5)
  for index, distance in fronts.signed_distances(grid, exact) {
    if not ((distance - exact[index]).abs() < 1.5) { panic("a distance is too far from the truth") }
  }
}

fn shorten_a_corridor() {
  grid = Grid(200_000, 1)
  start = Clock.monotonic()
  arrivals = fronts.march(grid, grid.map(_ => 1.0), [Source { cell: Cell(0, 0) }])
  route = arrivals.short_route(Cell(199_999, 0), 0.001)
  if Clock.monotonic() - start >= 1s { panic("a straight route took too long to shorten") }
  if route?.size != 2 { panic("a straight route isn't one leg") }
}

// Each wall takes two turns to get around. A method that's quadratic in the turns would take
// minutes on a narrow maze, where this takes about a tenth of a second.
fn shorten_a_winding_route(grid: Grid) {
  arrivals = fronts.march(grid, maze(grid), [Source { cell: Cell(0, 0) }])
  walls = grid.rows / 2
  for tolerance in [1.0, F64.infinity()] {
    start = Clock.monotonic()
    route = arrivals.short_route(Cell(grid.columns - 1, grid.rows - 1), tolerance)
    if Clock.monotonic() - start >= 5s { panic("a winding route took too long to shorten") }
    count = route?.size else panic("the maze's end has no short route")
    if count < walls { panic("a short route cuts through the maze") }
    if count > 2 * walls + 2 {
      panic("a short route has more waypoints than the maze has turns")
    }
  }
}
