// Which source claims a cell, on small examples and against exact geometry.

import fronts { Cell, Grid, Position, Source, accurate_march, march }
import random
import ../support/measures { exact_time, is_near, walk }
import ../support/scenes { Method, Numbers, Scene, source_at }

test "a head start moves the border, and an unreached cell has no label" {
  sources = [
    Source { cell: Cell(0, 0), label: 7 },
    Source { cell: Cell(5, 0), label: -1, start: 2.0 },
  ]
  arrivals = march(Grid(8, 1), [1.0, 1.0, 1.0, 1.0, 1.0, 1.0, 0.0, 1.0], sources)
  expect arrivals.labels() == [7, 7, 7, 7, -1, -1, none, none]
  expect arrivals.label(Cell(-1, 0)) is none
}

test "a source keeps its own cell unless the front gets there before it starts" {
  (start, label) = each((1.0, 2), (1.01, 1))
  sources = [Source { cell: Cell(0, 0), label: 1 }, Source { cell: Cell(1, 0), label: 2, start }]
  expect march(Grid(3, 1), [1.0; 3], sources).labels() == [1, label, label]
}

test "of the sources in one cell, the earliest wins, and then the first" {
  sources = [(1, 5.0), (2, 3.0), (3, 3.0)].map(((label, start)) => {
    Source { cell: Cell(0, 0), label, start }
  })

  expect march(Grid(2, 1), [1.0; 2], sources).labels() == [2, 2]
}

test "labels don't change times" (seed: u32, numbers: Numbers) {
  scene = Scene(seed, numbers).using(each(Method.all), seed)
  expect scene.march().times() == scene.unlabeled().march().times()
}

test "a slanted border doesn't snap to the grid" {
  // Both fronts run mostly along the rows, and their border gains a row in every three columns.
  grid = Grid(300, 130)
  sources = [Source { cell: Cell(10, 0), label: 1 }, Source { cell: Cell(0, 30), label: 2 }]
  arrivals = march(grid, grid.map(_ => 1.0), sources)
  for column in 5..300 by 3 {
    border = 15 + (column - 5) / 3
    expect arrivals.label(Cell(column, border - 3)) == 1
    expect arrivals.label(Cell(column, border + 3)) == 2
  }
}

test "on open ground, a cell's source is nearly the first to arrive" (seed: u32) {
  var rng = random.new(seed)
  grid = Grid(50, 50, 1.0, each(1.0, 0.4))
  sources = List.filled_by(5, label => {
    Source { cell: grid.cell(rng.below(grid.cell_count)), label, start: 5.0 * rng.float() }
  })

  // A border compares two fronts, and on a grid of this size each one's time is off by up to 1.25.
  expect lateness_by_exact_times(grid, sources) <= 2.5
}

test "a label gains nothing from a close contest between two others" {
  sources = [
    Source { cell: Cell(26, 2), label: 0, start: 1.68 },
    Source { cell: Cell(28, 4), label: 1, start: 4.49 },
    Source { cell: Cell(13, 23), label: 2, start: 3.85 },
  ]

  expect lateness_by_exact_times(Grid(50, 50), sources) <= 1.25
}

test "far from a slanted row of sources, a cell goes to the one that it faces" {
  grid = Grid(300, 300)
  sources = List.filled_by(30, label => Source { cell: Cell(10 * label, 7 * label), label })
  arrivals = march(grid, grid.map(_ => 1.0), sources)

  // This is straight out from source 15. Those on each side of it are a third of a cell farther.
  label = arrivals.label(Cell(150 - 7 * 19, 105 + 10 * 19)) else panic("open ground is all reached")
  expect 14 <= label <= 16
}

test "a source behind a wall doesn't take what another can see" {
  (grid, wall_speed) = (Grid(101, 101), each(0.0, 0.01))
  speeds = grid.map(cell => if cell.column == 50 and cell.row <= 60 { wall_speed } else { 1.0 })
  (near, hidden) = (source_at(40.0, 10.0, label: 1), source_at(55.0, 30.0, label: 2))
  arrivals = accurate_march(grid, speeds, each([near, hidden], [hidden, near]))

  address = Position(5.0, 55.0)
  expect arrivals.label_at(address) == 1 and is_near(arrivals.time_at(address), 57.01, 0.2)
  route = arrivals.route_at(address) else panic("it's reached")
  expect route.last()?.position() == near.position and walk(grid, speeds, route) < 58.0
}

test "one fast cell doesn't win its source a whole region" {
  (middle, near, address, time) = each(
    (50, source_at(77.0, 82.0, label: 2), Position(47.0, 100.0), 34.99),
    (250, source_at(107.0, 132.0, label: 2), Position(20.0, 275.0), 167.39),
  )

  grid = Grid(2 * middle + 1, 2 * middle + 1)
  speeds = grid.map(cell => if cell == Cell(middle, middle) { 2.0 } else { 1.0 })
  arrivals = accurate_march(grid, speeds, [source_at(F64(middle), F64(middle), label: 1), near])
  expect arrivals.label_at(address) == 2 and is_near(arrivals.time_at(address), time, 0.2)
  expect arrivals.route_at(address)?.last()?.position() == near.position
}

// Returns the most that any cell's source is behind the first to arrive, in the plain march on open
// ground. Each source's label has to be its index.
fn lateness_by_exact_times(grid: Grid, sources: [Source]) -> F64 {
  scene = Scene.centered(grid, grid.map(_ => 1.0), sources)
  var worst = 0.0
  for index, label in march(grid, scene.speeds, sources).labels() {
    center = grid.center(grid.cell(index))
    claimed = exact_time(scene.sources[label else panic("open ground is all reached")], center)
    for other in scene.sources { worst = max(worst, claimed - exact_time(other, center)) }
  }

  worst
}
