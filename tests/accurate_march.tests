// The accurate march's sources, its times at the centers of cells, and its refusals.

import fronts { Cell, Grid, PointSource, Position, accurate_march }
import ../support/measures { is_near }
import ../support/scenes { source_at }

test "on even ground, a center's time is that of the straight walk" {
  grid = Grid(40, 40, 1.0, each(1.0, 0.2, 1e-3, 50.0))
  (column, row) = each((10.4, 20.4), (0.0, 0.0), (-0.5, 38.5), (19.5, 19.5))
  source = source_at(column, row * grid.dy, start: -3.0)
  for index, time in accurate_march(grid, grid.map(_ => 2.0), [source]).times() {
    walk = source.position.distance_to(grid.center(grid.cell(index))) / 2.0
    expect is_near(time, walk - 3.0, 1e-9)
  }
}

test "a source is due at its cell's center after the walk there" {
  grid = Grid(21, 1)
  sources = [
    source_at(0.25, 0.0, label: 1),
    source_at(5.25, 0.0, label: 2, start: 6.0),
    source_at(20.25, 0.0, label: 3, start: 2.0),
    source_at(19.75, 0.0, label: 4, start: 2.0),
  ]

  arrivals = accurate_march(grid, [1.0; 21], sources)
  expect arrivals.time(Cell(0, 0)) == 0.25
  expect arrivals.time(Cell(20, 0)) == 2.25 and arrivals.label(Cell(20, 0)) == 3
  expect arrivals.time_at(Position(20.25, 0.0)) == 2.0
  expect arrivals.labels().all(label => label == 1 or label == 3)

  partial = accurate_march(grid, [1.0; 21], sources, limit: 0.2)
  expect partial.order().is_empty() and partial.time_at(sources[0].position) is none
}

test "a source keeps its own cell unless the front gets there before it's due" {
  (start, label) = each((0.75, 2), (0.76, 1))
  sources = [source_at(0.0, 0.0, label: 1), source_at(1.25, 0.0, label: 2, start: start)]
  expect accurate_march(Grid(3, 1), [1.0; 3], sources).labels() == [1, label, label]
}

test "half of a straight step is at each cell's speed" {
  (speeds, sources) = ([1.0, 2.0, 0.5, 4.0], [source_at(0.0, 0.0)])
  grid = each(Grid(4, 1, dx: 2.0), Grid(1, 4, dy: 2.0))
  expect accurate_march(grid, speeds, sources).times() == [0.0, 1.5, 4.0, 6.25]
}

test "a refusal names the source that's at fault" {
  grid = Grid(9, 9)
  speeds = grid.map(cell => if cell.column == 4 and cell.row < 8 { 0.0 } else { 1.0 })
  good = source_at(3.4, 0.0)
  expect accurate_march(grid, speeds, [good, source_at(3.5, 0.0)]) fails :source_blocked(1)
  for outside in [8.5, -0.51, F64.nan(), F64.infinity()] {
    expect accurate_march(grid, speeds, [good, source_at(outside, 0.0)]) fails :source_off_grid(1)
    expect accurate_march(grid, speeds, [source_at(0.0, outside), good]) fails :source_off_grid(0)
  }

  late = source_at(0.0, 0.0, start: F64.infinity())
  expect accurate_march(grid, speeds, [good, good, late]) fails :bad_start(2)
}

test "the accurate march refuses bad speeds and limits, and needs no sources" {
  expect accurate_march(Grid(2, 1), [1.0], []) fails :wrong_count(2, 1)
  expect accurate_march(Grid(2, 1), [1.0, -1.0], []) fails :bad_speed(Cell { column: 1, row: 0 })
  expect accurate_march(Grid(2, 1), [1.0; 2], [], limit: F64.nan()) fails :bad_limit
  expect accurate_march(Grid(2, 1), [1.0; 2], []).labels() == [none, none]
}

test "a walk to the center that overflows is refused, unless a front gets there first" {
  (grid, speeds, stuck) = (Grid(2, 1), [1.0, 1e-320], source_at(1.25, 0.0))
  expect accurate_march(grid, speeds, [stuck]) fails :overflow(Cell { column: 1, row: 0 })
  expect accurate_march(grid, speeds, [stuck], limit: 1e300).times() == [none, none]
  others = [stuck, source_at(0.0, 0.0), source_at(1.0, 0.0, start: 5.0)]
  expect accurate_march(grid, speeds, others).times() == [0.0, 5.0]
}
