// The plain march's sources, its times at the centers of cells, and its refusals.

import fronts { Cell, Grid, Problem, Source, march }

const corner = [Source { cell: Cell(0, 0) }]

test "each step takes the spacing over the speed of the cell that it enters" {
  speeds = [9.0, 2.0, 0.5, 4.0]
  expect march(Grid(4, 1, dx: 2.0), speeds, corner).times() == [0.0, 1.0, 5.0, 5.5]
  expect march(Grid(1, 4, dy: 2.0), speeds, corner).times() == [0.0, 1.0, 5.0, 5.5]
}

test "open ground is crossed in any direction" {
  grid = each(Grid(201, 201, 0.5, 0.5), Grid(401, 101, 0.25, 1.0))
  arrivals = march(grid, grid.map(_ => 2.0), corner)
  for index, time in arrivals.times() {
    cell = grid.cell(index)
    exact = (F64(cell.column) * grid.dx).hypot(F64(cell.row) * grid.dy) / 2.0

    // A search in eight directions would be over 4 late.
    expect time is some(found) and exact - 1e-9 <= found <= exact + 0.6
  }
}

test "walls that meet at their corners cut off what's behind them" {
  speeds = [1.0, 1.0, 0.0, 1.0, 0.0, 1.0, -0.0, 1.0, 1.0]
  arrivals = march(Grid(3, 3), speeds, corner)
  expect arrivals.times() == [0.0, 1.0, none, 1.0, none, none, none, none, none]
  expect arrivals.time(Cell(3, 0)) is none
}

test "a source starts when it's told to, unless the front gets there first" {
  sources = [
    Source { cell: Cell(0, 0), start: -2.0 },
    Source { cell: Cell(1, 0), start: 7.0 },
    Source { cell: Cell(3, 0), start: -0.5 },
  ]

  arrivals = march(Grid(4, 1), [1.0; 4], sources)
  expect arrivals.times() == [-2.0, -1.0, 0.0, -0.5]
  expect arrivals.order().map(cell => cell.column) == [0, 1, 3, 2]
}

test "a cell that's reached exactly at the limit is settled" {
  expect march(Grid(3, 1), [1.0; 3], corner, limit: 1.0).times() == [0.0, 1.0, none]
  expect march(Grid(3, 1), [1.0; 3], corner, limit: -1.0).order().is_empty()
}

test "with no sources, nothing is reached" {
  expect march(Grid(2, 1), [1.0; 2], []).times() == [none, none]
  expect march(Grid(0, 0), [], []).times().is_empty()
}

test "a time that overflows isn't passed off as unreached" {
  speeds = [1.0, 1e-320]
  expect march(Grid(2, 1), speeds, corner) fails :overflow(Cell { column: 1, row: 0 })
  expect march(Grid(2, 1), speeds, corner, limit: 1e300).times() == [0.0, none]
}

test "an overflow names the first cell that it happens in" {
  column = each(1..4)
  grid = Grid(4, 1)
  speeds = grid.map(cell => if cell.column == column { 1e-320 } else { 1.0 })
  slow_cell = Cell(column, 0)
  expect march(grid, speeds, corner) fails :overflow(slow_cell)
}

test "only a time that overflows is refused" {
  sources = [Source { cell: Cell(0, 0), start: F64.max_value() }]
  expect march(Grid(2, 1), [1.0; 2], sources).times() == [F64.max_value(), F64.max_value()]

  // The step into the second cell overflows, but a source gets there first.
  both = [corner[0], Source { cell: Cell(1, 0), start: 5.0 }]
  expect march(Grid(2, 1), [1.0, 1e-320], both).times() == [0.0, 5.0]
}

test "a step that overflows is refused, however early it starts" {
  sources = [Source { cell: Cell(0, 0), start: -1.7e308 }]
  expect march(Grid(2, 1), [1.0, 5e-309], sources) fails :overflow(Cell { column: 1, row: 0 })
}

test "bad speeds are refused" {
  expect march(Grid(2, 2), [1.0; 3], corner) fails :wrong_count(4, 3)
  speeds = [1.0, 1.0, each(-1.0, F64.nan(), F64.infinity()), 1.0]
  expect march(Grid(2, 2), speeds, corner) fails :bad_speed(Cell { column: 0, row: 1 })
}

test "bad sources and limits are refused" {
  (grid, speeds) = (Grid(2, 1), [1.0, 0.0])
  good = corner[0]
  start = each(F64.nan(), F64.infinity(), -F64.infinity())
  expect march(grid, speeds, [good, Source { ..good, cell: Cell(2, 0) }]) fails :source_off_grid(1)
  expect march(grid, speeds, [good, Source { ..good, cell: Cell(1, 0) }]) fails :source_blocked(1)
  expect march(grid, speeds, [good, Source { ..good, start }]) fails :bad_start(1)
  expect march(grid, speeds, corner, limit: F64.nan()) fails :bad_limit
}

test "a refusal says where the trouble is" {
  problem = Problem.bad_speed(Cell(4, 7))
  expect "{problem}" == "the speed at column 4, row 7 is negative or isn't finite"
}
