// Times the package on a square grid. The argument is the number of cells on a side.

import fronts { Cell, Grid, PointSource, Source }
import random

fn main() -> u8 {
  [argument] = Env.args() else return usage()
  side = argument.to_int() else return usage()
  grid = Grid(side, side)
  var rng = random.new(1)
  time_march("even ground", grid, grid.map(_ => 1.0))
  time_march("rough ground", grid, grid.map(_ => 0.1 + rng.float()))
  waves = grid.map(cell => (F64(cell.column) / 90.0).sin() + (F64(cell.row) / 70.0).cos())
  time_distances("smooth outline", grid, waves)
  time_distances("outline of noise", grid, grid.map(_ => rng.float() - 0.5))
  0
}

fn usage() -> u8 {
  Log.line("usage: bench SIDE")
  2
}

fn time_march(name: Str, grid: Grid, speeds: [F64]) {
  sources = [
    Source { cell: Cell(grid.columns / 2, grid.rows / 2), label: 1 },
    Source { cell: Cell(grid.columns / 5, grid.rows / 3), label: 2 },
  ]

  start = Clock.monotonic()
  arrivals = fronts.march(grid, speeds, sources)
  elapsed = Clock.monotonic() - start
  Console.print("{name}: {arrivals.order().size} cells in {elapsed}")

  points =
    sources.map(source => PointSource { position: grid.center(source.cell), label: source.label })
  time_accurate_march(name, grid, speeds, points)
}

fn time_accurate_march(name: Str, grid: Grid, speeds: [F64], sources: [PointSource]) {
  start = Clock.monotonic()
  arrivals = fronts.accurate_march(grid, speeds, sources)
  elapsed = Clock.monotonic() - start
  Console.print("{name}, accurately: {arrivals.order().size} cells in {elapsed}")
}

fn time_distances(name: Str, grid: Grid, levels: [F64]) {
  start = Clock.monotonic()
  distances = fronts.signed_distances(grid, levels)
  elapsed = Clock.monotonic() - start
  Console.print("{name}: {distances.count(each => each < 0.0)} inside in {elapsed}")
}
