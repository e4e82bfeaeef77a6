// Runs each call on a million cells, where a slip in cost or in rounding would show.

import fronts { Cell, Grid, Source }

const side = 1001

fn main() {
  grid = Grid(side, side)
  cross_a_maze(grid)
  measure_a_circle(grid)
}

// The maze is one corridor, which runs along every other row.
fn cross_a_maze(grid: Grid) {
  speeds = grid.map(cell => {
    gap = if cell.row % 4 == 1 { side - 1 } else { 0 }
    if cell.row % 2 == 0 or cell.column == gap { 1.0 } else { 0.0 }
  })

  length = speeds.count(speed => speed > 0.0)
  arrivals = fronts.march(grid, speeds, [Source { cell: Cell(0, 0), label: 7 }])
  end = Cell(side - 1, side - 1)
  if arrivals.time(end) != F64(length - 1) { panic("the time isn't the corridor's length") }
  if arrivals.label(end) != 7 { panic("the label was lost") }
  if arrivals.route(end)?.size != length { panic("the route doesn't follow the corridor") }
}

fn measure_a_circle(grid: Grid) {
  exact = grid.map(cell => F64(cell.column - 500).hypot(F64(cell.row - 500)) - 300.5)
  for index, distance in fronts.signed_distances(grid, exact) {
    if not ((distance - exact[index]).abs() < 1.5) { panic("a distance is too far from the truth") }
  }
}
