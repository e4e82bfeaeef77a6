// Two rescue crews set out across a valley. This shows which of them gets to each place first, and
// the way back from a stranded hiker.

import fronts { Arrivals, Cell, Grid, Source, Waypoint }

const crews = ["West", "East"]
const hiker = Cell(37, 3)

fn main() {
  grid = Grid(72, 22, dx: 50.0, dy: 100.0)  // These are meters.
  speeds = grid.map(cell => meters_per_minute(cell))
  sources = [
    Source { cell: Cell(5, 4), label: 0 },
    Source { cell: Cell(67, 19), label: 1, start: 15.0 },
  ]

  arrivals = fronts.march(grid, speeds, sources)
  route = arrivals.route(hiker) else panic("the hiker is on open ground")
  for row in grid.map(cell => symbol(cell, arrivals, route)).chunks(grid.columns) {
    Console.print(row.join(""))
  }

  Console.print(". West  : East  ~ marsh  # cliff  ? cut off  H hiker  o route\n")
  if arrivals.time(hiker) is some(minutes) and arrivals.label(hiker) is some(crew) {
    Console.print("{crews[crew]} reaches the hiker after {minutes.to_fixed(1)} minutes.")
  }

  early = fronts.march(grid, speeds, sources, limit: 20.0)
  Console.print("{early.order().size} of {grid.cell_count} cells are reached within 20 minutes.")

  distances = fronts.signed_distances(grid, grid.map(cell => marsh_level(cell)))
  if distances.min_by(distance => distance) is some(deepest) {
    Console.print("The middle of the marsh is {(-deepest).to_fixed(0)} meters from dry ground.")
  }
}

fn meters_per_minute(cell: Cell) -> F64 {
  if is_cliff(cell) { 0.0 } else if marsh_level(cell) < 0.0 { 20.0 } else { 80.0 }
}

fn is_cliff(cell: Cell) -> Bool {
  slant = F64(cell.column) - 2.0 * F64(cell.row)
  (cell.column is 21..=22 and cell.row < 13) or 60.0 <= slant <= 61.0
}

// This is negative inside the marsh, which is a circle 500 meters in radius.
fn marsh_level(cell: Cell) -> F64 {
  (x, y) = ((F64(cell.column) - 50.0) / 10.0, (F64(cell.row) - 11.0) / 5.0)
  x * x + y * y - 1.0
}

fn symbol(cell: Cell, arrivals: Arrivals, route: [Waypoint]) -> Text {
  if cell == hiker { return "H" }
  if route.any(waypoint => waypoint.cell == cell) { return "o" }
  if is_cliff(cell) { return "#" }
  if marsh_level(cell) < 0.0 { return "~" }
  crew = arrivals.label(cell) else return "?"
  if crew == 0 { "." } else { ":" }
}
