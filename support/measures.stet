// Geometry to check the package's answers by. It shares no code with the package.

import fronts { Grid, PointSource, Position, Waypoint }

pub fn is_near(time: F64?, expected: F64, tolerance: F64) -> Bool {
  time is some(found) and (found - expected).abs() <= tolerance
}

// Returns when a source's front gets to a position on open ground, at a speed of 1.
pub fn exact_time(source: PointSource, position: Position) -> F64 {
  (x, y) = (position.x - source.position.x, position.y - source.position.y)
  source.start + (x * x + y * y).sqrt()
}

pub fn distance(a: Waypoint, b: Waypoint) -> F64 { (a.x - b.x).hypot(a.y - b.y) }

pub fn length(route: [Waypoint]) -> F64 {
  var total = 0.0
  for at in 1..route.size { total += distance(route[at - 1], route[at]) }
  total
}

// Returns how long it takes to go straight between the waypoints, at the speed of each cell on the
// way. Unlike the package, it tries every cell between a leg's ends.
pub fn walk(grid: Grid, speeds: [F64], route: [Waypoint]) -> F64 {
  var total = 0.0
  for at in 1..route.size {
    (a, b) = (route[at - 1], route[at])
    for column in min(a.cell.column, b.cell.column)..=max(a.cell.column, b.cell.column) {
      x = part_in_line(a.x, b.x, column, grid.dx)
      for row in min(a.cell.row, b.cell.row)..=max(a.cell.row, b.cell.row) {
        y = part_in_line(a.y, b.y, row, grid.dy)
        (part, speed) = (min(x.1, y.1) - max(x.0, y.0), speeds[row * grid.columns + column])
        if part > 0.0 {
          total += part * ((b.x - a.x) / speed).hypot((b.y - a.y) / speed)
        }
      }
    }
  }

  total
}

// Returns the first and last parts of the way between two coordinates that are in a column or a
// row.
fn part_in_line(from: F64, to: F64, line: Int, spacing: F64) -> (F64, F64) {
  if from == to { return (0.0, 1.0) }
  low = ((F64(line) - 0.5) * spacing - from) / (to - from)
  high = ((F64(line) + 0.5) * spacing - from) / (to - from)
  (max(min(low, high), 0.0), min(max(low, high), 1.0))
}
