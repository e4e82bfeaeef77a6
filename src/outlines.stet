// Signed distances, which come from marching at unit speed away from a shape's outline.

import ./grids { Cell, Grid }
import ./marching { Seed }
import ./problems { Problem }
import ./stencils { altitude }

// Returns each cell's distance from where the levels cross zero, with the sign of its level.
pub fn signed_distances(grid: Grid, levels: [F64], limit: F64) -> List<F64> fails Problem {
  require levels.size == grid.cell_count and not limit.is_nan()

  // One march serves both sides, since a front that crosses the outline finds a seed there already.
  speeds = List.filled(grid.cell_count, 1.0)
  front = marching.spread(grid, speeds, outline_seeds(grid, levels), limit)
  List.filled_by(grid.cell_count, index => {
    distance = front.time(index) else F64.infinity()
    if levels[index] < 0.0 { -distance } else { distance }
  })
}

// Returns a seed for each cell that's on the outline, or has it between itself and a neighbor.
fn outline_seeds(grid: Grid, levels: [F64]) -> List<Seed> {
  var seeds = List<Seed>()
  for index, level in levels {
    if level == 0.0 {
      seeds.push(Seed { index, time: 0.0 })
      continue
    }

    // The levels are taken to be flat past the grid's edge, so the edge is no part of the outline.
    Cell { column, row } = grid.cell(index)
    left = if column > 0 { levels[index - 1] } else { level }
    right = if column < grid.columns - 1 { levels[index + 1] } else { level }
    above = if row > 0 { levels[index - grid.columns] } else { level }
    below = if row < grid.rows - 1 { levels[index + grid.columns] } else { level }
    if [left, right, above, below].all(other => is_same_side(level, other)) { continue }

    x = min(cells_to_zero(level, left), cells_to_zero(level, right))
    y = min(cells_to_zero(level, above), cells_to_zero(level, below))
    seeds.push(Seed { index, time: altitude(x * grid.dx, y * grid.dy) })
  }

  seeds
}

fn is_same_side(level: F64, other: F64) -> Bool {
  if level < 0.0 { other < 0.0 } else { other > 0.0 }
}

// Returns how many cells away a level would reach zero, if it kept its slope toward a neighbor's.
// Looking past the neighbor is what makes a slanted, straight outline exact.
fn cells_to_zero(level: F64, neighbor: F64) -> F64 {
  // The difference of two levels could overflow, but their ratio overflows to the right answer.
  ratio = neighbor / level
  if ratio < 1.0 { 1.0 / (1.0 - ratio) } else { F64.infinity() }
}
