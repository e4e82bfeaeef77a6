// Ways to choose positions on a grid.

import fronts { Cell, Grid, Position }
import random { Rng }

// Returns a cell's center, its corners and the middles of its sides, or as near as belongs to it.
pub fn positions_in(grid: Grid, cell: Cell) -> List<Position> {
  offsets = [-0.5, 0.0, 0.499]
  around = offsets.flat_map(x => offsets.map(y => {
    Position((F64(cell.column) + x) * grid.dx, (F64(cell.row) + y) * grid.dy)
  }))

  // With the very smallest spacing, some of those round into another cell.
  around.filter(position => grid.cell_at(position) == cell)
}

// These are offsets from a cell's center, in cells. Neighbors tie at the center and on a border,
// and a route has the least room to bend at either border.
const center_or_border = [0.0, -0.5]
pub const either_border = [-0.5, 0.499]

// Draws a cell, and then a position in it that's often on a center or a border.
pub fn draw_position(edit rng: Rng, grid: Grid) -> Position {
  cell = grid.cell(rng.below(grid.cell_count))
  draw_in(edit rng, grid, cell)
}

// On each axis, half of these are at one of the `favored` offsets.
pub fn draw_in(
  edit rng: Rng,
  grid: Grid,
  cell: Cell,
  favored: [F64; 2] = center_or_border,
) -> Position {
  (x, y) = (draw_offset(edit rng, favored), draw_offset(edit rng, favored))
  position = Position((F64(cell.column) + x) * grid.dx, (F64(cell.row) + y) * grid.dy)

  // With the very smallest spacing, only the center is sure to be in the cell.
  if grid.cell_at(position) == cell { position } else { grid.center(cell) }
}

fn draw_offset(edit rng: Rng, favored: [F64; 2]) -> F64 {
  if rng.chance(0.5) { rng.float() - 0.5 } else { favored[rng.below(2)] }
}

// Draws evenly from the whole grid.
pub fn draw_anywhere(edit rng: Rng, grid: Grid) -> Position {
  x = draw_coordinate(edit rng, 0, grid.columns, grid.dx)
  Position(x, draw_coordinate(edit rng, 0, grid.rows, grid.dy))
}

// Draws evenly from the rows that run from `low` up to `high`, which is left out.
pub fn draw_in_rows(edit rng: Rng, grid: Grid, low: Int, high: Int) -> Position {
  y = draw_coordinate(edit rng, low, high, grid.dy)
  Position(draw_coordinate(edit rng, 0, grid.columns, grid.dx), y)
}

fn draw_coordinate(edit rng: Rng, low: Int, high: Int, spacing: F64) -> F64 {
  (F64(low) + F64(high - low) * rng.float() - 0.5) * spacing
}
