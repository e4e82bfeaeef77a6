// Signed distances, which come from marching at unit speed away from a shape's outline.
//
// The levels are taken to change evenly from each cell's center to its neighbor's, which says where
// they cross zero. In each square of four centers, the outline joins each such zero to the next.

part outlines_rules

import ./grids { Cell, Grid }
import ./marching { Front, Seed }
import ./problems { Problem }
import ./stencils { altitude, is_positive }

// Returns each cell's distance from where the levels cross zero, with the sign of its level.
pub fn signed_distances(grid: Grid, levels: [F64], limit: F64) -> List<F64> fails Problem {
  require levels.size == grid.cell_count and not limit.is_nan()
  proved require are_levels(levels)
  claim if succeeds { are_within_crossings(result, grid, levels, limit) }
  claim if succeeds { are_within_steps(result, grid, limit) }

  // One march serves both sides, since a front that crosses the outline finds a seed there already.
  speeds = unit_speeds(grid)
  front = marching.spread(grid, speeds, outline_seeds(grid, levels), :plain, limit)
  distances = List.filled_by(grid.cell_count, index => {
    distance = front.time(index) else F64.infinity()
    if levels[index] < 0.0 { -distance } else { distance }
  })

  proof distances_keep_up(front, speeds, distances, limit)
  distances
}

fn unit_speeds(grid: Grid) -> List<F64> { List.filled(grid.cell_count, 1.0) }

// Returns a seed for each cell that's on the outline, or has it between itself and a neighbor.
fn outline_seeds(grid: Grid, levels: [F64]) -> List<Seed> {
  require levels.size == grid.cell_count
  proved require are_levels(levels)
  claim every seed in result { seed.index < levels.size and seed.time >= 0.0 }
  claim has_zeros(result, levels) and has_crossings(result, grid, levels, levels.size)
  claim if are_one_sided(levels) { result.is_empty() }

  var seeds = List<Seed>()
  for index in 0..levels.size {
    if first_distance(grid, levels, index) is some(time) { seeds.push(Seed { index, time }) }
  }

  seeds
}

// Returns the distance to a point of the outline, if that's no farther than one of the neighbors.
inline fn first_distance(grid: Grid, levels: [F64], index: Size) -> F64? {
  require levels.size == grid.cell_count and index < levels.size
  proved require are_levels(levels)
  claim if result is some(distance) { distance >= 0.0 and distance.is_finite() }
  claim if levels[index] == 0.0 { result == 0.0 }
  claim if are_one_sided(levels) { result is none }
  claim every other in 0..levels.size {
    if crossing(grid, levels, index, other) is some(zero) {
      result is some(distance) and distance <= zero
    }
  }

  level = levels[index]
  if level == 0.0 { return 0.0 }

  // The levels are taken to be flat past the grid's edge, so the edge is no part of the outline.
  cell = grid.cell(index)
  left = if cell.column > 0 { levels[index - 1] } else { level }
  right = if cell.column < grid.columns - 1 { levels[index + 1] } else { level }
  above = if cell.row > 0 { levels[index - grid.columns] } else { level }
  below = if cell.row < grid.rows - 1 { levels[index + grid.columns] } else { level }
  if [left, right, above, below].all(other => is_same_side(level, other)) { return none }

  in_row = min(zero_toward(level, left, grid.dx), zero_toward(level, right, grid.dx))
  in_column = min(zero_toward(level, above, grid.dy), zero_toward(level, below, grid.dy))
  straight = min(in_row, in_column)
  prove every other in 0..levels.size {
    if crossing(grid, levels, index, other) is some(zero) { straight <= zero }
  } by {
    cases other == index - grid.columns
    cases other == index + grid.columns
  }

  square = likeliest_square(grid, cell, Slope(left, level, right), Slope(above, level, below))
  slanted = distance_in_square(grid, levels, square, cell)
  if slanted < straight { slanted } else { straight }
}

fn is_same_side(level: F64, other: F64) -> Bool {
  if level < 0.0 { other < 0.0 } else { other > 0.0 }
}

// Returns the distance to the zero between a cell and its neighbor, or infinity if there's none.
fn zero_toward(level: F64, neighbor: F64, spacing: F64) -> F64 {
  proved require level.is_finite()
    and level != 0.0
    and neighbor.is_finite()
    and is_positive(spacing)
  claim result >= 0.0 and (is_same_side(level, neighbor) or result <= spacing)
  claim is_same_side(level, neighbor) or identical(result, 1.0 / (1.0 - neighbor / level) * spacing)

  if is_same_side(level, neighbor) { return F64.infinity() }
  cells_to_zero(level, neighbor) * spacing
}

// Returns how many cells away a level would reach zero, if it kept its slope toward a neighbor's.
fn cells_to_zero(level: F64, neighbor: F64) -> F64 {
  // The difference of two levels could overflow, but their ratio overflows to the right answer.
  ratio = neighbor / level
  if ratio < 1.0 { 1.0 / (1.0 - ratio) } else { F64.infinity() }
}

// Which way along an axis a level falls faster toward zero, and how many cells that would take.
type Slope { is_forward: Bool, cells: F64 }

fn Slope.new(previous: F64, level: F64, next: F64) -> Slope {
  (backward, forward) = (cells_to_zero(level, previous), cells_to_zero(level, next))
  Slope { is_forward: forward < backward, cells: min(backward, forward) }
}

// The square between four centers, named by the one with the least column and row.
type Square { corner: Cell }

// Returns the square that would have the outline's nearest point, if the levels kept their slopes.
// That makes a slanted, straight outline exact. It's only a place to look, and gives no distance,
// since levels that fall steeply may still never reach zero.
fn likeliest_square(grid: Grid, cell: Cell, x: Slope, y: Slope) -> Square {
  proved require grid.index(cell) is not none

  distance = altitude(x.cells * grid.dx, y.cells * grid.dy)
  column = cell.column + x.squares_away(distance / grid.dx, grid.columns)
  row = cell.row + y.squares_away(distance / grid.dy, grid.rows)
  Square { corner: Cell(column, row) }
}

// Returns the offset on this axis of the square that's `distance` away, down the steepest slope.
// The distance is in this axis's cells.
fn Slope.squares_away(self, distance: F64, length: Size) -> Int {
  count = (distance * (distance / @cells)).floor().to_int_clamped(0, length)
  if @is_forward { count } else { -1 - count }
}

// A position, measured from the center of the cell whose distance is wanted.
type Point { x: F64, y: F64 }

// A square's corners, in order around it and back to the first.
const corners = [(0, 0), (1, 0), (1, 1), (0, 1), (0, 0)]

// Returns how far a cell is from the outline's part in a square, or infinity if there's none.
fn distance_in_square(grid: Grid, levels: [F64], square: Square, from: Cell) -> F64 {
  proved require levels.size == grid.cell_count and grid.index(from) is not none
  claim result >= 0.0

  Cell { column, row } = square.corner
  if not (0 <= column < grid.columns - 1 and 0 <= row < grid.rows - 1) { return F64.infinity() }

  top = row * grid.columns + column
  bottom = top + grid.columns
  around = [levels[top], levels[top + 1], levels[bottom + 1], levels[bottom], levels[top]]
  var zeros = [Point { x: 0.0, y: 0.0 }; 4], count = 0
  for side in 0..4 {
    part = zero_before(around[side], around[side + 1]) else continue
    (start, end) = (corners[side], corners[side + 1])
    x = F64(column + start.0 - from.column) + part * F64(end.0 - start.0)
    y = F64(row + start.1 - from.row) + part * F64(end.1 - start.1)
    zeros[count] = Point { x: x * grid.dx, y: y * grid.dy }
    count += 1
  }

  var nearest = F64.infinity()
  for at in 0..count {
    distance = distance_to_segment(zeros[at], zeros[if at == 0 { count - 1 } else { at - 1 }])
    if distance < nearest { nearest = distance }
  }

  nearest
}

// Returns what part of the way from one center to the next a zero is, unless it's at the next.
fn zero_before(level: F64, next: F64) -> F64? {
  if level == 0.0 { return 0.0 }
  if next == 0.0 or is_same_side(level, next) { none } else { cells_to_zero(level, next) }
}

// This multiplies no two lengths, since that would overflow long before the answer does.
fn distance_to_segment(start: Point, end: Point) -> F64 {
  length = (end.x - start.x).hypot(end.y - start.y)
  (cosine, sine) = ((end.x - start.x) / length, (end.y - start.y) / length)
  signed = if not (start.x * cosine + start.y * sine < 0.0) {
    start.x.hypot(start.y)
  } else if not (end.x * cosine + end.y * sine > 0.0) {
    end.x.hypot(end.y)
  } else {
    start.x * sine - start.y * cosine
  }

  signed.abs()
}
