// The shape of a grid, and how its cells map to indexes in a list.

import ./problems { Problem }

pub data Cell { column: Int, row: Int }

pub fn Cell.new(column: Int, row: Int) -> Cell { Cell { column, row } }

pub Cell is Shown {
  fn text(self) -> Text { "column {@column}, row {@row}" }
}

// Neighbors share a side.
pub spec fn Cell.is_beside(self, other: Cell) -> Bool {
  (@row == other.row and (@column == other.column - 1 or @column == other.column + 1))
    or (@column == other.column and (@row == other.row - 1 or @row == other.row + 1))
}

// A point on the ground. The center of a cell is at x = column * dx and y = row * dy.
pub data Position { x: F64, y: F64 }

pub fn Position.new(x: F64, y: F64) -> Position { Position { x, y } }

// This is 2^600. Scaling by it is exact, and keeps a square from overflowing or underflowing.
const rescaling = 4.149515568880993e180

// This does the job of `hypot`, which proofs can't follow.
pub fn Position.distance_to(self, other: Position) -> F64 {
  claim if @is_finite() and not other.x.is_nan() and not other.y.is_nan() { result >= 0.0 }
  claim if other.is_finite() and not @x.is_nan() and not @y.is_nan() { result >= 0.0 }

  (x, y) = (other.x - @x, other.y - @y)
  longer = max(x.abs(), y.abs())
  scale = if longer > 1e150 { 1.0 / rescaling } else if longer < 1e-140 { rescaling } else { 1.0 }
  (a, b) = (x * scale, y * scale)
  (a * a + b * b).sqrt() / scale
}

pub spec fn Position.is_finite(self) -> Bool { @x.is_finite() and @y.is_finite() }

// A rectangle of cells, each `dx` wide and `dy` high. A list with a value for each cell holds them
// row by row.
pub type Grid {
  pub readonly columns: Size,
  pub readonly rows: Size,
  pub readonly cell_count: Size,
  pub readonly dx: F64,
  pub readonly dy: F64,
} where cell_count == columns * rows
  claim @dx > 0.0 and @dx.is_finite() and @dy > 0.0 and @dy.is_finite()

pub fn Grid.new(columns: Int, rows: Int, dx: F64 = 1.0, dy: F64 = 1.0) -> Grid fails Problem {
  spec fits = 0 <= columns <= 1 << 56 and 0 <= rows <= 1 << 56 and columns * rows <= 1 << 56
  spec has_finite_sides = (dx * F64(columns)).is_finite() and (dy * F64(rows)).is_finite()

  // It's the grid that was asked for, or a refusal that says what's wrong.
  claim if not fits {
    fails :bad_size
  } else if dx > 0.0 and dy > 0.0 and has_finite_sides {
    succeeds and (result.columns, result.rows, result.dx, result.dy) == (columns, rows, dx, dy)
  } else {
    fails :bad_spacing
  }

  width = Size.of(columns) else fail :bad_size
  height = Size.of(rows) else fail :bad_size
  product = width.checked_mul(height) else fail :bad_size
  cell_count = Size.of(product) else fail :bad_size
  if not is_spacing(dx, width) or not is_spacing(dy, height) { fail :bad_spacing }
  Grid { columns: width, rows: height, cell_count, dx, dy }
}

// The whole side has to be finite too, or a point on it would have no coordinates.
fn is_spacing(spacing: F64, count: Size) -> Bool {
  spacing > 0.0 and (spacing * F64(count)).is_finite()
}

// Returns the cell's index in a list of the grid's values, or none if it's off the grid.
pub fn Grid.index(self, cell: Cell) -> Size? {
  claim (result is not none) == (0 <= cell.column < @columns and 0 <= cell.row < @rows)
  claim if result is some(index) { index < @cell_count and @cell(index) == cell }

  if not (0 <= cell.column < @columns and 0 <= cell.row < @rows) { return none }
  cell.row * @columns + cell.column
}

// Returns the cell at an index in a list of the grid's values.
pub fn Grid.cell(self, index: Size) -> Cell {
  require index < @cell_count
  claim 0 <= result.column < @columns and 0 <= result.row < @rows
  claim result.row * @columns + result.column == index

  Cell(index % @columns, index / @columns)
}

pub fn Grid.center(self, cell: Cell) -> Position {
  claim not result.x.is_nan() and not result.y.is_nan()

  Position(F64(cell.column) * @dx, F64(cell.row) * @dy)
}

// Returns the cell with the nearest center, and on a border the one with the higher column or row.
// Returns none if the position is off the grid or isn't finite.
pub fn Grid.cell_at(self, position: Position) -> Cell? {
  claim if result is some(cell) { position.is_finite() and @index(cell) is not none }

  column = try nearest_center(position.x, @dx, @columns)
  row = try nearest_center(position.y, @dy, @rows)
  Cell(column, row)
}

fn nearest_center(coordinate: F64, spacing: F64, count: Size) -> Int? {
  claim if result is some(line) { coordinate.is_finite() and 0 <= line < count }

  if not coordinate.is_finite() { return none }

  // Rounding the quotient could put a border on its lower side. A spacing can also be so small that
  // a border rounds onto a center, which still belongs to its own cell.
  below = (coordinate / spacing).floor()
  is_past_border = coordinate >= (below + 0.5) * spacing and coordinate > below * spacing
  nearest = try (if is_past_border { below + 1.0 } else { below }).to_int()
  if 0 <= nearest < count { nearest } else { none }
}

// Lists a value for each cell, row by row.
pub fn Grid.map<T: Owned>(self, value_of: fn(Cell) -> T) -> List<T> {
  List.filled_by(@cell_count, index => value_of(@cell(index)))
}

// This is `Cell.is_beside`, for indexes in a list.
pub spec fn Grid.are_neighbors(self, a: Int, b: Int) -> Bool {
  0 <= a < @cell_count
    and 0 <= b < @cell_count
    and ((b == a - 1 and a % @columns > 0)
      or (b == a + 1 and a % @columns < @columns - 1)
      or b == a - @columns
      or b == a + @columns)
}

// The distance between two neighbors' centers.
pub spec fn Grid.spacing(self, a: Int, b: Int) -> F64 {
  if b == a - @columns or b == a + @columns { @dy } else { @dx }
}

pub proof fn neighbors_are_beside(grid: Grid, a: Size, b: Size) {
  require a < grid.cell_count and b < grid.cell_count
  claim grid.are_neighbors(a, b) == grid.cell(a).is_beside(grid.cell(b))
  claim if grid.are_neighbors(a, b) {
    identical(
      grid.spacing(a, b),
      if grid.cell(a).row == grid.cell(b).row { grid.dx } else { grid.dy },
    )
  }
}

pub proof fn all_neighbors_are_beside(grid: Grid) {
  claim every a in 0..grid.cell_count {
    every b in 0..grid.cell_count {
      grid.are_neighbors(a, b) == grid.cell(a).is_beside(grid.cell(b))
    }
  } by {
    neighbors_are_beside(grid, a, b)
  }
}
