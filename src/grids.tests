test "cells are listed row by row" {
  grid = Grid(3, 2)
  expect grid.map(cell => 10 * cell.row + cell.column) == [0, 1, 2, 10, 11, 12]
  index = each(0..6)
  expect grid.index(grid.cell(index)) == index
}

test "a cell off the grid has no index" {
  cell = each(Cell(-1, 1), Cell(3, 0), Cell(0, -1), Cell(0, 2), Cell(0, Int.max_value()))
  expect Grid(3, 2).index(cell) is none
}

test "a grid may be empty" { expect Grid(0, 5).cell_count == 0 }

test "a size that no list could have is refused" {
  (columns, rows) = each((-1, 2), (2, -1), (-2, -2), (1 << 30, 1 << 30), (1 << 40, 1 << 40))
  expect Grid(columns, rows) fails :bad_size
}

test "a spacing must be positive, and give a finite side" {
  spacing = each(0.0, -1.0, F64.nan(), F64.infinity(), F64.max_value())
  expect Grid(2, 2, dx: spacing) fails :bad_spacing
  expect Grid(2, 2, dy: spacing) fails :bad_spacing
}

test "a position belongs to the cell with the nearest center" {
  grid = Grid(4, 3, dx: 2.0, dy: 0.5)
  expect grid.center(Cell(3, 1)) == Position(6.0, 0.5)
  expect grid.cell_at(Position(4.9, 0.3)) == Cell(2, 1)
  expect grid.cell_at(Position(5.1, 0.2)) == Cell(3, 0)
}

test "a border belongs to the higher cell, so a grid has only its low edges" {
  spacing = each(1.0, 0.2, 0.3, 7e-200, 1e300)
  grid = Grid(50, 50, spacing, spacing)
  for line in 0..=50 {
    border = (F64(line) - 0.5) * spacing
    before = border.nextafter(F64.min_value())
    expect grid.cell_at(Position(border, 0.0)) == if line < 50 { Cell(line, 0) } else { none }
    expect grid.cell_at(Position(0.0, border)) == if line < 50 { Cell(0, line) } else { none }
    expect grid.cell_at(Position(before, before))
      == if line > 0 { Cell(line - 1, line - 1) } else { none }
  }
}

test "a center is in its own cell, whatever the spacing" {
  grid = Grid(30, 30, each(5e-324, 1.5e-323, 0.1, 1e300), 0.7)
  expect grid.map(cell => grid.cell_at(grid.center(cell))) == grid.map(cell => some(cell))
}

test "a position that's far away or isn't finite has no cell" {
  odd = each(F64.nan(), F64.infinity(), -F64.infinity(), 1e300, -1e19)
  grid = Grid(3, 3, 1e-300, 1.0)
  expect grid.cell_at(each(Position(odd, 0.0), Position(0.0, odd))) is none
  expect Grid(0, 0).cell_at(Position(0.0, 0.0)) is none
}

test "a distance is right even where its square would overflow or underflow" {
  unit = each(5e-324, 1e-200, 1e-141, 1.0, 1e149, 1e300)
  distance = Position(unit, 0.0).distance_to(Position(-4.0 * unit, 12.0 * unit))
  expect (distance / unit).is_near(13.0, 1e-14)
}
