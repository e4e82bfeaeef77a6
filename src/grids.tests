test "cells are listed row by row" {
  grid = Grid(3, 2)
  expect grid.map(cell => 10 * cell.row + cell.column) == [0, 1, 2, 10, 11, 12]
  index = each(0..6)
  expect grid.index(grid.cell(index)) == index
}

test "a cell off the grid has no index" {
  cell = each(Cell(-1, 1), Cell(3, 0), Cell(0, -1), Cell(0, 2), Cell(0, Int.max_value()))
  expect Grid(3, 2).index(cell) is none
}

test "a grid may be empty" { expect Grid(0, 5).cell_count == 0 }

test "a size that no list could have is refused" {
  (columns, rows) = each((-1, 2), (2, -1), (-2, -2), (1 << 30, 1 << 30), (1 << 40, 1 << 40))
  expect Grid(columns, rows) fails :bad_size
}

test "a spacing must be positive, and give a finite side" {
  spacing = each(0.0, -1.0, F64.nan(), F64.infinity(), F64.max_value())
  expect Grid(2, 2, dx: spacing) fails :bad_spacing
  expect Grid(2, 2, dy: spacing) fails :bad_spacing
}
