// Signed distances, on small examples and shapes whose distances are known.

import fronts { Cell, Grid, signed_distances }
import random
import ../support/scenes { Numbers, Scene, neighbors }

const far = F64.infinity()

test "the outline is where the levels cross zero" {
  grid = Grid(4, 1, dx: 2.0)
  expect signed_distances(grid, [-1.0, -1.0, 1.0, 1.0]) == [-3.0, -1.0, 1.0, 3.0]
  expect signed_distances(grid, [-1.0, -1.0, 3.0, 3.0]) == [-2.5, -0.5, 1.5, 3.5]
  expect signed_distances(grid, [5.0, 0.0, 7.0, 1.0]) == [2.0, 0.0, 2.0, 4.0]
}

test "the scale of the levels doesn't matter" {
  scale = each(5e-324, F64.max_value())
  expect signed_distances(Grid(1, 3), [-scale, scale, scale]) == [-0.5, 0.5, 1.5]
}

test "with no outline, or past the limit, only the side is known" {
  expect signed_distances(Grid(2, 1), [1.0, 1e-300]) == [far, far]
  expect signed_distances(Grid(2, 1), [-1.0, -2.0]) == [-far, -far]
  expect signed_distances(Grid(4, 1), [-1.0, -1.0, 1.0, 1.0], limit: 0.5) == [-far, -0.5, 0.5, far]
}

test "a limit keeps a distance that equals it, and a negative one keeps none" {
  (grid, levels) = (Grid(3, 1), [-3.0, 0.0, 5.0])
  expect signed_distances(grid, levels, limit: 1.0) == [-1.0, 0.0, 1.0]
  expect signed_distances(grid, levels, limit: 0.0) == [-far, 0.0, far]
  expect signed_distances(grid, levels, limit: -1.0) == [-far, far, far]
}

test "a slanted, straight outline is measured exactly" {
  grid = Grid(60, 120, 1.0, 0.5)
  angle = F64(each(0, 10, 45, 110, 250)).to_radians()
  exact = grid.map(cell => {
    (F64(cell.column) - 30.2) * angle.cos() + (F64(cell.row) * 0.5 - 30.1) * angle.sin()
  })

  for index, distance in signed_distances(grid, exact.map(level => 7.0 * level)) {
    // Nearer the edges, the closest part of the line may be off the grid.
    cell = grid.cell(index)
    if 25 <= cell.column <= 35 and 50 <= cell.row <= 70 {
      expect distance.is_near(exact[index], 1e-6)
    }
  }
}

test "a circle is measured to within a cell, even from a mask" {
  grid = Grid(100, 100)
  exact = grid.map(cell => (F64(cell.column) - 48.3).hypot(F64(cell.row) - 51.6) - 30.0)
  levels = each(exact.map(level => level * (level + 60.0)), exact.map(level => level.sign()))
  for index, distance in signed_distances(grid, levels) {
    expect (distance - exact[index]).abs() < 1.0
  }
}

test "a distance is on its own side, and a limit only hides it" (seed: u32, numbers: Numbers) {
  Scene { grid, speeds, .. } = Scene(seed, numbers)
  var rng = random.new(seed)
  levels = speeds.map(speed => if rng.chance(0.2) { -speed } else { speed })
  full = signed_distances(grid, levels)
  limit = full[rng.below(full.size)].abs()
  partial = signed_distances(grid, levels, limit)
  for index, level in levels {
    distance = full[index]
    if level <= 0.0 { expect distance <= 0.0 }
    if level >= 0.0 { expect distance >= 0.0 }

    // Extreme levels can cross zero nearer to a center than the smallest F64.
    if level != 0.0 and numbers != :extreme { expect distance != 0.0 }
    expect partial[index] == if distance.abs() <= limit { distance } else { far.copysign(distance) }
  }
}

test "neighbors' distances differ by no more than their spacing" (seed: u32) {
  Scene { grid, speeds, .. } = Scene(seed, each(:round, :smooth))
  distances = signed_distances(grid, speeds.map(speed => speed - 0.5))
  for index, distance in distances {
    cell = grid.cell(index)
    for neighbor in neighbors(cell) {
      other = distances[grid.index(neighbor) else continue]
      spacing = if neighbor.row == cell.row { grid.dx } else { grid.dy }
      expect distance <= other + spacing + 1e-9
    }
  }
}

test "a distance that overflows isn't passed off as no outline" {
  grid = Grid(3, 3, 5.9e307, 5.9e307)
  levels = grid.map(cell => if cell == Cell(0, 2) { 0.0 } else { 1.0 })
  expect signed_distances(grid, levels) fails :overflow(Cell { column: 2, row: 0 })
}

test "bad levels and limits are refused" {
  grid = Grid(2, 1)
  expect signed_distances(grid, [1.0]) fails :wrong_count(2, 1)
  expect signed_distances(grid, [1.0, each(F64.nan(), far, -far)]) fails :bad_level(Cell {
    column: 1,
    row: 0,
  })

  expect signed_distances(grid, [1.0, -1.0], limit: F64.nan()) fails :bad_limit
}
