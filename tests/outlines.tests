// The sizes of signed distances, against a plain search of the whole outline.

import fronts { Cell, Grid, signed_distances }
import random
import ../support/scenes { Numbers, Scene, shifted }

test "a level that falls steeply toward a neighbor on its own side makes no outline" {
  expect signed_distances(Grid(2, 2, dx: 10.0), [1.0, -1.0, 100.0, -100.0])
    == [5.0, -5.0, 5.0, -5.0]
  expect signed_distances(Grid(2, 2, dy: 10.0), [1.0, 100.0, -1.0, -100.0])
    == [5.0, 5.0, -5.0, -5.0]
}

test "a distance is close to that of the outline's nearest point" (seed: u32) {
  (grid, levels) = shape(seed, each(:round, :smooth))
  outline = outline_of(grid, levels)
  spacing = max(grid.dx, grid.dy)
  for index, distance in signed_distances(grid, levels) {
    point = center(grid, grid.cell(index))
    exact = outline.map(segment => segment.distance(point)).min() else F64.infinity()

    // Even where two fronts meet, a step along one of the axes adds its spacing over root 2.
    expect distance.abs() >= exact / (2.0).sqrt() - 1e-9
    expect exact - spacing / 2.0 <= distance.abs() <= exact + spacing
  }
}

test "cells beside a straight outline are exact, however narrow they are" {
  grid = each(Grid(9, 9), Grid(9, 161, dy: 0.05), Grid(161, 9, dx: 0.05))
  angle = F64(7 + 30 * each(0..12)).to_radians()
  points = grid.map(cell => center(grid, cell))
  exact = points.map(point => (point.x - 4.1) * angle.cos() + (point.y - 3.8) * angle.sin())
  one_step = max(grid.dx * angle.cos().abs(), grid.dy * angle.sin().abs())
  for index, distance in signed_distances(grid, exact) {
    is_inland = 2.0 <= points[index].x <= 6.0 and 2.0 <= points[index].y <= 6.0
    if is_inland and exact[index].abs() < one_step { expect distance.is_near(exact[index], 1e-9) }
  }
}

test "distances scale with the spacings, even where their squares overflow" (seed: u32) {
  (grid, levels) = shape(seed, :smooth)
  scale = (2.0).powi(each(-900, 900))
  scaled = Grid(grid.columns, grid.rows, grid.dx * scale, grid.dy * scale)
  expected = signed_distances(grid, levels)
  for index, distance in signed_distances(scaled, levels) {
    expect distance / scale == expected[index] or (distance / scale).is_near(expected[index], 1e-9)
  }
}

fn shape(seed: u32, numbers: Numbers) -> (Grid, List<F64>) {
  Scene { grid, speeds, .. } = Scene(seed, numbers)
  var rng = random.new(~seed)
  inside_chance = rng.float() * rng.float()
  (grid, speeds.map(speed => if rng.chance(inside_chance) { -speed } else { speed }))
}

data Point { x: F64, y: F64 }
data Segment { start: Point, end: Point }

fn center(grid: Grid, cell: Cell) -> Point {
  Point { x: F64(cell.column) * grid.dx, y: F64(cell.row) * grid.dy }
}

fn Segment.at(self, part: F64) -> Point {
  Point { x: @start.x + part * (@end.x - @start.x), y: @start.y + part * (@end.y - @start.y) }
}

fn Segment.distance(self, point: Point) -> F64 {
  (x, y) = (@end.x - @start.x, @end.y - @start.y)
  dot = (point.x - @start.x) * x + (point.y - @start.y) * y
  nearest = if dot == 0.0 { @start } else { @at((dot / (x * x + y * y)).clamp(0.0, 1.0)) }
  (nearest.x - point.x).hypot(nearest.y - point.y)
}

// Goes around each square of four centers, and joins each zero of the levels to the next.
fn outline_of(grid: Grid, levels: [F64]) -> List<Segment> {
  var segments = List<Segment>()
  for cell in grid.map(cell => cell) {
    corners = [cell, shifted(cell, 1, 0), shifted(cell, 1, 1), shifted(cell, 0, 1)]
    var zeros = List<Point>()
    for at, from in corners {
      to = corners[(at + 1) % 4]
      side = Segment { start: center(grid, from), end: center(grid, to) }
      a = levels[grid.index(from) else continue]
      if a == 0.0 { zeros.push(side.start) }
      b = levels[grid.index(to) else continue]
      if a * b < 0.0 { zeros.push(side.at(a / (a - b))) }
    }

    for at, start in zeros {
      segments.push(Segment { start, end: zeros[(at + 1) % zeros.size] })
    }
  }

  segments
}
