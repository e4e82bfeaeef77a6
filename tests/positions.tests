// Answers at a position.

import fronts { Cell, Grid, Position, Source, accurate_march, march }
import random
import ../support/measures { is_near }
import ../support/places { positions_in }
import ../support/scenes { Method, Numbers, Scene, source_at }

test "a position's time allows for where in its cell it lies" {
  scene = Scene.from_center(Grid(5, 1), [1.0; 5], Cell(0, 0), each(Method.all))
  arrivals = scene.march(F64.infinity())
  inside = Position(2.4, 0.0)
  expect is_near(arrivals.time_at(inside), 2.4, 1e-12)
  expect arrivals.time_at(Position(-0.5, 0.0)) == 0.5
  expect arrivals.time_at(Position(2.0, 0.0)) == arrivals.time(Cell(2, 0))
  for outside in [Position(4.5, 0.0), Position(0.0, 0.5), Position(F64.infinity(), 0.0)] {
    expect arrivals.time_at(outside) is none and arrivals.label_at(outside) is none
  }

  partial = scene.march(2.25)
  expect partial.time_at(inside) == arrivals.time_at(inside)
  expect partial.label_at(inside) == arrivals.label_at(inside)
  expect partial.route_at(inside) == arrivals.route_at(inside)
  expect partial.time_at(Position(2.5, 0.0)) is none
}

test "a position's time and label may be negative" {
  sources = [Source { cell: Cell(0, 0), label: -7, start: -5.0 }]
  arrivals = Scene.centered(Grid(3, 1), [1.0; 3], sources, each(Method.all)).march(F64.infinity())
  for (x, time) in [(-0.25, -4.75), (0.75, -4.25), (2.25, -2.75)] {
    expect is_near(arrivals.time_at(Position(x, 0.0)), time, 1e-9)
    expect arrivals.label_at(Position(x, 0.0)) == -7
  }
}

test "a position whose time overflows still has a label and a route" {
  sources = [Source { cell: Cell(0, 0), label: 4 }]
  arrivals = Scene.centered(Grid(1, 1), [1e-320], sources, each(Method.all)).march(F64.infinity())
  (center, aside) = (Position(0.0, 0.0), Position(0.25, 0.0))
  expect arrivals.time_at(center) == 0.0
  expect arrivals.time_at(aside) == F64.infinity() and arrivals.label_at(aside) == 4
  expect arrivals.route_at(aside)?.map(point => point.position()) == [aside, center]
}

test "the plain march is hardly more wrong at a position than at its cell's center" {
  grid = Grid(41, 41, 1.0, each(1.0, 0.5))
  source = Source { cell: Cell(20, 20) }
  arrivals = march(grid, grid.map(_ => 2.0), [source])
  origin = grid.center(source.cell)
  for cell in arrivals.order() {
    distance = origin.distance_to(grid.center(cell))
    at_center = arrivals.time(cell) else panic("a settled cell has a time")
    for position in positions_in(grid, cell) {
      expected = at_center + (origin.distance_to(position) - distance) / 2.0

      // Five cells out, the plain march's front is still heading 7 degrees off.
      expect is_near(arrivals.time_at(position), expected, if distance < 5.0 { 0.2 } else { 0.06 })
    }
  }
}

test "a position waits for a source that starts as another's front goes by" {
  grid = Grid(6, 3, dx: 0.01)
  sources = [Source { cell: Cell(0, 0) }, Source { cell: Cell(2, 2), label: 1, start: 1.9 }]
  arrivals = march(grid, grid.map(_ => 1.0), sources)
  position = Position(0.04, 1.5)
  expect arrivals.label_at(position) == 1 and arrivals.time_at(position) == 1.9
}

test "the near corner of a slow cell is reached when the front gets there" {
  grid = Grid(101, 101)
  var speeds = grid.map(cell => if cell == Cell(50, 50) { 0.01 } else { 1.0 })
  speeds[grid.cell_count - 1] = each(1.0, 100.0)
  arrivals = accurate_march(grid, speeds, [source_at(25.0, 25.0)])
  expect arrivals.time_at(Position(49.5, 49.5)) is some(time) and 33.6 <= time <= 40.0
  expect arrivals.time_at(Position(49.6, 49.6)) is some(time) and 33.7 <= time <= 55.0
}

test "no position in a slow disc is much earlier than its straight distance" {
  (grid, middle, source) = (Grid(101, 101), Position(50.0, 50.0), source_at(10.4, 20.4))
  speeds = grid.map(cell => if grid.center(cell).distance_to(middle) < 15.0 { 0.01 } else { 1.0 })
  arrivals = accurate_march(grid, speeds, [source])
  for position in grid.map(cell => positions_in(grid, cell)).join([]) {
    soonest = source.position.distance_to(position) - 1.0
    expect arrivals.time_at(position) is some(time) and time >= soonest
  }
}

test "however slow its cell, no position is over a crossing early for open ground" (seed: u32) {
  var rng = random.new(seed)
  grid = Grid(16, 16, 1.0, each(1.0, 0.3, 20.0))
  (share, slowest) = (rng.float(), [0.5, 0.01, 1e-9][rng.below(3)])

  // Past the wall, the straight distance from the source is far too soon.
  (wall, gap) = (8, rng.below(grid.rows))
  speeds = grid.map(cell => {
    slow = if rng.chance(0.7) { slowest } else { slowest.pow(rng.float()) }
    if cell.column == wall and cell.row < gap {
      0.0
    } else if rng.chance(share) {
      slow
    } else {
      1.0
    }
  })

  sources = [Source { cell: Cell(rng.below(wall), rng.below(gap + 1)) }]
  scene = Scene.centered(grid, speeds, sources).using(each(Method.all), seed)
  (arrivals, from, gap_y) = (scene.march(), scene.sources[0].position, (F64(gap) - 0.5) * grid.dy)
  for cell in arrivals.order() {
    for to in positions_in(grid, cell) {
      // A trip up to the gap and back is at least as long as one to its end's mirror image.
      y = if cell.column > wall { gap_y + (to.y - gap_y).abs() } else { to.y }
      soonest = from.distance_to(Position(to.x, y)) - max(grid.dx, grid.dy)
      expect arrivals.time_at(to) is some(time) and time >= soonest
    }
  }
}

test "a position is reached with its cell, and after its source" (seed: u32, numbers: Numbers) {
  scene = Scene(seed, numbers).using(each(Method.all), seed)
  arrivals = scene.march()
  for index, speed in scene.speeds {
    cell = scene.grid.cell(index)
    center = scene.grid.center(cell)
    expect arrivals.time_at(center)?.bits() == arrivals.time(cell)?.bits()
    claimant = scene.sources.first_where(source => {
      scene.due(source, cell) is some(due) and arrivals.time(cell) == due
    })

    for position in positions_in(scene.grid, cell) {
      label = arrivals.label_at(position)
      expect label == arrivals.label(cell)
      expect (arrivals.time_at(position) is none) == (label is none)
      time = arrivals.time_at(position) else continue
      at_center = arrivals.time(cell) else panic("a labeled cell has a time")
      walk = center.distance_to(position) / speed
      if claimant is some(source) {
        expect time == source.start + source.position.distance_to(position) / speed
      } else {
        expect at_center - walk <= time <= at_center + walk
      }

      expect scene.sources.any(source => source.label == label and source.start <= time)
    }
  }
}

test "neither a limit nor labels change a position's time" (seed: u32, numbers: Numbers, pick: u8) {
  scene = Scene(seed, numbers).using(each(Method.all), seed)
  (full, unlabeled) = (scene.march(), scene.unlabeled().march())
  order = full.order()
  if order.is_empty() { return }

  partial = scene.march(full.time(order[Int(pick) % order.size]) else panic("it's settled"))
  for cell in order {
    for position in positions_in(scene.grid, cell) {
      time = full.time_at(position)
      expect unlabeled.time_at(position) == time
      if partial.time(cell) is none {
        expect partial.time_at(position) is none and partial.route_at(position) is none
      } else {
        expect partial.time_at(position)?.bits() == time?.bits()
        expect partial.route_at(position) == full.route_at(position)
      }
    }
  }
}
