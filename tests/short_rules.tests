// The rules of short routes, on random scenes, by geometry that the package doesn't share.

import fronts { Arrivals, Position, Waypoint }
import random
import ../support/measures { walk }
import ../support/places { draw_position }
import ../support/scenes { Ground, Method, Numbers, Scene }

// These are in cells, by the larger spacing.
const tolerances = [0.0, 1e-3, 0.1, 0.5, 3.0, F64.infinity()]

test "a short route is near the full one, open and nearly as quick" (seed: u32, numbers: Numbers) {
  scene = Scene(seed, numbers).using(each(Method.all), seed)
  check_short_routes(scene, scene.march(), seed)
}

test "a short route across a large scene is near the full one, open and nearly as quick" (
  seed: u32,
  numbers: Numbers,
) {
  scene = Scene(seed, numbers, min_side: 30, max_side: 60).using(each(Method.all), seed)
  check_short_routes(scene, scene.march(), seed)
}

test "a limit changes no short route" (seed: u32, numbers: Numbers, pick: u8) {
  scene = Scene(seed, numbers).using(each(Method.all), seed)
  full = scene.march()
  order = full.order()
  if order.is_empty() { return }

  cell = order[Int(pick) % order.size]
  partial = scene.march(full.time(cell) else panic("a settled cell has a time"))
  for cells in tolerances {
    tolerance = cells * unit(scene)
    expect partial.short_route(cell, tolerance) == full.short_route(cell, tolerance)
    expect full.short_route(cell, tolerance)
      == full.short_route_at(scene.grid.center(cell), tolerance)
  }
}

// One route can do worse than this, so it's the total of many that counts.
test "short routes have at most a quarter more waypoints than they need" {
  (ground, method) = (each(Ground.even, :rolling, :rough), each(Method.all))
  var found = 0, needed = 0
  for seed in 0..10 {
    scene = Scene.crowded(u32(seed), ground, 50).using(method, u32(seed))
    arrivals = scene.march()
    cell = arrivals.order().last() else panic("there's a source")
    route = arrivals.route(cell) else panic("a settled cell has a route")
    for tolerance in [0.05, 0.5, F64.infinity()] {
      found += arrivals.short_route(cell, tolerance)?.size else panic("it has a short one too")
      needed += fewest_waypoints(scene, route, tolerance)
    }
  }

  expect needed <= found and 4 * found <= 5 * needed
}

fn check_short_routes(scene: Scene, arrivals: Arrivals, seed: u32) {
  var rng = random.new(seed)
  for _ in 0..8 {
    start = draw_position(edit rng, scene.grid)
    tolerance = tolerances[rng.below(tolerances.size)] * unit(scene)
    (full, short) = (arrivals.route_at(start), arrivals.short_route_at(start, tolerance))
    expect (short is none) == (full is none)
    check_legs(scene, full else continue, short else continue, tolerance)
  }
}

fn check_legs(scene: Scene, full: [Waypoint], short: [Waypoint], tolerance: F64) {
  stops = short.map(point => full.find(point) else panic("a waypoint was changed"))
  expect stops.first() == 0 and stops.last() == full.size - 1
  rounding = max(1e-12 * unit(scene), 1e-323)
  for at in 1..stops.size {
    expect stops[at - 1] < stops[at]
    expect straying(full[stops[at - 1]..stops[at] + 1], unit(scene)) <= tolerance + rounding
    expect not enters_a_wall(scene, short[at - 1], short[at])
    expect is_quick(scene, full[stops[at - 1]..stops[at] + 1])
  }
}

// Says whether one leg takes at most 5% longer to walk than the part of a route that it replaces.
fn is_quick(scene: Scene, part: [Waypoint]) -> Bool {
  by_leg = walk(scene.grid, scene.speeds, [part[0], part[part.size - 1]])
  by_leg <= (1.05 + 1e-9) * walk(scene.grid, scene.speeds, part) + 1e-320
}

fn unit(scene: Scene) -> F64 { max(scene.grid.dx, scene.grid.dy) }

// Returns how far some waypoints get from the leg between their ends. It works in multiples of
// `scale`, so that no square overflows.
fn straying(points: [Waypoint], scale: F64) -> F64 {
  scaled =
    points.map(point => Position((point.x - points[0].x) / scale, (point.y - points[0].y) / scale))
  end = scaled[scaled.size - 1]
  square = end.x * end.x + end.y * end.y
  var farthest = 0.0
  for point in scaled {
    along = point.x * end.x + point.y * end.y
    part = if square == 0.0 { 0.0 } else { (along / square).clamp(0.0, 1.0) }
    farthest = max(farthest, (point.x - part * end.x).hypot(point.y - part * end.y))
  }

  farthest * scale
}

// A leg misses a square if both its ends are past one side, or if its line passes all four corners.
fn enters_a_wall(scene: Scene, from: Waypoint, to: Waypoint) -> Bool {
  (grid, half) = (scene.grid, 0.5 - 1e-9)
  for index, speed in scene.speeds {
    if speed > 0.0 { continue }

    wall = grid.cell(index)
    a = Position(from.x / grid.dx - F64(wall.column), from.y / grid.dy - F64(wall.row))
    b = Position(to.x / grid.dx - F64(wall.column), to.y / grid.dy - F64(wall.row))
    if min(a.x, b.x) > half or max(a.x, b.x) < -half { continue }
    if min(a.y, b.y) > half or max(a.y, b.y) < -half { continue }
    if (a.x * b.y - a.y * b.x).abs() <= half * ((b.x - a.x).abs() + (b.y - a.y).abs()) {
      return true
    }
  }

  false
}

// Tries every leg, on ground that has no walls.
fn fewest_waypoints(scene: Scene, route: [Waypoint], tolerance: F64) -> Int {
  var fewest = List.filled_by(route.size, at => Int(at) + 1)
  for end in 1..route.size {
    for start in 0..end {
      part = route[start..end + 1]
      if fewest[start] + 1 < fewest[end]
          and straying(part, 1.0) <= tolerance
          and is_quick(scene, part) {
        fewest[end] = fewest[start] + 1
      }
    }
  }

  fewest[route.size - 1]
}
