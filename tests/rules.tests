// The rules of both marches, on random scenes.

import fronts { Cell }
import ../support/scenes { Method, Numbers, Scene, neighbors }

test "cells are settled once each, in nondecreasing time" (seed: u32, numbers: Numbers) {
  arrivals = Scene(seed, numbers).using(each(Method.all), seed).march()
  order = arrivals.order()
  expect Set.of(order).size == order.size
  expect order.size == arrivals.times().count(time => time is not none)
  times = order.map(cell => arrivals.time(cell) else panic("a settled cell has a time"))
  for at in 1..times.size { expect times[at - 1] <= times[at] }
}

test "the front reaches just the open cells that are joined to a source" (seed: u32) {
  scene = Scene(seed, each(:round, :smooth)).using(each(Method.all), seed)
  arrivals = scene.march(F64.infinity())
  joined = flood(scene)
  expect scene.grid.map(cell => arrivals.time(cell) is not none)
    == scene.grid.map(cell => joined.has(cell))
}

test "a limit changes nothing that's settled" (seed: u32, numbers: Numbers, pick: u8) {
  scene = Scene(seed, numbers).using(each(Method.all), seed)
  full = scene.march()
  order = full.order()
  if order.is_empty() { return }

  arrival = full.time(order[Int(pick) % order.size]) else panic("a settled cell has a time")
  limit = each(arrival, arrival.nextafter(F64.min_value()))
  partial = scene.march(limit)
  expect partial.order() == order.filter(cell => full.time(cell) is some(time) and time <= limit)
  expect partial.times().count(time => time is not none) == partial.order().size
  for cell in partial.order() {
    expect partial.time(cell)?.bits() == full.time(cell)?.bits()
    expect partial.label(cell) == full.label(cell)
    expect partial.route(cell) == full.route(cell)
  }
}

test "no step takes longer than at the slower cell's speed" (seed: u32, numbers: Numbers) {
  scene = Scene(seed, numbers).using(:accurate, seed)
  (grid, arrivals) = (scene.grid, scene.march())
  for index, departure in arrivals.times() {
    from = grid.cell(index)
    for to in neighbors(from) {
      speed = min(scene.speeds[index], scene.speeds[grid.index(to) else continue])
      latest =
        (departure else continue) + (if to.row == from.row { grid.dx } else { grid.dy }) / speed
      if latest.is_finite() { expect arrivals.time(to) is some(time) and time <= latest }
    }
  }
}

test "no cell is late for its source, or earlier than its label's" (seed: u32, numbers: Numbers) {
  scene = Scene(seed, numbers).using(:accurate, seed)
  arrivals = scene.march()
  dues = scene.sources.map(source => {
    (source.label, scene.due(source, scene.cell_of(source)) else panic("it's in its cell"))
  })

  for at, (_, due) in dues {
    if due.is_finite() {
      expect arrivals.time(scene.cell_of(scene.sources[at])) is some(time) and time <= due
    }
  }

  for cell in arrivals.order() {
    time = arrivals.time(cell) else panic("a settled cell has a time")
    expect dues.any(((label, due)) => arrivals.label(cell) == label and due <= time)
  }
}

test "times match those found by sweeping until nothing changes" (seed: u32) {
  scene = Scene(seed, each(:round, :smooth))
  expected = sweep(scene)
  for index, found in scene.march().times() {
    match found {
      some(time) => expect time.is_near(expected[index], 1e-8)
      none => expect expected[index] == F64.infinity()
    }
  }
}

fn flood(scene: Scene) -> Set<Cell> {
  var joined = Set<Cell>(), pending = scene.sources.map(source => scene.cell_of(source))
  while pending.pop() is some(cell) {
    if scene.is_open(cell) and joined.add(cell) { pending.extend(neighbors(cell)) }
  }

  joined
}

// The plain version. It has no queue and settles nothing, and it uses the textbook's formula.
fn sweep(scene: Scene) -> List<F64> {
  grid = scene.grid
  var times = grid.map(cell => {
    scene.sources
        .filter(source => scene.cell_of(source) == cell)
        .min_by(source => source.start)?.start
      else F64.infinity()
  })

  loop {
    var has_changed = false
    for index, speed in scene.speeds {
      if speed == 0.0 { continue }
      around = neighbors(grid.cell(index)).map(cell => {
        if grid.index(cell) is some(at) { times[at] } else { F64.infinity() }
      })

      (a, b) = (min(around[0], around[1]), min(around[2], around[3]))
      time = textbook_time(a, grid.dx / speed, b, grid.dy / speed)
      if time < times[index] - 1e-12 { (times[index], has_changed) = (time, true) }
    }

    if not has_changed { return times }
  }
}

// Solves ((t - a) / p)^2 + ((t - b) / q)^2 = 1, leaving out a neighbor that's later than t.
fn textbook_time(a: F64, p: F64, b: F64, q: F64) -> F64 {
  if a + p <= b { return a + p }
  if b + q <= a { return b + q }
  squares = p * p + q * q
  (a * q * q + b * p * p + p * q * (squares - (a - b) * (a - b)).sqrt()) / squares
}
