// Measures how much longer than its time a route over a slow strip takes to walk. The argument is
// the number of scenes of each kind.

import fronts { Cell, Grid, PointSource, Source, Waypoint }
import random { Rng }
import ../src/legs { Leg }
import ../support/places { draw_in, either_border }
import ../support/scenes { Method }

const side = 20
const trips_per_scene = 100

// A trip is short if its ends are less than this many cells apart, by the larger spacing.
const short_trip = 5.0

// The most that any short trip took, and any other, as a multiple of its time.
type Worst { short: F64 = 0.0, long: F64 = 0.0 }

fn main() -> u8 {
  [argument] = Env.args() else return usage()
  count = argument.to_int() else return usage()
  for (dy, sources) in [(1.0, 1), (1.0, 4), (5.0, 1), (0.2, 1), (100.0, 1), (0.01, 1)] {
    for method in Method.all {
      var worst = Worst {}, rng = random.new(1)
      for _ in 0..count {
        worst.measure(edit rng, Grid(side, side, 1.0, dy), method, sources)
      }

      kind = "1 by {dy}, {sources.with_noun("source", "sources")}, {method.name}"
      Console.print("{kind}: {worst.short.to_fixed(3)} short, {worst.long.to_fixed(3)} long")
    }
  }

  0
}

fn usage() -> u8 {
  Log.line("usage: strips COUNT")
  2
}

// Up to three rows are up to a thousand times slower.
fn Worst.measure(edit self, edit rng: Rng, grid: Grid, method: Method, count: Size) {
  first = rng.between(1, 10)
  (end, slow) = (first + rng.between(1, 3), (0.001).pow(rng.float()))
  speeds = grid.map(cell => if first <= cell.row < end { slow } else { 1.0 })
  (below, above) = (Bank { edge: first - 1, far: 0 }, Bank { edge: end, far: side - 1 })
  (home, away) = if rng.chance(0.5) { (below, above) } else { (above, below) }
  cells = List.filled_by(count, _ => home.draw(edit rng))
  arrivals = match method {
    :plain => fronts.march(grid, speeds, cells.map(cell => Source { cell }))
    :accurate => {
      sources =
        cells.map(cell => PointSource { position: draw_in(edit rng, grid, cell, either_border) })
      fronts.accurate_march(grid, speeds, sources)
    }
  }

  for _ in 0..trips_per_scene {
    cell = away.draw(edit rng)
    start = draw_in(edit rng, grid, cell, either_border)
    route = arrivals.route_at(start) else panic("every cell is open")
    time = arrivals.time_at(start) else panic("every cell is open")
    ratio = walk(grid, speeds, route) / time
    if start.distance_to(route[route.size - 1].position()) < short_trip * max(grid.dx, grid.dy) {
      @short = max(@short, ratio)
    } else {
      @long = max(@long, ratio)
    }
  }
}

// The rows on one side of the strip.
type Bank { edge: Int, far: Int }

fn Bank.draw(self, edit rng: Rng) -> Cell {
  row = if rng.chance(0.5) { @edge } else { rng.between(min(@edge, @far), max(@edge, @far)) }
  Cell(rng.below(side), row)
}

fn walk(grid: Grid, speeds: [F64], route: [Waypoint]) -> F64 {
  var total = 0.0
  for at in 1..route.size {
    total += Leg(route[at - 1], route[at]).duration(grid, speeds)
  }

  total
}
