// Why a march that stops at a limit agrees with a longer one: both take the same steps until the
// shorter stops, and no later step changes a settled cell or goes back before the limit.

part of marching

proof fn run_steps(front: Front, speeds: [F64], stencils: Stencils, limit: F64) {
  require front.can_advance(speeds) and front.is_due(limit)
  claim if front.advanced(speeds, stencils) is some(next) {
    identical(run(front, speeds, stencils, limit), run(next, speeds, stencils, limit))
  }
}

proof fn run_extends_start(front: Front, speeds: [F64], stencils: Stencils, limit: F64) {
  claim if run(front, speeds, stencils, limit) is some(end) { end.extends(front) }
  decreases (front.unsettled_count(), front.queue.size)

  if front.can_advance(speeds) and front.advanced(speeds, stencils) is some(next) {
    run_extends_start(next, speeds, stencils, limit)
  }
}

proof fn run_stays_past(
  front: Front,
  speeds: [F64],
  stencils: Stencils,
  partial: Front,
  short: F64,
  long: F64,
) {
  require front.adds_nothing_by(short, partial) and front.extends(partial)
  claim if run(front, speeds, stencils, long) is some(end) { end.adds_nothing_by(short, partial) }
  decreases (front.unsettled_count(), front.queue.size)

  if front.can_advance(speeds) and front.advanced(speeds, stencils) is some(next) {
    run_stays_past(next, speeds, stencils, partial, short, long)
  }
}

proof fn longer_run_extends(
  front: Front,
  speeds: [F64],
  stencils: Stencils,
  short: F64,
  long: F64,
) {
  require short <= long and front.is_sound(speeds) and front.has_entries()
  claim if run(front, speeds, stencils, short) is some(a)
      and run(front, speeds, stencils, long) is some(b) {
    b.extends(a) and b.adds_nothing_by(short, a)
  }

  decreases (front.unsettled_count(), front.queue.size)

  run_extends_start(front, speeds, stencils, long)
  if not front.is_due(short) { run_stays_past(front, speeds, stencils, front, short, long) }
  if front.can_advance(speeds) and front.advanced(speeds, stencils) is some(next) {
    longer_run_extends(next, speeds, stencils, short, long)
  }
}

pub proof fn longer_spread_extends(
  grid: Grid,
  speeds: [F64],
  seeds: [Seed],
  method: Method,
  short: F64,
  long: F64,
) {
  require speeds.size == grid.cell_count and are_speeds(speeds) and short <= long
  require every seed in seeds { is_seed(seed, speeds) }
  require method.fits(seeds)
  claim if spread(grid, speeds, seeds, method, short) returns a
      and spread(grid, speeds, seeds, method, long) returns b {
    b.extends(a) and b.adds_nothing_by(short, a)
  }

  if seeded(grid, speeds, seeds, method) returns start {
    longer_run_extends(start, speeds, Stencils(grid), short, long)
  }
}

// An accurate front gets to no cell before the seed that it came from.
pub proof fn origin_was_due(front: Front, seeds: [Seed], index: Size) {
  require front.is_accurate() and front.is_traceable() and front.credits(seeds)
  require front.has_settled(index)
  claim seeds.get(front.ray(index).source) is some(seed) and seed.time <= front.settled_time(index)
  decreases front.rank(index)

  upwind = front.upwind(index)
  if upwind.x != 0 { origin_was_due(front, seeds, index + upwind.x) }
  if upwind.y != 0 {
    origin_was_due(front, seeds, index + upwind.y * front.grid.columns)
  }
}
