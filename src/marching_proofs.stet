// Why a march that stops at a limit agrees with a longer one: both take the same steps until the
// shorter stops, and no later step changes a settled cell.

part of marching

proof fn run_steps(front: Front, speeds: [F64], stencils: Stencils, limit: F64) {
  require front.can_advance(speeds) and front.is_due(limit)
  claim if front.advanced(speeds, stencils) is some(next) {
    identical(run(front, speeds, stencils, limit), run(next, speeds, stencils, limit))
  }
}

proof fn run_extends_start(front: Front, speeds: [F64], stencils: Stencils, limit: F64) {
  claim if run(front, speeds, stencils, limit) is some(end) { end.extends(front) }
  decreases (front.unsettled_count(), front.queue.size)

  if front.can_advance(speeds) and front.advanced(speeds, stencils) is some(next) {
    run_extends_start(next, speeds, stencils, limit)
  }
}

proof fn longer_run_extends(
  front: Front,
  speeds: [F64],
  stencils: Stencils,
  short: F64,
  long: F64,
) {
  require short <= long
  claim if run(front, speeds, stencils, short) is some(a)
      and run(front, speeds, stencils, long) is some(b) {
    b.extends(a)
  }

  decreases (front.unsettled_count(), front.queue.size)

  run_extends_start(front, speeds, stencils, long)
  if front.can_advance(speeds) and front.advanced(speeds, stencils) is some(next) {
    longer_run_extends(next, speeds, stencils, short, long)
  }
}

pub proof fn longer_spread_extends(
  grid: Grid,
  speeds: [F64],
  seeds: [Seed],
  short: F64,
  long: F64,
) {
  require speeds.size == grid.cell_count and are_speeds(speeds) and short <= long
  require every seed in seeds { is_seed(seed, speeds) }
  claim if spread(grid, speeds, seeds, short) returns a
      and spread(grid, speeds, seeds, long) returns b {
    b.extends(a)
  }

  longer_run_extends(seeded(grid, speeds, seeds), speeds, Stencils(grid), short, long)
}
