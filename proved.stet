// The rule that compares two marches.

part of fronts

// Stopping at a limit gives exactly the full run's time for every cell that's settled.
pub proof fn limit_changes_no_time(
  grid: Grid,
  speeds: [F64],
  sources: [Source],
  limit: F64,
  cell: Cell,
) {
  claim if march(grid, speeds, sources, limit) returns partial
      and march(grid, speeds, sources) returns full {
    if partial.time(cell) is some(time) { time <= limit and identical(full.time(cell), some(time)) }
  }

  if check_speeds(grid, speeds) returns _
      and seeds_of(grid, speeds, sources) returns seeds
      and not limit.is_nan() {
    marching.longer_spread_extends(grid, speeds, seeds, limit, F64.infinity())
  }
}
