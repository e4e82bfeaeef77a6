// Checks what a caller passes in, and turns sources into what a march starts from. Of several
// faults, the one that's checked first is reported.

part inputs_rules

import ../fronts { PointSource, Source }
import ./grids { Cell, Grid }
import ./labeling { Label }
import ./marching { Seed }
import ./outlines
import ./problems { Problem }
import ./rays { Origin }

pub fn check_speeds(grid: Grid, speeds: [F64]) fails Problem {
  check_count(grid, speeds)
  if speeds.find_where(speed => not (speed >= 0.0 and speed.is_finite())) is some(index) {
    fail :bad_speed(grid.cell(index))
  }
}

pub fn check_levels(grid: Grid, levels: [F64]) fails Problem {
  check_count(grid, levels)
  if levels.find_where(level => not level.is_finite()) is some(index) {
    fail :bad_level(grid.cell(index))
  }
}

fn check_count(grid: Grid, values: [F64]) fails Problem {
  if values.size != grid.cell_count { fail :wrong_count(grid.cell_count, values.size) }
}

pub fn check_limit(limit: F64) fails Problem {
  if limit.is_nan() { fail :bad_limit }
}

// What each march starts from. Every list has an item for each source.
pub data PlainStart { seeds: List<Seed>, labels: List<Label> }
pub data AccurateStart { seeds: List<Seed>, origins: List<Origin>, labels: List<Label> }

pub fn plain_start(grid: Grid, speeds: [F64], sources: [Source]) -> PlainStart fails Problem {
  require speeds.size == grid.cell_count
  proved require marching.are_speeds(speeds)
  claim if succeeds { result.is_from(grid, speeds, sources) }
  claim succeeds == are_good_sites(sites(grid, sources), speeds)
  claim if fails Problem(problem) { is_site_fault(problem, sites(grid, sources), speeds) }

  var seeds = List<Seed>(), labels = List<Label>()
  for at, source in sources {
    index = checked_index(grid, speeds, at, source.cell, source.start)
    seeds.push(Seed { index, time: source.start })
    labels.push(source.label)
  }

  PlainStart { seeds, labels }
}

pub fn accurate_start(grid: Grid, speeds: [F64], sources: [PointSource]) -> AccurateStart
    fails Problem {
  require speeds.size == grid.cell_count
  proved require marching.are_speeds(speeds)
  claim if succeeds { result.is_from(grid, speeds, sources) }
  claim succeeds == are_good_sites(point_sites(grid, sources), speeds)
  claim if fails Problem(problem) { is_site_fault(problem, point_sites(grid, sources), speeds) }

  var seeds = List<Seed>(), origins = List<Origin>(), labels = List<Label>()
  for at, source in sources {
    cell = grid.cell_at(source.position) else fail :source_off_grid(at)
    index = checked_index(grid, speeds, at, cell, source.start)
    origin = Origin { cell, position: source.position, start: source.start }
    seeds.push(Seed { index, time: origin.time_at(grid.center(cell), speeds[index]) })
    origins.push(origin)
    labels.push(source.label)
  }

  AccurateStart { seeds, origins, labels }
}

// Returns the index of a source's cell, if a front can start there. `at` says which source it is.
inline fn checked_index(grid: Grid, speeds: [F64], at: Size, cell: Cell, start: F64) -> Size
    fails Problem {
  require speeds.size == grid.cell_count

  index = grid.index(cell) else fail :source_off_grid(at)
  if speeds[index] == 0.0 { fail :source_blocked(at) }
  if not start.is_finite() { fail :bad_start(at) }
  index
}
