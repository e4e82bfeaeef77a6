// The terms that the claims about input are written in: what's good, and what a refusal may say.

part of inputs

// Where and when a source of either kind starts. It has its cell's index, unless it's off the grid.
pub spec data Site { index: Size?, start: F64 }

pub spec fn sites(grid: Grid, sources: [Source]) -> [Site] {
  sources.map(source => Site { index: grid.index(source.cell), start: source.start })
}

pub spec fn point_sites(grid: Grid, sources: [PointSource]) -> [Site] {
  sources.map(source => {
    index = if grid.cell_at(source.position) is some(cell) { grid.index(cell) } else { none }
    Site { index, start: source.start }
  })
}

spec fn Site.speed(self, speeds: [F64]) -> F64? { speeds.get(try @index) }

pub spec fn value_at(cell: Cell, grid: Grid, values: [F64]) -> F64? {
  values.get(try grid.index(cell))
}

pub spec fn is_good_march(grid: Grid, speeds: [F64], all: [Site]) -> Bool {
  speeds.size == grid.cell_count and marching.are_speeds(speeds) and are_good_sites(all, speeds)
}

spec fn are_good_sites(all: [Site], speeds: [F64]) -> Bool {
  every site in all {
    site.start.is_finite() and site.speed(speeds) is some(speed) and speed > 0.0
  }
}

// The input of either march really has this fault.
pub spec fn is_march_fault(
  problem: Problem,
  grid: Grid,
  speeds: [F64],
  all: [Site],
  limit: F64,
) -> Bool {
  match problem {
    :wrong_count(expected, given) =>
      expected == grid.cell_count and given == speeds.size and given != expected
    :bad_speed(cell) =>
      value_at(cell, grid, speeds) is some(speed) and (speed < 0.0 or not speed.is_finite())
    :bad_limit => limit.is_nan()
    :overflow(_) => limit == F64.infinity() and is_good_march(grid, speeds, all)
    else => is_site_fault(problem, all, speeds)
  }
}

spec fn is_site_fault(problem: Problem, all: [Site], speeds: [F64]) -> Bool {
  match problem {
    :source_off_grid(at) => all.get(at) is some(site) and site.index is none
    :source_blocked(at) => all.get(at) is some(site) and site.speed(speeds) == 0.0
    :bad_start(at) => all.get(at) is some(site) and not site.start.is_finite()
    else => false
  }
}

pub spec fn is_distances_fault(problem: Problem, grid: Grid, levels: [F64], limit: F64) -> Bool {
  match problem {
    :wrong_count(expected, given) =>
      expected == grid.cell_count and given == levels.size and given != expected
    :bad_level(cell) => value_at(cell, grid, levels) is some(level) and not level.is_finite()
    :bad_limit => limit.is_nan()
    :overflow(_) =>
      limit == F64.infinity() and levels.size == grid.cell_count and outlines.are_levels(levels)
    else => false
  }
}

pub spec fn PlainStart.is_from(self, grid: Grid, speeds: [F64], sources: [Source]) -> Bool {
  @seeds.size == sources.size and @labels.size == sources.size and every at, source in sources {
    seed = @seeds[at]
    marching.is_seed(seed, speeds)
      and grid.index(source.cell) == seed.index
      and source.start == seed.time
      and source.label == @labels[at]
  }
}

pub spec fn AccurateStart.is_from(self, grid: Grid, speeds: [F64], sources: [PointSource]) -> Bool {
  @seeds.size == sources.size
    and @origins.size == sources.size
    and @labels.size == sources.size
    and every at, source in sources {
      (seed, origin) = (@seeds[at], @origins[at])
      marching.is_seed(seed, speeds)
        and identical((origin.position, origin.start), (source.position, source.start))
        and grid.cell_at(source.position) == origin.cell
        and grid.index(origin.cell) == seed.index
        and identical(seed.time, origin.time_at(grid.center(origin.cell), speeds[seed.index]))
        and source.start.is_finite()
        and source.start <= seed.time
        and source.label == @labels[at]
    }
}
