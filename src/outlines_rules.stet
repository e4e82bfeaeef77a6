// The terms that the claims about signed distances are written in, and why a limit changes none.

part of outlines

pub spec fn are_levels(levels: [F64]) -> Bool {
  every level in levels { level.is_finite() }
}

// Each cell whose level is zero has a seed at no distance.
spec fn has_zeros(seeds: [Seed], levels: [F64]) -> Bool {
  every index, level in levels {
    if level == 0.0 {
      any seed in seeds { seed.index == index and seed.time == 0.0 }
    }
  }
}

// How far from one cell the levels cross zero, if `to` is a neighbor with the opposite sign.
spec fn crossing(grid: Grid, levels: [F64], from: Int, to: Int) -> F64? {
  (level, other) = (try levels.get(from), try levels.get(to))
  if not (grid.are_neighbors(from, to) and (level < 0.0 < other or other < 0.0 < level)) {
    return none
  }

  1.0 / (1.0 - other / level) * grid.spacing(from, to)
}

// Each of the first `count` cells has a seed that's no farther than any crossing beside it.
spec fn has_crossings(seeds: [Seed], grid: Grid, levels: [F64], count: Int) -> Bool {
  every index in 0..count {
    every other in 0..levels.size {
      if crossing(grid, levels, index, other) is some(zero) {
        any seed in seeds { seed.index == index and seed.time <= zero }
      }
    }
  }
}

pub spec fn are_within_crossings(distances: [F64], grid: Grid, levels: [F64], limit: F64) -> Bool {
  every index, distance in distances {
    every other in 0..levels.size {
      if crossing(grid, levels, index, other) is some(zero) and zero <= limit {
        distance.abs() <= zero
      }
    }
  }
}

pub spec fn are_within_steps(distances: [F64], grid: Grid, limit: F64) -> Bool {
  every from, near in distances {
    every to, far in distances {
      if grid.are_neighbors(from, to) and near.abs() + grid.spacing(from, to) <= limit {
        far.abs() <= near.abs() + grid.spacing(from, to)
      }
    }
  }
}

proof fn distances_keep_up(front: Front, speeds: [F64], distances: [F64], limit: F64) {
  require speeds.size == front.grid.cell_count and every speed in speeds { speed == 1.0 }
  require front.has_spread(speeds) and front.stops_at(limit)
  require distances.size == front.grid.cell_count
  require every index, distance in distances {
    distance.abs() == (front.time(index) else F64.infinity())
  }

  claim are_within_steps(distances, front.grid, limit)

  grid = front.grid
  prove identical(grid.dx / 1.0, grid.dx) and identical(grid.dy / 1.0, grid.dy)
  prove every from, near in distances {
    every to, far in distances {
      if grid.are_neighbors(from, to) and near.abs() + grid.spacing(from, to) <= limit {
        far.abs() <= near.abs() + grid.spacing(from, to)
      }
    }
  } by {
    prove identical(grid.spacing(from, to) / speeds[to], grid.spacing(from, to))
    prove near.abs() + grid.spacing(from, to)
      == (front.time(from) else F64.infinity()) + grid.spacing(from, to)
  }
}

pub spec fn are_one_sided(levels: [F64]) -> Bool {
  (every level in levels { level > 0.0 }) or every level in levels { level < 0.0 }
}

// `partial` has exactly the distances of `full` that are within the limit, and no others.
pub spec fn is_cut_at(limit: F64, partial: [F64], full: [F64]) -> Bool {
  partial.size == full.size and every index, distance in full {
    if distance.abs() <= limit {
      identical(partial[index], distance)
    } else {
      partial[index].abs() == F64.infinity()
    }
  }
}

pub proof fn limit_only_cuts(grid: Grid, levels: [F64], short: F64, long: F64) {
  require levels.size == grid.cell_count and are_levels(levels) and short <= long
  claim if signed_distances(grid, levels, short) returns partial
      and signed_distances(grid, levels, long) returns full {
    is_cut_at(short, partial, full)
  }

  if outline_seeds(grid, levels) returns seeds and unit_speeds(grid) returns speeds {
    marching.longer_spread_extends(grid, speeds, seeds, :plain, short, long)
  }
}
