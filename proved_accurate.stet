// The accurate march's rules that take several calls to state.

part of fronts

// When a source is due at a cell's center, or none if it's in another cell.
spec fn PointSource.due(self, cell: Cell, grid: Grid, speeds: [F64]) -> F64? {
  if grid.cell_at(@position) != cell { return none }
  @start + @position.distance_to(grid.center(cell)) / try value_at(cell, grid, speeds)
}

// A step between open cells takes no longer than at the slower one's speed, if that's within the
// limit. So a march can't stop short.
pub proof fn accurate_front_keeps_moving(
  grid: Grid,
  speeds: [F64],
  sources: [PointSource],
  limit: F64,
  from: Cell,
  to: Cell,
) {
  require from.is_beside(to)

  spec spacing = if from.row == to.row { grid.dx } else { grid.dy }

  claim if accurate_march(grid, speeds, sources, limit) returns arrivals
      and arrivals.time(from) is some(departure)
      and value_at(from, grid, speeds) is some(left)
      and value_at(to, grid, speeds) is some(entered)
      and entered > 0.0
      and departure + spacing / min(entered, left) <= limit {
    arrivals.time(to) is some(time) and time <= departure + spacing / min(entered, left)
  }

  if grid.index(from) is some(a) and grid.index(to) is some(b) {
    grids.neighbors_are_beside(grid, a, b)
    prove grid.are_neighbors(a, b) and identical(grid.spacing(a, b), spacing)
  }
}

// A cell has a label just when it's reached, and a source with that label was due by then.
pub proof fn accurate_label_is_a_due_source(
  grid: Grid,
  speeds: [F64],
  sources: [PointSource],
  limit: F64,
  cell: Cell,
) {
  claim if accurate_march(grid, speeds, sources, limit) returns arrivals {
    if arrivals.time(cell) is some(time) {
      any source in sources {
        arrivals.label(cell) == source.label
          and grid.cell_at(source.position) is some(home)
          and source.due(home, grid, speeds) is some(due)
          and source.start <= due <= time
      }
    } else {
      arrivals.label(cell) is none
    }
  }

  if accurate_march(grid, speeds, sources, limit) returns arrivals
      and inputs.accurate_start(grid, speeds, sources) returns AccurateStart { seeds, .. }
      and arrivals.settled_index(cell) is some(index) {
    marching.origin_was_due(arrivals.front, seeds, index)
  }
}

// A source claims its own cell unless that's reached before it's due. In a tie, the first does.
// Each position there then takes the straight walk from the source.
pub proof fn accurate_source_claims_its_cell(
  grid: Grid,
  speeds: [F64],
  sources: [PointSource],
  limit: F64,
  at: Size,
  position: Position,
) {
  claim if accurate_march(grid, speeds, sources, limit) returns arrivals
      and sources.get(at) is some(source)
      and grid.cell_at(position) is some(cell)
      and value_at(cell, grid, speeds) is some(speed)
      and source.due(cell, grid, speeds) is some(due)
      and arrivals.time(cell) == due
      and every other in sources[..at] { other.due(cell, grid, speeds) != due } {
    arrivals.label(cell) == source.label
      and arrivals.time_at(position)
        == if position == grid.center(cell) {
          due
        } else {
          source.start + source.position.distance_to(position) / speed
        }
  }

  if accurate_march(grid, speeds, sources, limit) returns arrivals
      and inputs.accurate_start(grid, speeds, sources) returns AccurateStart { seeds, .. }
      and sources.get(at) is some(source)
      and grid.cell_at(position) is some(cell)
      and arrivals.settled_index(cell) is some(index)
      and source.due(cell, grid, speeds) == arrivals.time(cell) {
    prove seeds[at].index == index and arrivals.time(cell) == seeds[at].time
    prove arrivals.front.upwind(index).is_start()
    first = arrivals.front.ray(index).source
    prove first <= at and seeds[first].index == index
    prove sources[first].due(cell, grid, speeds) == seeds[at].time
  }
}

// A route keeps off cells with zero speed. It ends exactly at a source with its first cell's label,
// which no front had got to before it was due.
pub proof fn accurate_route_is_open_to_its_source(
  grid: Grid,
  speeds: [F64],
  sources: [PointSource],
  limit: F64,
  cell: Cell,
  position: Position,
) {
  claim if accurate_march(grid, speeds, sources, limit) returns arrivals
      and arrivals.route_from(cell, position) returns some(route) {
    every point in route {
      value_at(point.cell, grid, speeds) is some(speed) and speed > 0.0
    }
  }

  claim if accurate_march(grid, speeds, sources, limit) returns arrivals
      and arrivals.route_from(cell, position) returns some(route) {
    route.last() is some(end) and any source in sources {
      end.position() == source.position
        and arrivals.label(cell) == source.label
        and source.due(end.cell, grid, speeds) is some(due)
        and arrivals.time(end.cell) == due
    }
  }

  if accurate_march(grid, speeds, sources, limit) returns arrivals
      and inputs.accurate_start(grid, speeds, sources) returns AccurateStart { seeds, .. }
      and arrivals.route_from(cell, position) returns some(route)
      and route.last() is some(end)
      and arrivals.settled_index(end.cell) is some(index) {
    first = arrivals.front.ray(index).source
    prove seeds[first].index == index and arrivals.time(end.cell) == seeds[first].time
    prove sources[first].due(end.cell, grid, speeds) == seeds[first].time
    prove end.position() == sources[first].position
    prove arrivals.label(cell) == sources[first].label
  }
}

// Stopping at a limit settles just the cells that a longer run reaches by then, in the same order
// and with the same answers.
pub proof fn limit_changes_nothing_accurate(
  grid: Grid,
  speeds: [F64],
  sources: [PointSource],
  short: F64,
  long: F64,
  cell: Cell,
  position: Position,
) {
  require short <= long
  claim if accurate_march(grid, speeds, sources, short) returns partial
      and accurate_march(grid, speeds, sources, long) returns full {
    if full.time(cell) is some(time) and time <= short {
      identical(partial.time(cell), some(time)) and partial.label(cell) == full.label(cell)
    } else {
      partial.time(cell) is none
    }
  }

  claim if accurate_march(grid, speeds, sources, short) returns partial
      and accurate_march(grid, speeds, sources, long) returns full
      and partial.route_from(cell, position) returns some(route)
      and full.route_from(cell, position) returns full_route {
    identical(full_route, some(route))
  }

  claim if accurate_march(grid, speeds, sources, short) returns partial
      and accurate_march(grid, speeds, sources, long) returns full {
    partial.order().is_prefix_of(full.order())
  }

  if accurate_march(grid, speeds, sources, short) returns partial
      and accurate_march(grid, speeds, sources, long) returns full
      and inputs.accurate_start(grid, speeds, sources) returns AccurateStart {
        seeds,
        origins,
        ..,
      } {
    marching.longer_spread_extends(grid, speeds, seeds, :accurate(origins), short, long)
    if partial.settled_index(cell) is some(index) {
      routing.route_is_kept(
        partial.front, full.front, partial.owners, full.owners, speeds, index, position,
      )
    }
  }
}
