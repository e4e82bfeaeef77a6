// The plain march's rules that take several calls to state.

part of fronts

// The lists of times and labels agree with asking for one cell, so a rule about either covers both.
pub proof fn lists_match_cells(
  grid: Grid,
  speeds: [F64],
  sources: [Source],
  limit: F64,
  cell: Cell,
) {
  claim if march(grid, speeds, sources, limit) returns arrivals
      and arrivals.times() returns times
      and arrivals.labels() returns labels {
    times.size == grid.cell_count and labels.size == grid.cell_count and match grid.index(cell) {
      some(index) =>
        identical(times[index], arrivals.time(cell)) and labels[index] == arrivals.label(cell)
      none => arrivals.time(cell) is none
    }
  }
}

// The front gets to an open cell no later than by a straight step from a neighbor, if that's within
// the limit. So a march can't stop short.
pub proof fn front_keeps_moving(
  grid: Grid,
  speeds: [F64],
  sources: [Source],
  limit: F64,
  from: Cell,
  to: Cell,
) {
  require from.is_beside(to)

  spec spacing = if from.row == to.row { grid.dx } else { grid.dy }

  claim if march(grid, speeds, sources, limit) returns arrivals
      and arrivals.time(from) is some(departure)
      and grid.index(to) is some(index)
      and speeds[index] > 0.0
      and departure + spacing / speeds[index] <= limit {
    arrivals.time(to) is some(time) and time <= departure + spacing / speeds[index]
  }

  if grid.index(from) is some(a) and grid.index(to) is some(b) {
    grids.neighbors_are_beside(grid, a, b)
    prove grid.are_neighbors(a, b) and identical(grid.spacing(a, b), spacing)
  }
}

// A cell has a label just when it's reached, and a source with that label had started by then.
pub proof fn label_is_a_started_source(
  grid: Grid,
  speeds: [F64],
  sources: [Source],
  limit: F64,
  cell: Cell,
) {
  claim if march(grid, speeds, sources, limit) returns arrivals {
    if arrivals.time(cell) is some(time) {
      any source in sources {
        arrivals.label(cell) == source.label and source.start <= time
      }
    } else {
      arrivals.label(cell) is none
    }
  }

  if march(grid, speeds, sources, limit) returns arrivals
      and inputs.plain_start(grid, speeds, sources) returns PlainStart { seeds, labels }
      and grid.index(cell) is some(index)
      and arrivals.front.has_settled(index) {
    labeling.label_has_started(arrivals.front, seeds, labels, arrivals.owners, index)
  }
}

// A source claims its own cell unless that's reached before it starts. In a tie, the first does.
// Here alone, `position` is an index in `sources`. An importer may pass it by that name.
pub proof fn source_claims_its_cell(
  grid: Grid,
  speeds: [F64],
  sources: [Source],
  limit: F64,
  position: Size,
) {
  claim if march(grid, speeds, sources, limit) returns arrivals
      and sources.get(position) is some(source)
      and arrivals.time(source.cell) == source.start
      and every other in sources[..position] {
        other.cell != source.cell or other.start != source.start
      } {
    arrivals.label(source.cell) == source.label
  }

  if march(grid, speeds, sources, limit) returns arrivals
      and inputs.plain_start(grid, speeds, sources) returns PlainStart { seeds, labels }
      and position < seeds.size {
    labeling.first_seed_wins(arrivals.front, seeds, labels, arrivals.owners, position)
  }
}

// A route keeps off cells with zero speed. It ends at a source with its first cell's label, which
// no front had got to before it started.
pub proof fn route_is_open_to_its_source(
  grid: Grid,
  speeds: [F64],
  sources: [Source],
  limit: F64,
  cell: Cell,
) {
  claim if march(grid, speeds, sources, limit) returns arrivals
      and arrivals.route(cell) returns some(route) {
    route.size > 0 and every point in route {
      point.is_in_cell(grid) and grid.index(point.cell) is some(index) and speeds[index] > 0.0
    }
  }

  // In the plain march, it runs from center to center, and has just one waypoint in each cell.
  claim if march(grid, speeds, sources, limit) returns arrivals
      and arrivals.route(cell) returns some(route) {
    route[0].position() == grid.center(cell)
      and route[route.size - 1].position() == grid.center(route[route.size - 1].cell)
      and not routing.is_line_in_cell(route)
  }

  claim if march(grid, speeds, sources, limit) returns arrivals
      and arrivals.route(cell) returns some(route) {
    any source in sources {
      route[route.size - 1].cell == source.cell
        and arrivals.label(cell) == source.label
        and arrivals.time(source.cell) == source.start
    }
  }

  if march(grid, speeds, sources, limit) returns arrivals
      and inputs.plain_start(grid, speeds, sources) returns PlainStart { seeds, labels }
      and arrivals.route(cell) returns some(route)
      and grid.index(route[route.size - 1].cell) is some(end) {
    labeling.start_has_its_label(arrivals.front, seeds, labels, arrivals.owners, end)
    routing.center_is_in_cell(route[0], grid)
    routing.center_is_in_cell(route[route.size - 1], grid)
  }
}

// Stopping at a limit settles just the cells that a longer run reaches by then, at exactly the same
// times. The full run is the one whose limit is infinite.
pub proof fn limit_changes_no_time(
  grid: Grid,
  speeds: [F64],
  sources: [Source],
  short: F64,
  long: F64,
  cell: Cell,
) {
  require short <= long
  claim if march(grid, speeds, sources, short) returns partial
      and march(grid, speeds, sources, long) returns full {
    if full.time(cell) is some(time) and time <= short {
      identical(partial.time(cell), some(time))
    } else {
      partial.time(cell) is none
    }
  }

  if inputs.check_speeds(grid, speeds) returns _
      and inputs.plain_start(grid, speeds, sources) returns PlainStart { seeds, .. } {
    marching.longer_spread_extends(grid, speeds, seeds, :plain, short, long)
  }
}

// Those cells have exactly the same labels and routes too, and are settled in the same order.
pub proof fn limit_changes_nothing_else(
  grid: Grid,
  speeds: [F64],
  sources: [Source],
  short: F64,
  long: F64,
  cell: Cell,
) {
  require short <= long
  claim if march(grid, speeds, sources, short) returns partial
      and march(grid, speeds, sources, long) returns full
      and partial.time(cell) is not none {
    partial.label(cell) == full.label(cell)
  }

  claim if march(grid, speeds, sources, short) returns partial
      and march(grid, speeds, sources, long) returns full
      and partial.route(cell) returns some(route)
      and full.route(cell) returns full_route {
    identical(full_route, some(route))
  }

  claim if march(grid, speeds, sources, short) returns partial
      and march(grid, speeds, sources, long) returns full {
    partial.order().is_prefix_of(full.order())
  }

  if march(grid, speeds, sources, short) returns partial
      and march(grid, speeds, sources, long) returns full
      and inputs.plain_start(grid, speeds, sources) returns PlainStart { seeds, labels } {
    marching.longer_spread_extends(grid, speeds, seeds, :plain, short, long)
    labeling.owners_are_kept(partial.front, full.front, seeds, labels, partial.owners, full.owners)
    if grid.index(cell) is some(index) and partial.front.has_settled(index) {
      routing.route_is_kept(
        partial.front,
        full.front,
        partial.owners,
        full.owners,
        speeds,
        index,
        grid.center(cell),
      )
    }
  }
}
