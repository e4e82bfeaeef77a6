// The rules for answers at a position, in both marches.

part of fronts

// A route ends exactly where its front began. `route_from` claims this.
spec fn Arrivals.ends_at_origin(self, route: [Waypoint]) -> Bool {
  route.last() is some(end)
    and @settled_index(end.cell) is some(index)
    and @front.upwind(index).is_start()
    and end.is_at(@front.origin(index).position)
}

// A position has a time, a label and a route exactly when its cell was reached. The label is the
// cell's, the route starts exactly there, and at the center the time is the cell's.
pub proof fn position_is_reached_with_its_cell(arrivals: Arrivals, position: Position) {
  spec grid = arrivals.front.grid

  claim if arrivals.route_at(position) returns route {
    if grid.cell_at(position) is some(cell) and arrivals.time(cell) is some(time) {
      arrivals.time_at(position) is some(found)
        and (position != grid.center(cell) or identical(found, time))
        and arrivals.label_at(position) is some(label)
        and arrivals.label(cell) == label
        and route?.first()?.position() == position
    } else {
      arrivals.time_at(position) is none and arrivals.label_at(position) is none and route is none
    }
  }
}

// No position is reached before a source with its label has started.
pub proof fn position_waits_for_its_source(
  grid: Grid,
  speeds: [F64],
  sources: [Source],
  limit: F64,
  position: Position,
) {
  claim if march(grid, speeds, sources, limit) returns arrivals
      and arrivals.time_at(position) is some(time) {
    any source in sources {
      arrivals.label_at(position) == source.label and source.start <= time
    }
  }

  if march(grid, speeds, sources, limit) returns arrivals
      and inputs.plain_start(grid, speeds, sources) returns PlainStart { seeds, labels }
      and grid.cell_at(position) is some(cell)
      and arrivals.settled_index(cell) is some(index) {
    sampling.plain_label_has_started(
      arrivals.front, seeds, labels, arrivals.owners, speeds, arrivals.sampler, index, position,
    )
  }
}

pub proof fn accurate_position_waits_for_its_source(
  grid: Grid,
  speeds: [F64],
  sources: [PointSource],
  limit: F64,
  position: Position,
) {
  claim if accurate_march(grid, speeds, sources, limit) returns arrivals
      and arrivals.time_at(position) is some(time) {
    any source in sources {
      arrivals.label_at(position) == source.label and source.start <= time
    }
  }

  if accurate_march(grid, speeds, sources, limit) returns arrivals
      and inputs.accurate_start(grid, speeds, sources) returns AccurateStart { seeds, .. }
      and grid.cell_at(position) is some(cell)
      and arrivals.settled_index(cell) is some(index) {
    marching.origin_was_due(arrivals.front, seeds, index)
    source = sources[arrivals.front.ray(index).source]
    prove source.start <= arrivals.sampler.time(arrivals.front, speeds, index, position)
  }
}

// The plain march's route from a position ends exactly at the center of a source with its label.
pub proof fn position_leads_to_its_source(
  grid: Grid,
  speeds: [F64],
  sources: [Source],
  limit: F64,
  position: Position,
) {
  claim if march(grid, speeds, sources, limit) returns arrivals
      and arrivals.route_at(position) returns some(route) {
    route.last() is some(end) and any source in sources {
      end.cell == source.cell
        and end.position() == grid.center(source.cell)
        and arrivals.label_at(position) == source.label
    }
  }

  if march(grid, speeds, sources, limit) returns arrivals
      and inputs.plain_start(grid, speeds, sources) returns PlainStart { seeds, labels }
      and arrivals.route_at(position) returns some(route)
      and grid.index(route[route.size - 1].cell) is some(end) {
    labeling.start_has_its_label(arrivals.front, seeds, labels, arrivals.owners, end)
  }
}

// A limit never changes the time, label or route of a position that's reached.
pub proof fn limit_changes_no_position(
  grid: Grid,
  speeds: [F64],
  sources: [Source],
  short: F64,
  long: F64,
  position: Position,
) {
  require short <= long
  claim if march(grid, speeds, sources, short) returns partial
      and march(grid, speeds, sources, long) returns full
      and partial.route_at(position) returns some(route)
      and full.route_at(position) returns full_route {
    partial.agrees_at(position, full) and identical(full_route, some(route))
  }

  if march(grid, speeds, sources, short) returns partial
      and march(grid, speeds, sources, long) returns full
      and inputs.plain_start(grid, speeds, sources) returns PlainStart { seeds, labels } {
    marching.longer_spread_extends(grid, speeds, seeds, :plain, short, long)
    labeling.owners_are_kept(partial.front, full.front, seeds, labels, partial.owners, full.owners)
    position_is_kept(partial, full, position)
  }
}

pub proof fn limit_changes_no_accurate_position(
  grid: Grid,
  speeds: [F64],
  sources: [PointSource],
  short: F64,
  long: F64,
  position: Position,
) {
  require short <= long
  claim if accurate_march(grid, speeds, sources, short) returns partial
      and accurate_march(grid, speeds, sources, long) returns full
      and partial.route_at(position) returns some(route)
      and full.route_at(position) returns full_route {
    partial.agrees_at(position, full) and identical(full_route, some(route))
  }

  if accurate_march(grid, speeds, sources, short) returns partial
      and accurate_march(grid, speeds, sources, long) returns full
      and inputs.accurate_start(grid, speeds, sources) returns AccurateStart {
        seeds,
        origins,
        ..,
      } {
    marching.longer_spread_extends(grid, speeds, seeds, :accurate(origins), short, long)
    position_is_kept(partial, full, position)
  }
}

spec fn Arrivals.agrees_at(self, position: Position, other: Arrivals) -> Bool {
  identical(@time_at(position), other.time_at(position))
    and @label_at(position) == other.label_at(position)
}

proof fn position_is_kept(partial: Arrivals, full: Arrivals, position: Position) {
  require full.front.extends(partial.front) and identical(partial.speeds, full.speeds)
  require every index in 0..partial.front.grid.cell_count {
    if partial.front.has_settled(index) { partial.owners[index] == full.owners[index] }
  }

  claim if partial.route_at(position) returns some(route)
      and full.route_at(position) returns full_route {
    partial.agrees_at(position, full) and identical(full_route, some(route))
  }

  if partial.front.grid.cell_at(position) is some(cell)
      and partial.settled_index(cell) is some(index) {
    sampling.time_is_kept(
      partial.front, full.front, partial.speeds, partial.sampler, full.sampler, index, position,
    )
    routing.route_is_kept(
      partial.front, full.front, partial.owners, full.owners, partial.speeds, index, position,
    )
  }
}
