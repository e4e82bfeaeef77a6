// The rules for short routes, in both marches.

part of fronts

// There's a short route just when there's a full one. `short_route` and `short_route_at` claim
// this.
spec fn Arrivals.is_short_route(
  self,
  short_route: List<Waypoint>?,
  full_route: List<Waypoint>?,
  tolerance: F64,
) -> Bool {
  full = full_route else return short_route is none
  short = short_route else return false
  terms = Terms { grid: @front.grid, speeds: @speeds, tolerance }
  shortening.is_shortened(short, full, terms)
}

// A traveler sets out and arrives where they would have, and passes near every other waypoint.
pub proof fn short_route_misses_nothing(arrivals: Arrivals, position: Position, tolerance: F64) {
  claim if arrivals.route_at(position) returns some(full)
      and arrivals.short_route_at(position, tolerance) returns some(short) {
    identical(short.first(), full.first())
      and identical(short.last(), full.last())
      and every point in full { shortening.passes(short, point, tolerance) }
  }

  if arrivals.route_at(position) returns some(full)
      and arrivals.terms(tolerance) returns terms
      and arrivals.short_route_at(position, tolerance) returns some(short) {
    shortening.passes_every_waypoint(short, full, terms)
  }
}

// A limit never changes the short route of a position that's reached.
pub proof fn limit_changes_no_short_route(
  grid: Grid,
  speeds: [F64],
  sources: [Source],
  short: F64,
  long: F64,
  position: Position,
  tolerance: F64,
) {
  require short <= long
  claim if march(grid, speeds, sources, short) returns partial
      and march(grid, speeds, sources, long) returns full
      and partial.short_route_at(position, tolerance) returns some(route)
      and full.short_route_at(position, tolerance) returns full_route {
    identical(full_route, some(route))
  }

  limit_changes_no_position(grid, speeds, sources, short, long, position)
}

pub proof fn limit_changes_no_accurate_short_route(
  grid: Grid,
  speeds: [F64],
  sources: [PointSource],
  short: F64,
  long: F64,
  position: Position,
  tolerance: F64,
) {
  require short <= long
  claim if accurate_march(grid, speeds, sources, short) returns partial
      and accurate_march(grid, speeds, sources, long) returns full
      and partial.short_route_at(position, tolerance) returns some(route)
      and full.short_route_at(position, tolerance) returns full_route {
    identical(full_route, some(route))
  }

  limit_changes_no_accurate_position(grid, speeds, sources, short, long, position)
}
