// The rules for short routes, in both marches.

part of fronts

// There's a short route just when there's a full one. `short_route` and `short_route_at` claim
// this.
spec fn Arrivals.is_short_route(
  self,
  short_route: List<Waypoint>?,
  full_route: List<Waypoint>?,
  tolerance: F64,
) -> Bool {
  full = full_route else return short_route is none
  short = short_route else return false
  terms = Terms { grid: @front.grid, speeds: @speeds, tolerance }
  shortening.is_shortened(short, full, terms)
}
