// The terms that the claims about a short route are written in.

part of shortening

// It's some of the full route's waypoints, in order and with both ends, and each leg is allowed.
pub spec fn is_shortened(short: [Waypoint], full: [Waypoint], terms: Terms) -> Bool {
  any kept: List<Size> { is_picked_by(kept, short, full, terms) }
}

spec fn is_picked_by(kept: [Size], short: [Waypoint], full: [Waypoint], terms: Terms) -> Bool {
  are_stops(kept, full, terms)
    and kept[kept.size - 1] == full.size - 1
    and short.size == kept.size
    and every at, point in short { identical(point, full[kept[at]]) }
}

// The indexes are those of the first part of a short route.
spec fn are_stops(kept: [Size], route: [Waypoint], terms: Terms) -> Bool {
  kept.size > 0
    and kept[0] == 0
    and (every stop in kept { stop < route.size })
    and every at in 1..kept.size { terms.allow_leg(route, kept[at - 1], kept[at]) }
}

// A leg is one of the route's own steps, or else it's open, near each waypoint that it replaces,
// and at most 5% slower to walk than the steps between them.
pub spec fn Terms.allow_leg(self, route: [Waypoint], start: Int, end: Int) -> Bool {
  if not (0 <= start < end < route.size) { return false }

  leg = Leg(route[start], route[end])
  is_quick = leg.duration(@grid, @speeds) <= 1.05 * @time_along(route, start, end)
  (end == start + 1 or (leg.is_open(@grid, @speeds) and is_quick))
    and every at in start + 1..end { leg.distance_to(route[at].position()) <= @tolerance }
}

// How long it takes to walk a route between two of its waypoints.
spec fn Terms.time_along(self, route: [Waypoint], start: Int, end: Int) -> F64 {
  decreases end

  if not (0 <= start < end < route.size) { return 0.0 }
  @time_along(route, start, end - 1) + Leg(route[end - 1], route[end]).duration(@grid, @speeds)
}

spec fn Terms.are_step_times(self, times: [F64], route: [Waypoint]) -> Bool {
  times.size == route.size - 1 and every at, time in times {
    identical(time, Leg(route[at], route[at + 1]).duration(@grid, @speeds))
  }
}

// The point is one of the route's, or is within the tolerance of one of its legs.
pub spec fn passes(route: [Waypoint], point: Waypoint, tolerance: F64) -> Bool {
  any at in 0..route.size {
    identical(route[at], point)
      or (at > 0 and Leg(route[at - 1], route[at]).distance_to(point.position()) <= tolerance)
  }
}

pub proof fn passes_every_waypoint(short: [Waypoint], full: [Waypoint], terms: Terms) {
  require is_shortened(short, full, terms)
  claim every point in full { passes(short, point, terms.tolerance) }

  prove every kept: List<Size> {
    if is_picked_by(kept, short, full, terms) {
      every point in full { passes(short, point, terms.tolerance) }
    }
  } by {
    prove every index in 0..full.size { passes(short, full[index], terms.tolerance) } by {
      passes_waypoint(kept, short, full, terms, index)
    }
  }
}

// The leg that replaces a waypoint ends at the first stop that isn't before it.
proof fn passes_waypoint(
  kept: [Size],
  short: [Waypoint],
  full: [Waypoint],
  terms: Terms,
  index: Size,
) {
  require is_picked_by(kept, short, full, terms) and index < full.size
  claim passes(short, full[index], terms.tolerance)

  if kept.find_where(stop => stop >= index) is some(at) and kept[at] > index {
    prove at > 0 and kept[at - 1] < index and terms.allow_leg(full, kept[at - 1], kept[at])
    prove Leg(short[at - 1], short[at]).distance_to(full[index].position()) <= terms.tolerance
  }
}
