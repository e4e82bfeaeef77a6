// The terms that the claims about a short route are written in.

part of shortening

// It's some of the full route's waypoints, in order and with both ends, and each leg is allowed.
pub spec fn is_shortened(short: [Waypoint], full: [Waypoint], terms: Terms) -> Bool {
  any kept: List<Size> {
    are_stops(kept, full, terms)
      and kept[kept.size - 1] == full.size - 1
      and short.size == kept.size
      and every at, point in short { identical(point, full[kept[at]]) }
  }
}

// The indexes are those of the first part of a short route.
spec fn are_stops(kept: [Size], route: [Waypoint], terms: Terms) -> Bool {
  kept.size > 0
    and kept[0] == 0
    and (every stop in kept { stop < route.size })
    and every at in 1..kept.size { terms.allow_leg(route, kept[at - 1], kept[at]) }
}

// A leg is one of the route's own steps, or else it's open and near each waypoint that it replaces.
pub spec fn Terms.allow_leg(self, route: [Waypoint], start: Int, end: Int) -> Bool {
  if not (0 <= start < end < route.size) { return false }

  leg = Leg(route[start], route[end])
  (end == start + 1 or leg.is_open(@grid, @speeds))
    and every at in start + 1..end { leg.distance_to(route[at].position()) <= @tolerance }
}
