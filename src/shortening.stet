// Leaves out the waypoints that a traveler can do without.
//
// Each leg goes about as far along the route as it can, which takes n log n steps in all. Splitting
// at the farthest waypoint, as is more usual, takes n squared on a route that winds to and fro.

part shortening_rules

import ./grids { Grid }
import ./legs { Leg }
import ./routing { Waypoint }

// What a leg has to satisfy if it's to replace some waypoints.
pub data Terms { grid: Grid, speeds: [F64], tolerance: F64 } where speeds.size == grid.cell_count

// A leg may take this many times as long to walk as the steps that it replaces.
const max_slowdown = 1.05

// Lists how long it takes to walk from each waypoint to the next.
fn Terms.step_times(self, route: [Waypoint]) -> List<F64> {
  require route.size > 0
  claim @are_step_times(result, route)

  List.filled_by(route.size - 1, at => Leg(route[at], route[at + 1]).duration(@grid, @speeds))
}

pub fn shorten(route: [Waypoint], terms: Terms) -> List<Waypoint> {
  require route.size > 0
  claim is_shortened(result, route, terms)
  claim if route.size > 1 and terms.allow_leg(route, 0, route.size - 1) { result.size == 2 }

  stops(route, terms).map(at => route[at])
}

// Lists the indexes of the waypoints to keep.
fn stops(route: [Waypoint], terms: Terms) -> List<Size> {
  require route.size > 0
  claim are_stops(result, route, terms) and result[result.size - 1] == route.size - 1
  claim if route.size > 1 and terms.allow_leg(route, 0, route.size - 1) { result.size == 2 }

  times = terms.step_times(route)

  // A part of a nearly straight route can stray farther from its own leg than the whole does.
  last = route.size - 1
  if last > 0 and can_skip(route, times, 0, last, terms) { return [0, last] }

  var kept: List<Size> = [0], start: Size = 0
  while start < last {
    invariant are_stops(kept, route, terms) and kept[kept.size - 1] == start
    decreases last - start

    start = leg_end(route, times, start, terms)
    kept.push(start)
  }

  kept
}

// Doubles a leg until it goes too far, and then halves the difference.
fn leg_end(route: [Waypoint], times: [F64], start: Size, terms: Terms) -> Size {
  require start < route.size - 1
  proved require terms.are_step_times(times, route)
  claim terms.allow_leg(route, start, result)

  // An importer's build needs this said plainly, to see that `stops` ends.
  claim start < result < route.size

  var good = start + 1, bad = route.size
  while good + 1 < bad {
    // A leg can fail where a longer one would do, so this finds a good end, and not always the
    // last.
    invariant terms.allow_leg(route, start, good)
    decreases bad - good

    end = if bad == route.size { min(2 * good - start, bad - 1) } else { (good + bad) / 2 }
    if can_skip(route, times, start, end, terms) { good = end } else { bad = end }
  }

  good
}

// Returns whether one leg can replace all the waypoints between two others.
fn can_skip(route: [Waypoint], times: [F64], start: Size, end: Size, terms: Terms) -> Bool {
  require start < end < route.size
  proved require terms.are_step_times(times, route)
  claim if end > start + 1 { result == terms.allow_leg(route, start, end) }

  var replaced = 0.0
  for at in start..end {
    invariant identical(replaced, terms.time_along(route, start, at))

    replaced += times[at]
  }

  leg = Leg(route[start], route[end])
  route[start + 1..end].all(point => leg.distance_to(point.position()) <= terms.tolerance)
    and leg.is_open(terms.grid, terms.speeds)
    and leg.duration(terms.grid, terms.speeds) <= max_slowdown * replaced
}
