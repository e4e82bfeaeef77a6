// How the accurate march works out a cell's time from its settled neighbors.
//
// The plain march takes the front to be straight, and most of its error comes from that. Here each
// cell remembers which source its front came from, and so how curved that is. A neighbor's time is
// moved back to when the front's tangent passed it, and then the same quadratic is solved. On even
// ground, that's exact. Times still only pass between neighbors, so no wall or slow cell is
// skipped.

import ./borders { Border, Stake }
import ./grids { Cell, Grid, Position }
import ./marching { Step, Upwind }
import ./stencils { Stencil, is_positive }

// Where and when a source's front begins.
pub data Origin { cell: Cell, position: Position, start: F64 }

// Returns when a straight walk from the origin would get to a position.
pub fn Origin.time_at(self, position: Position, speed: F64) -> F64 {
  claim if @start.is_finite() and @position.distance_to(position) >= 0.0 and is_positive(speed) {
    result >= @start
  }

  @start + @position.distance_to(position) / speed
}

// A direction, as a vector whose length is 1.
pub data Heading { x: F64, y: F64 }

// How the front came to a cell. `source` is an index in the list of sources, and `top_speed` is
// the highest speed on the way from there. Where the front starts, the heading means nothing.
pub data Ray {
  source: Size,
  top_speed: F64,
  heading: Heading = Heading { x: 1.0, y: 0.0 },
  border: Border = :absent,
}

// Returns how much farther the front travels to a position than to its cell's center. The front is
// a circle, which on even ground is around the origin. A slower cell flattens it.
pub fn Ray.distance_past(
  self,
  origin: Origin,
  center: Position,
  speed: F64,
  position: Position,
) -> F64 {
  radius = origin.position.distance_to(center) * (@top_speed / speed)
  (x, y) = (position.x - center.x, position.y - center.y)

  // This is the difference of two radii, in a form that doesn't cancel when they're large. They're
  // measured in a unit that keeps both from overflowing.
  unit = max(radius, max(x.abs(), y.abs()))
  inner = if radius < unit { radius / unit } else { 1.0 }
  (inner_x, inner_y) = (inner * @heading.x, inner * @heading.y)
  (outer_x, outer_y) = (inner_x + x / unit, inner_y + y / unit)
  total = inner + outer_x.hypot(outer_y)
  x * ((inner_x + outer_x) / total) + y * ((inner_y + outer_y) / total)
}

// The cell whose time is wanted.
pub data Target { grid: Grid, cell: Cell, speed: F64 } where grid.index(cell) is not none

// A settled cell that's a `step` away from the target, in its row or else in its column.
pub data Neighbor { is_in_row: Bool, step: Step, time: F64, speed: F64, ray: Ray }

pub data Estimate { time: F64, upwind: Upwind, ray: Ray }

// The estimate's upwind neighbors are just these, and it has the source of one of them.
pub spec fn Estimate.comes_from(self, first: Neighbor, second: Neighbor?) -> Bool {
  (along, across) = if first.is_in_row { (@upwind.x, @upwind.y) } else { (@upwind.y, @upwind.x) }
  along == first.step
    and across == (second?.step else 0)
    and (@ray.source == first.ray.source or second?.ray.source == @ray.source)
}

// Estimates a cell's time from the neighbor that has just been settled, and any on the other axis.
pub fn estimate(target: Target, latest: Neighbor, other: Neighbor?, origins: [Origin]) -> Estimate {
  proved require latest.ray.source < origins.size and (other?.ray.source else 0) < origins.size
  proved require latest.time.is_finite() and is_positive(latest.speed) and is_positive(target.speed)
  claim result.comes_from(latest, other) or result.comes_from(latest, none)
  claim latest.time
    <= result.time
    <= latest.time + target.spacing(latest) / min(target.speed, latest.speed)

  from_both = match other {
    some(side) if latest.is_in_row => target.from_two(latest, side, origins)
    some(side) => target.from_two(side, latest, origins)
    none => none
  }

  var best = from_both else target.from_one(latest, origins[latest.ray.source])

  // A step never goes back in time, or takes longer than at the slower cell's speed.
  slowest = latest.time + target.spacing(latest) / min(target.speed, latest.speed)
  best.time = if best.time < slowest { max(best.time, latest.time) } else { slowest }
  if target.direct_heading(best, origins[best.ray.source]) is some(heading) {
    best.ray.heading = heading
  }

  best
}

// A front is taken to have come straight if it lost at most this much of a crossing on the way.
const max_direct_delay = 0.01

// Returns the heading of a front that came straight from its origin, at the cell's own speed.
// That's surer than the neighbors' times, which can tie on very narrow cells, or belong to other
// fronts.
fn Target.direct_heading(self, estimate: Estimate, origin: Origin) -> Heading? {
  if @speed < estimate.ray.top_speed { return none }

  sight = @sight(origin)
  longest = sight.distance + max_direct_delay * max(@grid.dx, @grid.dy)
  if estimate.time <= origin.start + longest / @speed { sight.heading } else { none }
}

// A front that comes from just one neighbor runs along their row or column. Near its origin's, it
// still slants, since it needn't have begun level with the centers.
fn Target.from_one(self, neighbor: Neighbor, origin: Origin) -> Estimate {
  top_speed = max(neighbor.ray.top_speed, @speed)
  var hop = @hop(neighbor), sine = 0.0
  if @leads_toward(neighbor, origin.cell) and @entry(neighbor, origin) is some(position) {
    in_line = Origin { ..origin, position }
    sight = @sight(in_line)
    hop.departure -= @bulge(neighbor, in_line, sight)

    // By Snell's law, it slants less in a slower cell. So a slow strip costs its whole crossing.
    sine =
      (if neighbor.is_in_row { sight.heading.y } else { sight.heading.x }) * (@speed / top_speed)
  }

  cosine = (1.0 - sine * sine).sqrt()
  forward = -F64(neighbor.step) * cosine
  (upwind, heading) = if neighbor.is_in_row {
    (Upwind { x: neighbor.step, x_weight: 1.0 }, Heading { x: forward, y: sine })
  } else {
    (Upwind { y: neighbor.step }, Heading { x: sine, y: forward })
  }

  ray = Ray { source: neighbor.ray.source, top_speed, heading }
  Estimate { time: hop.departure + hop.duration * cosine, upwind, ray }
}

// Returns where a front got into the row or column that the target shares with a neighbor, if its
// origin is there or in the next one. From near their border, either may be settled first.
fn Target.entry(self, neighbor: Neighbor, origin: Origin) -> Position? {
  Position { x, y } = origin.position
  (center, half_x, half_y) = (@grid.center(@cell), @grid.dx / 2.0, @grid.dy / 2.0)
  if neighbor.is_in_row {
    if not (@cell.row - 1 <= origin.cell.row <= @cell.row + 1) { return none }
    Position(x, y.clamp(center.y - half_y, center.y + half_y))
  } else {
    if not (@cell.column - 1 <= origin.cell.column <= @cell.column + 1) { return none }
    Position(x.clamp(center.x - half_x, center.x + half_x), y)
  }
}

// Says whether the step to a neighbor leads toward a cell.
fn Target.leads_toward(self, neighbor: Neighbor, cell: Cell) -> Bool {
  (here, there) = if neighbor.is_in_row {
    (@cell.column, cell.column)
  } else {
    (@cell.row, cell.row)
  }

  if neighbor.step < 0 { there < here } else { there > here }
}

// Returns none if the neighbors' times are too far apart for one front to have passed both.
fn Target.from_two(self, in_row: Neighbor, in_column: Neighbor, origins: [Origin]) -> Estimate? {
  proved require in_row.ray.source < origins.size and in_column.ray.source < origins.size
  claim if result is some(Estimate { upwind, ray, .. }) {
    (upwind.x, upwind.y) == (in_row.step, in_column.step)
      and (ray.source == in_row.ray.source or ray.source == in_column.ray.source)
  }

  by_row = @solve(in_row, in_column, in_row.ray, origins[in_row.ray.source])
  if in_row.ray.source == in_column.ray.source { return by_row }

  by_column = @solve(in_row, in_column, in_column.ray, origins[in_column.ray.source])
  @choose(in_row, in_column, by_row else return by_column, by_column else return by_row, origins)
}

// Chooses between the estimates for two neighbors' sources. Their border follows the front, as in
// the plain march, unless straight lines show that it has strayed.
fn Target.choose(
  self,
  in_row: Neighbor,
  in_column: Neighbor,
  by_row: Estimate,
  by_column: Estimate,
  origins: [Origin],
) -> Estimate {
  proved require by_row.ray.source == in_row.ray.source and in_row.ray.source < origins.size
  proved require by_column.ray.source == in_column.ray.source
    and in_column.ray.source < origins.size

  stake = borders.contest(in_row.ray.stake(), in_column.ray.stake(), by_row.upwind.x_weight)
  if stake.claimant == in_row.ray.source {
    if @overrules(by_column, in_column, by_row, origins) { return by_column }
    by_row.with_border(stake.border)
  } else {
    if @overrules(by_row, in_row, by_column, origins) { return by_row }
    by_column.with_border(stake.border)
  }
}

fn Estimate.with_border(self, border: Border) -> Estimate {
  Estimate { ..self, ray: Ray { ..@ray, border } }
}

// Says whether the front that holds a neighbor surely gets to the target before a rival could. Its
// `own` estimate mixes in the rival's time, so it can be early, and going by that alone would push
// a border the same way at every step. So the front also has to have come straight from its origin,
// which stops being true once it takes a cell that it's late for.
fn Target.overrules(
  self,
  own: Estimate,
  held: Neighbor,
  rival: Estimate,
  origins: [Origin],
) -> Bool {
  proved require held.ray.source < origins.size and rival.ray.source < origins.size

  soonest = origins[rival.ray.source].time_at(@grid.center(@cell), rival.ray.top_speed)
  slack = max_direct_delay * max(@grid.dx, @grid.dy) / held.ray.top_speed
  own.time + slack < soonest
    and held.time <= origins[held.ray.source].time_at(@center_of(held), held.ray.top_speed) + slack
}

fn Ray.stake(self) -> Stake { Stake { claimant: @source, border: @border } }

// Solves the quadratic for a front that's curved around the origin of one neighbor's ray.
fn Target.solve(
  self,
  in_row: Neighbor,
  in_column: Neighbor,
  ray: Ray,
  origin: Origin,
) -> Estimate? {
  claim if result is some(found) {
    (found.upwind.x, found.upwind.y, found.ray.source) == (in_row.step, in_column.step, ray.source)
  }

  sight = @sight(origin)
  var x = @hop(in_row), y = @hop(in_column)
  x.departure -= @bulge(in_row, origin, sight)
  y.departure -= @bulge(in_column, origin, sight)

  is_x_later = x.departure >= y.departure
  (later, earlier) = if is_x_later { (x, y) } else { (y, x) }
  if not (later.is_measurable() and earlier.is_measurable()) { return none }
  lag = later.departure - earlier.departure
  crossing = try Stencil(later.duration, earlier.duration).oblique(1.0, lag)

  x_weight = if is_x_later { crossing.weight } else { 1.0 - crossing.weight }
  upwind = Upwind { x: in_row.step, y: in_column.step, x_weight: F32(x_weight) }
  top_speed = max(ray.top_speed_between(in_row.ray, in_column.ray, x_weight), @speed)
  heading = Heading {
    x: -F64(in_row.step) * (later.departure - x.departure + crossing.delay) / x.duration,
    y: -F64(in_column.step) * (later.departure - y.departure + crossing.delay) / y.duration,
  }

  // Neighbors on two different fronts give a time that's earlier than either front's. Among many
  // sources, that would build up.
  time = later.departure + crossing.delay
  soonest = origin.start + sight.distance / top_speed
  Estimate { time: max(time, soonest), upwind, ray: Ray { source: ray.source, top_speed, heading } }
}

// Taking the higher of the two would carry one fast cell's speed over a whole quarter of the grid.
fn Ray.top_speed_between(self, in_row: Ray, in_column: Ray, row_weight: F64) -> F64 {
  if in_row.source != in_column.source { return @top_speed }
  in_column.top_speed + row_weight * (in_row.top_speed - in_column.top_speed)
}

// The straight line from an origin to the target's center.
type Sight { distance: F64, heading: Heading }

fn Target.sight(self, origin: Origin) -> Sight {
  (from, to) = (origin.position, @grid.center(@cell))
  distance = from.distance_to(to)
  Sight {
    distance,
    heading: Heading { x: (to.x - from.x) / distance, y: (to.y - from.y) / distance },
  }
}

// Returns how much later a circular front passes a neighbor than its tangent at the target would. A
// front that has turned back toward its origin isn't curved around it.
fn Target.bulge(self, neighbor: Neighbor, origin: Origin, sight: Sight) -> F64 {
  if not @leads_toward(neighbor, origin.cell) { return 0.0 }

  center = @grid.center(@cell)
  shift = F64(neighbor.step) * @spacing(neighbor)
  (x, y) = if neighbor.is_in_row { (shift, 0.0) } else { (0.0, shift) }
  gain = origin.position.distance_to(Position(center.x + x, center.y + y)) - sight.distance
  (gain - x * sight.heading.x - y * sight.heading.y) / neighbor.ray.top_speed
}

// A straight step from a neighbor. A slanted front takes only part of the duration.
type Hop { departure: F64, duration: F64 }

// Half of a step is in each cell. What a slower neighbor adds goes in the departure, since a front
// that's slanted in the target still crossed that neighbor nearly straight.
fn Target.hop(self, neighbor: Neighbor) -> Hop {
  (inside, outside) = (@spacing(neighbor) / @speed, @spacing(neighbor) / neighbor.speed)
  extra = (outside - inside) / 2.0
  Hop { departure: neighbor.time + max(extra, 0.0), duration: inside + min(extra, 0.0) }
}

fn Hop.is_measurable(self) -> Bool { @duration > 0.0 and @duration.is_finite() }

fn Target.spacing(self, neighbor: Neighbor) -> F64 {
  if neighbor.is_in_row { @grid.dx } else { @grid.dy }
}

fn Target.center_of(self, neighbor: Neighbor) -> Position {
  Position { x, y } = @grid.center(@cell)
  shift = F64(neighbor.step) * @spacing(neighbor)
  if neighbor.is_in_row { Position(x + shift, y) } else { Position(x, y + shift) }
}
