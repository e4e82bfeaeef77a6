// Times between the centers of cells.
//
// Interpolating among the nearest centers would reach through walls, and would change with the
// limit. So a position's time follows from its own cell, and from cells that were settled before.

part sampling_rules

import ./grids { Position }
import ./labeling { Label }
import ./marching { Front, Seed }
import ./stencils { is_positive }

// Returns when the front got to a position in a settled cell. A plain front needs its
// `latest_starts`.
pub fn time(front: Front, speeds: [F64], starts: [F64], index: Size, position: Position) -> F64 {
  require speeds.size == front.grid.cell_count
  require front.is_accurate() or starts.size == speeds.size
  proved require front.is_traceable() and front.has_settled(index)

  (at_center, speed) = (front.settled_time(index), speeds[index])
  center = front.grid.center(front.grid.cell(index))
  if position == center { return at_center }
  if front.upwind(index).is_start() { return front.origin(index).time_at(position, speed) }

  walk = center.distance_to(position) / speed
  if front.is_accurate() {
    var estimate = carried_on(front, index, speed, position)
    if soonest(front, speeds, index, position) is some(bound) and bound > estimate {
      estimate = bound
    }

    return max(within(walk, at_center, estimate), front.origin(index).start)
  }

  // A position only has to wait beside a source that starts just as another's front goes by.
  max(within(walk, at_center, at_center + rise(front, index, center, position)), starts[index])
}

// Returns when an accurate front would get to a position if it went on from a cell at `speed`.
fn carried_on(front: Front, index: Size, speed: F64, position: Position) -> F64 {
  proved require front.is_accurate() and front.has_settled(index)

  origin = front.origin(index)
  if front.upwind(index).is_start() { return origin.time_at(position, speed) }

  center = front.grid.center(front.grid.cell(index))
  farther = front.ray(index).distance_past(origin, center, speed, position)
  front.settled_time(index) + farther / speed
}

// If a cell slowed an accurate front, returns when that would otherwise have got to a position in
// it. Working back from a slow cell's center can be off by a part of its own crossing, which may be
// longer than the whole trip there.
fn soonest(front: Front, speeds: [F64], index: Size, position: Position) -> F64? {
  require speeds.size == front.grid.cell_count
  proved require front.is_accurate() and front.is_traceable() and front.has_settled(index)

  (upwind, speed) = (front.upwind(index), speeds[index])
  (in_row, in_column) = (index + upwind.x, index + upwind.y * front.grid.columns)
  if max(speeds[in_row], speeds[in_column]) <= speed { return none }

  by_row = carried_on(front, in_row, max(speeds[in_row], speed), position)
  by_column = carried_on(front, in_column, max(speeds[in_column], speed), position)
  match (upwind.x, upwind.y) {
    (_, 0) => by_row
    (0, _) => by_column
    else => min(by_row, by_column)
  }
}

// A position's time differs from its center's by at most the walk between them.
fn within(walk: F64, at_center: F64, estimate: F64) -> F64 {
  if estimate.is_nan() { at_center } else { estimate.clamp(at_center - walk, at_center + walk) }
}

// Returns how much later a position is than its cell's center, for a straight front that passed the
// cell's upwind neighbors on time.
fn rise(front: Front, index: Size, center: Position, position: Position) -> F64 {
  proved require front.is_traceable() and front.has_settled(index)

  (grid, upwind, at_center) = (front.grid, front.upwind(index), front.settled_time(index))
  per_column = (front.settled_time(index + upwind.x) - at_center) * F64(upwind.x)
  per_row = (front.settled_time(index + upwind.y * grid.columns) - at_center) * F64(upwind.y)
  per_column * ((position.x - center.x) / grid.dx) + per_row * ((position.y - center.y) / grid.dy)
}

// Lists, for each settled cell, when every source that could have given it its label had started.
// Going by just the cell's own source would let labels affect times.
pub fn latest_starts(front: Front) -> List<F64> {
  proved require front.is_traceable()
  claim front.is_accurate() or are_latest_starts(result, front)

  // An accurate front has each cell's origin instead.
  if front.is_accurate() { return [] }

  var starts = List.filled(front.grid.cell_count, 0.0)
  for at, index in front.order {
    invariant every other, start in starts {
      if front.rank(other) < at { identical(start, latest_start(front, other)) }
    }

    upwind = front.upwind(index)
    (in_row, in_column) = (starts[index + upwind.x], starts[index + upwind.y * front.grid.columns])
    starts[index] = match (upwind.x, upwind.y) {
      (0, 0) => front.settled_time(index)
      (_, 0) => in_row
      (0, _) => in_column
      else => max(in_row, in_column)
    }
  }

  starts
}
