// Times between the centers of cells.
//
// Interpolating among the nearest centers would reach through walls, and would change with the
// limit. So a position's time follows from its own cell, and from cells that were settled before.

part sampling_rules

import ./grids { Position }
import ./labeling { Label }
import ./marching { Front, Seed }
import ./stencils { is_positive }

// Returns when the front got to a position in a settled cell.
pub fn time(front: Front, speeds: [F64], index: Size, position: Position) -> F64 {
  require speeds.size == front.grid.cell_count
  proved require front.is_traceable() and front.has_settled(index)

  (at_center, speed) = (front.settled_time(index), speeds[index])
  center = front.grid.center(front.grid.cell(index))
  if position == center { return at_center }
  if front.upwind(index).is_start() { return front.origin(index).time_at(position, speed) }

  walk = center.distance_to(position) / speed
  if front.is_accurate() {
    var estimate = carried_on(front, index, speed, position)
    if soonest(front, speeds, index, position) is some(bound) and bound > estimate {
      estimate = bound
    }

    return max(within(walk, at_center, estimate), front.origin(index).start)
  }

  held_back(front, index, within(walk, at_center, at_center + rise(front, index, center, position)))
}

// Returns when an accurate front would get to a position if it went on from a cell at `speed`.
fn carried_on(front: Front, index: Size, speed: F64, position: Position) -> F64 {
  proved require front.is_accurate() and front.has_settled(index)

  origin = front.origin(index)
  if front.upwind(index).is_start() { return origin.time_at(position, speed) }

  center = front.grid.center(front.grid.cell(index))
  farther = front.ray(index).distance_past(origin, center, speed, position)
  front.settled_time(index) + farther / speed
}

// If a cell slowed an accurate front, returns when that would otherwise have got to a position in
// it. Working back from a slow cell's center can be off by a part of its own crossing, which may be
// longer than the whole trip there.
fn soonest(front: Front, speeds: [F64], index: Size, position: Position) -> F64? {
  require speeds.size == front.grid.cell_count
  proved require front.is_accurate() and front.is_traceable() and front.has_settled(index)

  (upwind, speed) = (front.upwind(index), speeds[index])
  (in_row, in_column) = (index + upwind.x, index + upwind.y * front.grid.columns)
  if max(speeds[in_row], speeds[in_column]) <= speed { return none }

  by_row = carried_on(front, in_row, max(speeds[in_row], speed), position)
  by_column = carried_on(front, in_column, max(speeds[in_column], speed), position)
  match (upwind.x, upwind.y) {
    (_, 0) => by_row
    (0, _) => by_column
    else => min(by_row, by_column)
  }
}

// A position's time differs from its center's by at most the walk between them.
fn within(walk: F64, at_center: F64, estimate: F64) -> F64 {
  if estimate.is_nan() { at_center } else { estimate.clamp(at_center - walk, at_center + walk) }
}

// Returns how much later a position is than its cell's center, for a straight front that passed the
// cell's upwind neighbors on time.
fn rise(front: Front, index: Size, center: Position, position: Position) -> F64 {
  proved require front.is_traceable() and front.has_settled(index)

  (grid, upwind, at_center) = (front.grid, front.upwind(index), front.settled_time(index))
  per_column = (front.settled_time(index + upwind.x) - at_center) * F64(upwind.x)
  per_row = (front.settled_time(index + upwind.y * grid.columns) - at_center) * F64(upwind.y)
  per_column * ((position.x - center.x) / grid.dx) + per_row * ((position.y - center.y) / grid.dy)
}

// Delays a time, if need be, until every source that could have given the cell its label has
// started. That only happens beside a source that starts just as another's front goes by. Waiting
// for just the cell's own source would let labels affect times.
fn held_back(front: Front, start: Size, estimate: F64) -> F64 {
  proved require front.is_traceable() and front.has_settled(start)
  claim identical(result, held(front, start, estimate))

  var index = start, delayed = estimate

  // Each step is to a cell that was settled earlier, so the count doesn't run out.
  for steps in 0..front.order.size {
    invariant identical(held(front, index, delayed), held(front, start, estimate))
    invariant front.has_settled(index) and front.rank(index) + steps < front.order.size

    if not (delayed < front.settled_time(index)) { break }
    upwind = front.upwind(index)
    if upwind.is_start() { return front.settled_time(index) }

    (in_row, in_column) = (index + upwind.x, index + upwind.y * front.grid.columns)
    if upwind.x == 0 or upwind.y == 0 {
      index = if upwind.x == 0 { in_column } else { in_row }
    } else {
      // The sources behind the earlier neighbor had started by its time.
      (row_time, column_time) = (front.settled_time(in_row), front.settled_time(in_column))
      delayed = max(delayed, min(row_time, column_time))
      index = if row_time < column_time { in_column } else { in_row }
    }
  }

  delayed
}
