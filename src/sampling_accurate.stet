// The accurate march's times at positions, which follow the curve of its front.

part of sampling

// Returns when the front gets to a position, going by its cell's ray and those upwind of it.
fn along_rays(front: Front, speeds: [F64], index: Size, position: Position) -> F64 {
  require speeds.size == front.grid.cell_count
  proved require front.is_accurate() and front.is_traceable() and front.has_settled(index)

  estimate = carried_on(front, index, speeds[index], position)
  bound = soonest(front, speeds, index, position) else return estimate
  if bound > estimate { bound } else { estimate }
}

// Returns when an accurate front would get to a position if it went on from a cell at `speed`.
fn carried_on(front: Front, index: Size, speed: F64, position: Position) -> F64 {
  proved require front.is_accurate() and front.has_settled(index)

  origin = front.origin(index)
  if front.upwind(index).is_start() { return origin.time_at(position, speed) }

  center = front.grid.center(front.grid.cell(index))
  farther = front.ray(index).distance_past(origin, center, speed, position)
  front.settled_time(index) + farther / speed
}

// If a cell slowed an accurate front, returns when that would otherwise have got to a position in
// it. Working back from a slow cell's center can be off by a part of its own crossing, which may be
// longer than the whole trip there.
fn soonest(front: Front, speeds: [F64], index: Size, position: Position) -> F64? {
  require speeds.size == front.grid.cell_count
  proved require front.is_accurate() and front.is_traceable() and front.has_settled(index)

  (upwind, speed) = (front.upwind(index), speeds[index])
  (in_row, in_column) = (index + upwind.x, index + upwind.y * front.grid.columns)
  if max(speeds[in_row], speeds[in_column]) <= speed { return none }

  by_row = carried_on(front, in_row, max(speeds[in_row], speed), position)
  by_column = carried_on(front, in_column, max(speeds[in_column], speed), position)
  match (upwind.x, upwind.y) {
    (_, 0) => by_row
    (0, _) => by_column
    else => min(by_row, by_column)
  }
}
