// The plain march's times at positions, which take its front to be straight within a cell.

part of sampling

// Returns how much later a position is than its cell's center, for a straight front that passed the
// cell's upwind neighbors on time.
fn rise(front: Front, index: Size, center: Position, position: Position) -> F64 {
  proved require front.is_traceable() and front.has_settled(index)

  (grid, upwind, at_center) = (front.grid, front.upwind(index), front.settled_time(index))
  per_column = (front.settled_time(index + upwind.x) - at_center) * F64(upwind.x)
  per_row = (front.settled_time(index + upwind.y * grid.columns) - at_center) * F64(upwind.y)
  per_column * ((position.x - center.x) / grid.dx) + per_row * ((position.y - center.y) / grid.dy)
}

// Lists, for each settled cell, when every source that could have given it its label had started.
// Going by just the cell's own source would let labels affect times.
pub fn latest_starts(front: Front) -> List<F64> {
  proved require front.is_traceable()
  claim are_latest_starts(result, front)

  var starts = List.filled(front.grid.cell_count, 0.0)
  for at, index in front.order {
    invariant every other, start in starts {
      if front.rank(other) < at { identical(start, latest_start(front, other)) }
    }

    upwind = front.upwind(index)
    (in_row, in_column) = (starts[index + upwind.x], starts[index + upwind.y * front.grid.columns])
    starts[index] = match (upwind.x, upwind.y) {
      (0, 0) => front.settled_time(index)
      (_, 0) => in_row
      (0, _) => in_column
      else => max(in_row, in_column)
    }
  }

  starts
}
