// Takes the kinks out of a descent, without changing its cells or its ends.

part of routing

// How a route is smoothed. The plain march's routes from centers are rounded. Near an end that's
// off center, that would put a kink in a straight line, so all other routes are pulled taut.
type Easing = rounded | taut

table Easing.max_offset(self) -> F64 {
  :rounded => max_rounded_offset
  :taut    => max_taut_offset
}

// This many rounds spread a turn over about five waypoints on each side.
const easing_rounds = 16

// Draws each point toward the middle of those beside it, as far as its cell allows. This rounds off
// the hook that a route has near a source, where the front is too curved for the grid. Where the
// speed changes sharply, the route bends instead.
fn ease(edit visits: [Visit], speeds: [F64], grid: Grid, easing: Easing) {
  require speeds.size == visits.size
  claim is_eased(visits, old visits)

  bound = easing.max_offset()
  for _ in 0..easing_rounds {
    for at in 1..visits.size - 1 {
      if refracted(visits, speeds, at, grid, bound) is some(offset) {
        visits[at].offset = offset
        continue
      }

      (before, after) = (visits[at - 1].seen_from(visits[at]), visits[at + 1].seen_from(visits[at]))
      Vector { x, y } = match easing {
        :rounded => Vector { x: (before.x + after.x) / 2.0, y: (before.y + after.y) / 2.0 }
        :taut => middle_in_cell(before, after, bound)
      }

      visits[at].offset = Offset { x: limited(x, bound), y: limited(y, bound) }
    }
  }
}

// Returns the point of a line that's nearest its middle while within `bound` of the center on both
// axes. If the line misses that square, it's a point that faces the square's corner.
fn middle_in_cell(from: Vector, to: Vector, bound: F64) -> Vector {
  (in_column, in_row) = (part_within(from.x, to.x, bound), part_within(from.y, to.y, bound))
  in_square = Span.between(max(in_column.low, in_row.low), min(in_column.high, in_row.high))
  from.toward(to, (0.5).clamp(in_square.low, in_square.high))
}

// How far a point is from a cell's center, in cells. Unlike an `Offset`, it may be outside the
// cell.
type Vector { x: F64, y: F64 }

// Returns the point that's a `part` of the way to another.
fn Vector.toward(self, to: Vector, part: F64) -> Vector {
  Vector { x: @x + part * (to.x - @x), y: @y + part * (to.y - @y) }
}

// Returns how far the point is from the center of another's cell.
fn Visit.seen_from(self, other: Visit) -> Vector {
  claim result.x.is_finite() and result.y.is_finite()

  Vector {
    x: F64(@cell.column - other.cell.column) + @offset.x,
    y: F64(@cell.row - other.cell.row) + @offset.y,
  }
}
