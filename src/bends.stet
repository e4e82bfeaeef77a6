// Where the speed changes sharply, a route bends on the border, by Snell's law. Smoothing that bend
// away would send it through the slower ground at a slant.

part of routing

// Smoothing over a smaller change than this costs a trip a few percent at most.
const sharp_ratio = 1.1

fn is_sharp(a: F64, b: F64) -> Bool { max(a, b) > sharp_ratio * min(a, b) }

// Returns a better place for a waypoint that's at a sharp change of speed, or none if it isn't. It
// keeps within `bound` of the middle of its side.
fn refracted(visits: [Visit], speeds: [F64], at: Size, grid: Grid, bound: F64) -> Offset? {
  require speeds.size == visits.size and 0 < at < visits.size - 1
  proved require 0.0 <= bound <= 0.5

  // A bend is on the way into a cell. But the source can't move, so the last is on the way out.
  bends_in = is_sharp(speeds[at - 1], speeds[at])
  bends_out = at == visits.size - 2 and is_sharp(speeds[at], speeds[at + 1])
  if not bends_in and not bends_out { return none }

  (previous, visit, next) = (visits[at - 1], visits[at], visits[at + 1])
  before = Anchor { point: previous.seen_from(visit), speed: speeds[at - 1] }
  after = Anchor { point: next.seen_from(visit), speed: speeds[at + 1] }
  bend = Bend { grid, visit, speed: speeds[at], before, after }
  if not bends_out { return bend.slid_along(previous.cell, bound) }

  (entry, exit) = (bend.slid_along(previous.cell, bound), bend.slid_along(next.cell, bound))
  if bends_in and bend.duration(entry) < bend.duration(exit) { entry } else { exit }
}

// A waypoint that's being moved, and those on each side of it.
type Bend { grid: Grid, visit: Visit, speed: F64, before: Anchor, after: Anchor }

// The point is measured from the center of the bend's cell.
type Anchor { point: Vector, speed: F64 }

// Puts the bend on the side that it shares with a cell, and slides it toward the quickest place.
fn Bend.slid_along(self, cell: Cell, bound: F64) -> Offset {
  proved require 0.0 <= bound <= 0.5

  (from, to) = (@before.point, @after.point)
  if cell.row == @visit.cell.row {
    x = if cell.column < @visit.cell.column { -bend_offset } else { bend_offset }
    part = @balance(Offset { x, y: @visit.offset.y }, @grid.dy)
    Offset { x, y: limited(from.toward(to, part).y, bound) }
  } else {
    y = if cell.row < @visit.cell.row { -bend_offset } else { bend_offset }
    part = @balance(Offset { x: @visit.offset.x, y }, @grid.dx)
    Offset { x: limited(from.toward(to, part).x, bound), y }
  }
}

// This much of a side is added to each arm, or a very short one would hold its bend still.
const arm_slack = 0.05

// Each arm pulls on the bend like a spring, whose stiffness is its pace over its length. Returns
// the part of the way between the anchors where they balance. Once that stays put, it's Snell's
// law.
fn Bend.balance(self, offset: Offset, side: F64) -> F64 {
  (back, on) = (@arm(offset, @before), @arm(offset, @after))
  slack = arm_slack * side
  1.0 / (1.0 + back.pace / on.pace * ((on.length + slack) / (back.length + slack)))
}

fn Bend.duration(self, offset: Offset) -> F64 {
  (back, on) = (@arm(offset, @before), @arm(offset, @after))
  back.length * back.pace + on.length * on.pace
}

// The straight line from a bend to an anchor. Its pace is the time that it takes over its length.
type Arm { length: F64, pace: F64 }

fn Bend.arm(self, offset: Offset, anchor: Anchor) -> Arm {
  Vector { x, y } = anchor.point
  inside = min(part_within(offset.x, x, 0.5).high, part_within(offset.y, y, 0.5).high)
  reach = Position((x - offset.x) * @grid.dx, (y - offset.y) * @grid.dy)
  Arm {
    length: Position(0.0, 0.0).distance_to(reach),
    pace: inside / @speed + (1.0 - inside) / anchor.speed,
  }
}
