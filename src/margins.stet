// How near routes and their legs come to the sides of cells. These depend on each other, and are
// all in cells. An offset is from a cell's center, so the sides are at -0.5 and 0.5.

// Smoothed waypoints keep just inside their cells, so that a route along a wall doesn't touch it.
pub const max_rounded_offset = 0.49
pub const max_taut_offset = 0.4999

// A leg counts as touching any cell that it passes this close to. That's far more than rounding, so
// it can't slip between walls that meet at a corner. It's less than the gap that smoothed waypoints
// leave, so it can still follow a wall.
pub const clearance = 1e-5

expect clearance < 0.5 - max(max_rounded_offset, max_taut_offset)

// A bend is only just inside one side of its cell, since a leg along the border would pay for any
// more. That gap is less than the clearance, but the cell across it is on the route, and so is
// open. From the other sides, a bend keeps as far as a smoothed waypoint does.
pub const bend_offset = 0.5 - 1e-7
