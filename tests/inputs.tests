// Input that both marches treat alike: none at all, and several faults at once.

import fronts { Cell, Grid, Position, Source }
import ../support/scenes { Method, Scene }

test "a march with no sources has no answers, but still refuses a bad tolerance" {
  grid = each(Grid(3, 2), Grid(0, 0))
  arrivals = Scene.centered(grid, grid.map(_ => 1.0), [], each(Method.all)).march(F64.infinity())
  position = Position(1.2, 0.3)
  expect arrivals.order().is_empty()
  expect arrivals.time_at(position) is none and arrivals.label_at(position) is none
  expect arrivals.route_at(position) is none and arrivals.short_route_at(position, 0.5) is none
  expect arrivals.short_route_at(position, -1.0) fails :bad_tolerance
  expect "{fronts.Problem.bad_tolerance}" == "the tolerance is negative or isn't a number"
}

test "a refusal names the first fault, among the speeds, the limit and then each source" {
  (method, nan, no_limit) = (each(Method.all), F64.nan(), F64.infinity())
  expect refusal(method, [1.0, -1.0, 1.0], nan, nan)
    == "expected 2 values, one for each cell, not 3"
  expect refusal(method, [1.0, -1.0], nan, nan)
    == "the speed at column 1, row 0 is negative or isn't finite"
  expect refusal(method, [1.0, 0.0], nan, nan) == "the limit isn't a number"
  expect refusal(method, [1.0, 0.0], no_limit, nan) == "source 0 is on a cell with zero speed"
  expect refusal(method, [1.0, 1.0], no_limit, nan) == "the start time of source 0 isn't finite"
  expect refusal(method, [1.0, 1.0], no_limit, 0.0) == "source 1 is off the grid"
}

fn refusal(method: Method, speeds: [F64], limit: F64, first_start: F64) -> Text? {
  sources = [Source { cell: Cell(1, 0), start: first_start }, Source { cell: Cell(5, 0) }]
  _ = Scene.centered(Grid(2, 1), speeds, sources, method).march(limit) catch problem {
    return "{problem}"
  }

  none
}
