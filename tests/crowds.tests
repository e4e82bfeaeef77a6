// Labels and routes among many sources. The grids are large enough for a drift to show.

import fronts { Arrivals, Cell }
import ../support/measures { length }
import ../support/scenes { Ground, Landmark, Method, Scene }

test "a cell's source, marching alone, is nearly the first there" (seed: u32, ground: Ground) {
  scene = Scene.crowded(seed, ground, side: 200).using(each(Method.all), seed)

  // A gap between walls goes wholly to one label, so near ties at several gaps can add up.
  expect scene.lateness_by_lone_marches() <= if ground == :walled { 3.0 } else { 2.0 }
}

test "a cell's source is nearly first when only some fronts meet a wall or a change of speed" (
  seed: u32,
  landmark: Landmark,
) {
  scene = Scene.around(seed, landmark).using(each(Method.all), seed)
  expect scene.lateness_by_lone_marches() <= 3.0
}

test "labels hardly lengthen a route" (seed: u32) {
  scene = Scene.crowded(seed, :even, side: 300).using(each(Method.all), seed)
  (labeled, unlabeled) = (scene.march(), scene.unlabeled().march())
  for index in 0..scene.grid.cell_count by 1009 {
    cell = scene.grid.cell(index)
    expect time_by_route(labeled, cell) - time_by_route(unlabeled, cell) <= 2.0
  }
}

// Returns when someone who left with the route's source, at a speed of 1, would get to the cell.
fn time_by_route(arrivals: Arrivals, cell: Cell) -> F64 {
  route = arrivals.route(cell) else panic("open ground is all reached")
  start = arrivals.time_at(route[route.size - 1].position()) else panic("a source is reached")
  start + length(route)
}
