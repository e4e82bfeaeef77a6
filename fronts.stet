// Computes when a spreading front reaches each cell of a grid, by fast marching.

pub module

// Every index, sum and loop in the package has to be proved safe.
must not panic
must terminate

// These hold the rules that take several calls to state.
part proved_plain, proved_accurate, proved_positions, proved_short_routes, proved_distances

import ./src/grids
import ./src/inputs { AccurateStart, PlainStart, is_good_march, is_march_fault, value_at }
import ./src/labeling
import ./src/marching { Front }
import ./src/outlines
import ./src/problems
import ./src/routing
import ./src/sampling { Sampler }
import ./src/shortening { Terms }

pub type Cell = grids.Cell
pub type Grid = grids.Grid
pub type Position = grids.Position
pub type Problem = problems.Problem
pub type Waypoint = routing.Waypoint

// A front leaves the center of `cell` at the time `start`. Sources may share a label, as the cells
// of one shoreline would.
pub data Source { cell: Cell, label: Int = 0, start: F64 = 0.0 }

// A source of the accurate march, whose front leaves `position` at the time `start`.
pub data PointSource { position: Position, label: Int = 0, start: F64 = 0.0 }

// What a march found. A cell that wasn't settled is unreached: it has zero speed, is cut off from
// every source, lies past the time limit or is off the grid.
pub type Arrivals { front: Front, owners: List<Int>, speeds: List<F64>, sampler: Sampler }
  claim routing.can_trace(@front, @owners) and @front.avoids_walls(@speeds)
  claim @sampler.suits(@front)

// Spreads a front from the sources, and settles every cell that it reaches at or before `limit`.
// `speeds` has a speed for each cell, row by row, and the front never enters one where it's zero.
pub fn march(grid: Grid, speeds: [F64], sources: [Source], limit: F64 = F64.infinity()) -> Arrivals
    fails Problem {
  spec sites = inputs.sites(grid, sources)

  claim terminates

  // Bad input is refused, and good input only if a time overflows, which a finite limit rules out.
  claim if is_good_march(grid, speeds, sites) and not limit.is_nan() {
    succeeds or (limit == F64.infinity() and fails :overflow(_))
  } else {
    fails
  }

  // A refusal of the input names a fault that it really has.
  claim if fails Problem(problem) { is_march_fault(problem, grid, speeds, sites, limit) }

  // Cells are settled once each, in nondecreasing time.
  claim if succeeds {
    every at, later in result.order() {
      every earlier in result.order()[..at] {
        earlier != later
          and result.time(earlier) is some(a)
          and result.time(later) is some(b)
          and a <= b
      }
    }
  }

  // The front never enters a cell with zero speed.
  claim if succeeds {
    every index, time in result.times() {
      if speeds[index] == 0.0 { time is none }
    }
  }

  // It never jumps, so a cell that's cut off from every source is unreached.
  claim if succeeds and result.order() returns order {
    every at, cell in order {
      (any source in sources { source.cell == cell })
        or any earlier in order[..at] { earlier.is_beside(cell) }
    }
  }

  // A source that starts within the limit is reached, and no later than it starts.
  claim if succeeds {
    every source in sources {
      if source.start <= limit {
        result.time(source.cell) is some(time) and time <= source.start
      }
    }
  }

  // With no limit, it reaches every source, and every open cell beside one that it reaches.
  claim if succeeds and limit == F64.infinity() {
    every source in sources { result.time(source.cell) is not none }
  }

  claim if succeeds and limit == F64.infinity() {
    every from: Cell {
      every to: Cell {
        if from.is_beside(to) and grid.index(to) is some(index) and speeds[index] > 0.0 {
          result.time(from) is none or result.time(to) is not none
        }
      }
    }
  }

  proof grids.all_neighbors_are_beside(grid)

  inputs.check_speeds(grid, speeds)
  inputs.check_limit(limit)
  PlainStart { seeds, labels } = inputs.plain_start(grid, speeds, sources)
  front = marching.spread(grid, speeds, seeds, :plain, limit)
  owners = labeling.owners(front, seeds, labels)
  sampler = Sampler.plain(sampling.latest_starts(front))
  Arrivals { front, owners, speeds, sampler }
}

// Does what `march` does, from sources at any positions, and allows for the curve of each front. A
// source is due at its cell's center at its start plus the straight walk there.
pub fn accurate_march(
  grid: Grid,
  speeds: [F64],
  sources: [PointSource],
  limit: F64 = F64.infinity(),
) -> Arrivals fails Problem {
  spec sites = inputs.point_sites(grid, sources)

  claim terminates

  // Bad input is refused, and good input only if a time overflows, which a finite limit rules out.
  claim if is_good_march(grid, speeds, sites) and not limit.is_nan() {
    succeeds or (limit == F64.infinity() and fails :overflow(_))
  } else {
    fails
  }

  // A refusal of the input names a fault that it really has.
  claim if fails Problem(problem) { is_march_fault(problem, grid, speeds, sites, limit) }

  // Cells are settled once each, in nondecreasing time.
  claim if succeeds {
    every at, later in result.order() {
      every earlier in result.order()[..at] {
        earlier != later
          and result.time(earlier) is some(a)
          and result.time(later) is some(b)
          and a <= b
      }
    }
  }

  // The front never enters a cell with zero speed, and never jumps.
  claim if succeeds {
    every cell: Cell {
      if value_at(cell, grid, speeds) == 0.0 { result.time(cell) is none }
    }
  }

  claim if succeeds and result.order() returns order {
    every at, cell in order {
      (any source in sources { grid.cell_at(source.position) == cell })
        or any earlier in order[..at] { earlier.is_beside(cell) }
    }
  }

  // A source that's due within the limit is reached, and no later than that.
  claim if succeeds {
    every source in sources {
      if grid.cell_at(source.position) is some(cell)
          and source.due(cell, grid, speeds) is some(due)
          and (due <= limit or limit == F64.infinity()) {
        result.time(cell) is some(time) and time <= due
      }
    }
  }

  // With no limit, it reaches every open cell beside one that it reaches.
  claim if succeeds and limit == F64.infinity() {
    every from: Cell {
      every to: Cell {
        if from.is_beside(to) and grid.index(to) is some(index) and speeds[index] > 0.0 {
          result.time(from) is none or result.time(to) is not none
        }
      }
    }
  }

  proof grids.all_neighbors_are_beside(grid)

  inputs.check_speeds(grid, speeds)
  inputs.check_limit(limit)
  AccurateStart { seeds, origins, labels } = inputs.accurate_start(grid, speeds, sources)
  front = marching.spread(grid, speeds, seeds, :accurate(origins), limit)
  owners = labeling.owners_by_origin(front, labels)
  Arrivals { front, owners, speeds, sampler: :accurate }
}

// Returns when the front reached the cell's center, or none if the cell is unreached.
pub fn Arrivals.time(self, cell: Cell) -> F64? { @front.time(try @front.grid.index(cell)) }

// Returns when the front reached a position, or none if its cell is unreached. That can be a little
// past the limit.
pub fn Arrivals.time_at(self, position: Position) -> F64? {
  index = try @settled_index(try @front.grid.cell_at(position))
  @sampler.time(@front, @speeds, index, position)
}

fn Arrivals.settled_index(self, cell: Cell) -> Size? {
  index = try @front.grid.index(cell)
  if @front.is_settled(index) { index } else { none }
}

// Lists every cell's time, row by row.
pub fn Arrivals.times(self) -> List<F64?> {
  List.filled_by(@front.grid.cell_count, index => @front.time(index))
}

// Returns the label of the source that claims the cell, or none if the cell is unreached.
pub fn Arrivals.label(self, cell: Cell) -> Int? { @owner(try @front.grid.index(cell)) }

// Returns the label of the position's cell, or none if that's unreached.
pub fn Arrivals.label_at(self, position: Position) -> Int? {
  @label(try @front.grid.cell_at(position))
}

// Lists every cell's label, row by row.
pub fn Arrivals.labels(self) -> List<Int?> {
  List.filled_by(@front.grid.cell_count, index => @owner(index))
}

fn Arrivals.owner(self, index: Size) -> Int? {
  require index < @front.grid.cell_count

  if @front.is_settled(index) { @owners[index] } else { none }
}

// Lists the cells that were reached, in the order that they were settled.
pub fn Arrivals.order(self) -> List<Cell> {
  claim every cell: Cell { result.has(cell) == (@time(cell) is not none) }

  @front.order.map(index => @front.grid.cell(index))
}

// Traces a route downhill from the cell's center to a source with the cell's label, with a waypoint
// in each cell that it crosses. Returns none if the cell is unreached.
pub fn Arrivals.route(self, cell: Cell) -> List<Waypoint>? {
  claim identical(result, @route_from(cell, @front.grid.center(cell)))

  @route_from(cell, @front.grid.center(cell))
}

// Traces the route that starts at exactly this position. If the source is elsewhere in the same
// cell, that's a straight line between two waypoints.
pub fn Arrivals.route_at(self, position: Position) -> List<Waypoint>? {
  claim if @front.grid.cell_at(position) is some(cell) {
    identical(result, @route_from(cell, position))
  }

  @route_from(try @front.grid.cell_at(position), position)
}

// The claims of `route` and `route_at` tie them to these.
fn Arrivals.route_from(self, cell: Cell, position: Position) -> List<Waypoint>? {
  claim terminates

  // Every cell that was reached has a route, which starts there.
  claim (result is none) == (@time(cell) is none)
  claim if result is some(route) {
    route.size > 0 and route[0].cell == cell and identical(route[0].position(), position)
  }

  // It ends where the front began.
  claim if result is some(route) { @ends_at_origin(route) }

  // Each waypoint on the way is in the cell that it names.
  claim if result is some(route) { routing.stays_in_cells(route, @front.grid) }

  // It keeps to cells with the same label.
  claim if result is some(route) {
    every point in route { @label(point.cell) == @label(cell) }
  }

  // Each step is to a neighbor that was reached no later.
  claim if result is some(route) and not routing.is_line_in_cell(route) {
    every at in 1..route.size {
      route[at - 1].cell.is_beside(route[at].cell)
        and @time(route[at - 1].cell) is some(higher)
        and @time(route[at].cell) is some(lower)
        and lower <= higher
    }
  }

  proof grids.all_neighbors_are_beside(@front.grid)

  routing.route(@front, @owners, @speeds, try @settled_index(cell), position)
}

// Returns some of the waypoints of `route`, with the first and the last. Each one that's left out
// is within `tolerance` of the straight leg that replaces it. No leg touches a cell with zero
// speed, or takes over 5% longer to walk than the part of the route that it replaces. The tolerance
// is a distance, which may be zero or infinite. Returns none if the cell is unreached.
pub fn Arrivals.short_route(self, cell: Cell, tolerance: F64) -> List<Waypoint>? fails Problem {
  claim if tolerance < 0.0 or tolerance.is_nan() {
    fails :bad_tolerance
  } else {
    succeeds and @is_short_route(result, @route(cell), tolerance)
  }

  terms = @terms(tolerance)
  shortening.shorten(try @route(cell), terms)
}

// Does the same for the route that starts at exactly this position.
pub fn Arrivals.short_route_at(self, position: Position, tolerance: F64) -> List<Waypoint>?
    fails Problem {
  claim if tolerance < 0.0 or tolerance.is_nan() {
    fails :bad_tolerance
  } else {
    succeeds and @is_short_route(result, @route_at(position), tolerance)
  }

  terms = @terms(tolerance)
  shortening.shorten(try @route_at(position), terms)
}

fn Arrivals.terms(self, tolerance: F64) -> Terms fails Problem {
  if not (tolerance >= 0.0) { fail :bad_tolerance }
  Terms { grid: @front.grid, speeds: @speeds, tolerance }
}

// Lists the distance from each cell's center to a shape's outline, negative inside the shape.
// `levels` has a number for each cell, row by row, that's negative inside and positive outside. The
// outline is where they cross zero, so -1 and 1 put it halfway between two cells. A distance is
// infinite, with its sign, if it's over `limit` or there's no outline.
pub fn signed_distances(grid: Grid, levels: [F64], limit: F64 = F64.infinity()) -> List<F64>
    fails Problem {
  // Bad input is refused, and good input only if a distance overflows.
  claim if levels.size == grid.cell_count and outlines.are_levels(levels) and not limit.is_nan() {
    succeeds or (limit == F64.infinity() and fails :overflow(_))
  } else {
    fails
  }

  // A refusal of the input names a fault that it really has.
  claim if fails Problem(problem) { inputs.is_distances_fault(problem, grid, levels, limit) }

  // A distance is never on the wrong side of the outline, and is infinite if it's over the limit.
  claim if succeeds {
    result.size == levels.size and every index, distance in result {
      (if levels[index] < 0.0 { distance <= 0.0 } else { distance >= 0.0 })
        and (distance.abs() <= limit or distance.abs() == F64.infinity())
    }
  }

  // A cell whose level is zero is on the outline.
  claim if succeeds and limit >= 0.0 {
    every index, level in levels {
      if level == 0.0 { result[index] == 0.0 }
    }
  }

  // If the levels cross zero on the way to a neighbor, the outline is no farther than that.
  claim if succeeds { outlines.are_within_crossings(result, grid, levels, limit) }

  // A cell is at most a step farther than its neighbor, so the distances can't stop short.
  claim if succeeds { outlines.are_within_steps(result, grid, limit) }

  // If every level is on the same side of zero, no outline is made up.
  claim if succeeds and outlines.are_one_sided(levels) {
    every distance in result { distance.abs() == F64.infinity() }
  }

  inputs.check_levels(grid, levels)
  inputs.check_limit(limit)
  outlines.signed_distances(grid, levels, limit)
}
