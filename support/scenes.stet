// Scenes for the tests, test/large.stet and the benchmarks to share.

import fronts { Arrivals, Cell, Grid, PointSource, Position, Source }
import math { tau }
import random { Rng }
import ./places { draw_in }

// `method` says which march to run. The plain one starts from the centers of the sources' cells.
pub data Scene { grid: Grid, speeds: List<F64>, sources: List<PointSource>, method: Method }

pub type Method = plain | accurate

// Round numbers make many ties. Extreme ones make steps that overflow, underflow or are lost in
// rounding.
pub type Numbers = round | smooth | extreme

const round_numbers = [0.5, 1.0, 1.0, 1.0, 2.0]
const extreme_numbers = [5e-324, 1e-300, 1e-160, 1e-17, 1.0, 1.0, 1e17, 1e160, 1e300]

fn Numbers.draw(self, edit rng: Rng) -> F64 {
  match self {
    :round => round_numbers[rng.below(round_numbers.size)]
    :smooth => (4.0 * rng.float() - 2.0).exp()
    :extreme => extreme_numbers[rng.below(extreme_numbers.size)]
  }
}

pub fn Scene.new(seed: u32, numbers: Numbers, min_side: Size = 1, max_side: Size = 14) -> Scene {
  var rng = random.new(seed)
  (columns, rows) = (rng.between(min_side, max_side), rng.between(min_side, max_side))
  grid = Grid(columns, rows, numbers.draw(edit rng), numbers.draw(edit rng))
  wall_chance = 0.15 * F64(rng.below(4))
  speeds = grid.map(_ => if rng.chance(wall_chance) { 0.0 } else { numbers.draw(edit rng) })

  var sources = List<Source>()
  for _ in 0..rng.between(1, 6) {
    index = rng.below(grid.cell_count)
    start = F64(rng.between(-1, 1)) * numbers.draw(edit rng)
    label = rng.below(4)
    if speeds[index] > 0.0 {
      sources.push(Source { cell: grid.cell(index), label, start })
    }
  }

  Scene.centered(grid, speeds, sources)
}

// No open cell is slower than 1, or wider, so a crossing takes at most 1.
pub type Ground = even | rolling | rough | walled

fn Ground.draw(self, cell: Cell, edit rng: Rng) -> F64 {
  match self {
    :even => 1.0
    :rolling => 1.5 + 0.5 * (F64(cell.column) / 40.0).sin() * (F64(cell.row) / 50.0).cos()
    :rough => 1.0 + rng.float()
    :walled => if rng.chance(0.1) { 0.0 } else { 1.0 }
  }
}

// Sources are strung along a line or an arc, so that their regions are long and narrow, and run at
// any angle. Each one's label is its index.
pub fn Scene.crowded(seed: u32, ground: Ground, side: Size) -> Scene {
  var rng = random.new(seed)
  grid = Grid(side, side, dy: if rng.chance(0.5) { 1.0 } else { 0.4 })
  var speeds = grid.map(cell => ground.draw(cell, edit rng))

  gap = F64(side) / 30.0 * rng.float()
  turn = if rng.chance(0.5) { 0.0 } else { rng.float() - 0.5 }
  delay = if rng.chance(0.5) { 0.0 } else { gap * rng.float() / 2.0 }
  var x = F64(side) / 4.0, y = F64(side) / 4.0, heading = tau * rng.float()
  var sources = List<Source>()
  for label in 0..rng.between(2, 16) {
    cell = Cell(x.to_int_clamped(), y.to_int_clamped())
    index = grid.index(cell) else break
    speeds[index] = max(speeds[index], 1.0)
    sources.push(Source { cell, label, start: delay * F64(label) })
    (x, y, heading) = (x + gap * heading.cos(), y + gap * heading.sin(), heading + turn)
  }

  Scene.centered(grid, speeds, sources)
}

// One thing in the middle of otherwise even ground, so that some fronts meet it and others don't.
pub type Landmark = fast_cell | road | hill | hollow | wall | disc

fn Landmark.speed(self, cell: Cell) -> F64 {
  radius = (F64(cell.column) - 50.0).hypot(F64(cell.row) - 50.0)
  match self {
    :fast_cell => if radius == 0.0 { 2.0 } else { 1.0 }
    :road => if cell.row == 50 { 3.0 } else { 1.0 }
    :hill => 1.0 + 0.3 * (-radius * radius / 102.0).exp()
    :hollow => 1.0 - 0.3 * (-radius * radius / 102.0).exp()
    :wall => if cell.column == 50 and cell.row <= 60 { 0.0 } else { 1.0 }
    :disc => if radius < 15.0 { 0.0 } else { 1.0 }
  }
}

// The sources are anywhere, and the first is often in the middle. Each one's label is its index.
pub fn Scene.around(seed: u32, landmark: Landmark) -> Scene {
  var rng = random.new(seed)
  grid = Grid(101, 101)
  (count, latest) = if rng.chance(0.7) { (2, 0.0) } else { (rng.between(2, 5), 20.0) }
  var sources = List<Source>()
  while sources.size < count {
    is_central = sources.is_empty() and rng.chance(0.7)
    cell = if is_central { Cell(50, 50) } else { grid.cell(rng.below(grid.cell_count)) }
    if landmark.speed(cell) > 0.0 {
      sources.push(Source { cell, label: sources.size, start: latest * rng.float() })
    }
  }

  Scene.centered(grid, grid.map(cell => landmark.speed(cell)), sources)
}

// Each source is at the center of its cell.
pub fn Scene.centered(
  grid: Grid,
  speeds: [F64],
  sources: [Source],
  method: Method = :plain,
) -> Scene {
  points = sources.map(source => {
    PointSource { position: grid.center(source.cell), label: source.label, start: source.start }
  })

  Scene { grid, speeds, sources: points, method }
}

pub fn Scene.from_center(grid: Grid, speeds: [F64], cell: Cell, method: Method) -> Scene {
  Scene.centered(grid, speeds, [Source { cell }], method)
}

// For the accurate march, moves each source to somewhere in its cell.
pub fn Scene.using(self, method: Method, seed: u32) -> Scene {
  if method == :plain { return Scene { ..self, method } }

  var rng = random.new(seed)
  sources = @sources.map(source => {
    PointSource { ..source, position: draw_in(edit rng, @grid, @cell_of(source)) }
  })

  Scene { ..self, sources, method }
}

// A source that's off the grid gets a cell that's off it too.
pub fn Scene.cell_of(self, source: PointSource) -> Cell {
  @grid.cell_at(source.position) else Cell(-1, -1)
}

// Returns when a source is due at a cell's center, or none if it's in another cell.
pub fn Scene.due(self, source: PointSource, cell: Cell) -> F64? {
  if @grid.cell_at(source.position) != cell { return none }
  source.start + source.position.distance_to(@grid.center(cell)) / @speeds[try @grid.index(cell)]
}

// The default limit takes in every time that doesn't overflow.
pub fn Scene.march(self, limit: F64 = F64.max_value()) -> Arrivals {
  match @method {
    :plain => {
      sources = @sources.map(source => {
        Source { cell: @cell_of(source), label: source.label, start: source.start }
      })

      fronts.march(@grid, @speeds, sources, limit)
    }
    :accurate => fronts.accurate_march(@grid, @speeds, @sources, limit)
  }
}

pub fn Scene.unlabeled(self) -> Scene {
  Scene { ..self, sources: @sources.map(source => PointSource { ..source, label: 0 }) }
}

// Leaves out all the sources but one.
pub fn Scene.only(self, at: Size) -> Scene { Scene { ..self, sources: [@sources[at]] } }

// Returns the most that any cell's source is behind the first, when each marches alone. Each
// source's label has to be its index.
pub fn Scene.lateness_by_lone_marches(self) -> F64 {
  alone = List.filled_by(@sources.size, at => {
    @only(at).march().times().map(time => time else F64.infinity())
  })

  var worst = 0.0
  for index, label in @march().labels() {
    claimed = alone[label else continue][index]
    for times in alone { worst = max(worst, claimed - times[index]) }
  }

  worst
}

pub fn Scene.is_open(self, cell: Cell) -> Bool {
  @grid.index(cell) is some(index) and @speeds[index] > 0.0
}

pub fn source_at(x: F64, y: F64, label: Int = 0, start: F64 = 0.0) -> PointSource {
  PointSource { position: Position(x, y), label, start }
}

pub fn shifted(cell: Cell, columns: Int, rows: Int) -> Cell {
  Cell(cell.column + columns, cell.row + rows)
}

pub fn neighbors(cell: Cell) -> [Cell; 4] {
  [shifted(cell, -1, 0), shifted(cell, 1, 0), shifted(cell, 0, -1), shifted(cell, 0, 1)]
}
