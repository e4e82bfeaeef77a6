// Random scenes for the tests to share.

import fronts { Arrivals, Cell, Grid, Source }
import random { Rng }

pub data Scene { grid: Grid, speeds: List<F64>, sources: List<Source> }

// Round numbers make many ties. Extreme ones make steps that overflow, underflow or are lost in
// rounding.
pub type Numbers = round | smooth | extreme

const round_numbers = [0.5, 1.0, 1.0, 1.0, 2.0]
const extreme_numbers = [5e-324, 1e-300, 1e-160, 1e-17, 1.0, 1.0, 1e17, 1e160, 1e300]

fn Numbers.draw(self, edit rng: Rng) -> F64 {
  match self {
    :round => round_numbers[rng.below(round_numbers.size)]
    :smooth => (4.0 * rng.float() - 2.0).exp()
    :extreme => extreme_numbers[rng.below(extreme_numbers.size)]
  }
}

pub fn Scene.new(seed: u32, numbers: Numbers, min_side: Size = 1, max_side: Size = 14) -> Scene {
  var rng = random.new(seed)
  (columns, rows) = (rng.between(min_side, max_side), rng.between(min_side, max_side))
  grid = Grid(columns, rows, numbers.draw(edit rng), numbers.draw(edit rng))
  wall_chance = 0.15 * F64(rng.below(4))
  speeds = grid.map(_ => if rng.chance(wall_chance) { 0.0 } else { numbers.draw(edit rng) })

  var sources = List<Source>()
  for _ in 0..rng.between(1, 6) {
    index = rng.below(grid.cell_count)
    start = F64(rng.between(-1, 1)) * numbers.draw(edit rng)
    label = rng.below(4)
    if speeds[index] > 0.0 {
      sources.push(Source { cell: grid.cell(index), label, start })
    }
  }

  Scene { grid, speeds, sources }
}

// The default limit takes in every time that doesn't overflow.
pub fn Scene.march(self, limit: F64 = F64.max_value()) -> Arrivals {
  fronts.march(@grid, @speeds, @sources, limit)
}

pub fn Scene.is_open(self, cell: Cell) -> Bool {
  @grid.index(cell) is some(index) and @speeds[index] > 0.0
}

pub fn shifted(cell: Cell, columns: Int, rows: Int) -> Cell {
  Cell(cell.column + columns, cell.row + rows)
}

pub fn neighbors(cell: Cell) -> [Cell; 4] {
  [shifted(cell, -1, 0), shifted(cell, 1, 0), shifted(cell, 0, -1), shifted(cell, 0, 1)]
}
