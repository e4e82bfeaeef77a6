# fronts
A Stet package that computes when a spreading front reaches each cell of a grid with varying speed,
by fast marching. Unlike a path search, it measures travel in any direction. It also finds the
source that claims each cell, smooth routes back to it, and signed distances from a shape.

Add it with `stet add DIR local/fronts`, where DIR is this folder.

```stet
import local/fronts { Cell, Grid, Source }

fn main() {
  // There are 60 columns and 40 rows, with a wall across part of column 20.
  grid = Grid(60, 40, dx: 0.5, dy: 0.5)
  speeds = grid.map(cell => if cell.column == 20 and cell.row < 25 { 0.0 } else { 2.0 })
  sources = [
    Source { cell: Cell(5, 5), label: 1 },
    Source { cell: Cell(55, 35), label: 2, start: 4.0 },
  ]

  arrivals = fronts.march(grid, speeds, sources)
  goal = Cell(30, 20)
  if arrivals.time(goal) is some(time) and arrivals.label(goal) is some(label) {
    Console.print("source {label} arrives at {time.to_fixed(1)}")
  }

  if arrivals.route(goal) is some(route) {
    for point in route { Console.print("{point.x.to_fixed(2)} {point.y.to_fixed(2)}") }
  }

  levels = speeds.map(speed => if speed == 0.0 { -1.0 } else { 1.0 })
  Console.print("the corner is {fronts.signed_distances(grid, levels)[0]} from the wall")
}
```

demo/main.stet draws a map. Build it with `stet build demo/main.stet -o tmp/demo`.

| Call | What it gives |
|-|-|
| `Grid(columns, rows, dx, dy)` | A grid. The spacings are 1 unless you give them. |
| `grid.map(f)`, `grid.index(cell)`, `grid.cell(index)` | A list of a value for each cell, row by row, and positions in it. |
| `march(grid, speeds, sources, limit)` | The `Arrivals` at or before `limit`, which you can leave out. |
| `arrivals.time(cell)`, `arrivals.times()` | Arrival times, with `none` for an unreached cell. |
| `arrivals.label(cell)`, `arrivals.labels()` | The label of the claiming source, or `none`. Sources may share one. |
| `arrivals.order()` | The cells that were reached, as they were settled. |
| `arrivals.route(cell)` | A waypoint in each cell on the way back to the source, or `none`. A cell's center is at `(column * dx, row * dy)`. |
| `signed_distances(grid, levels, limit)` | Each cell's distance from where `levels` crosses zero, with its level's sign. It's infinite past `limit`, or if there's no outline. |

Bad input fails with a `Problem` that says where it is, and so does a time too large for an F64.

## Accuracy and speed
The method is of the first order, so a finer grid gives a better answer. On even ground, times from
a source are exact along its row and column, and late in between: on a diagonal, by about one cell's
crossing after 50 cells and two after 800. Where fronts nearly tie, a cell may go to a source that
isn't quite the first: in random trials, one that was up to 2.5 crossings behind.

A million cells take about 0.2 s, and a hundred million about 35 s and 6 GB. A front that's millions
of cells long takes up to four times as long. bench/main.stet measures this.

## What's proved
These hold for every call of `march`, with floating-point rounding taken into account.
- Cells are settled once each, in nondecreasing time.
- A cell with zero speed is never reached, and nor is one that's cut off from every source.
- With no limit, every other cell is reached.
- A cell that's settled under a limit is no later than the limit, and has exactly the time that the
  full run gives it.
- The march ends, and refuses good input only by reporting an overflow, when there's no limit.

## What's only tested
- That the times are right, against a plain solver and exact geometry.
- That a limit leaves out no cell within it, and changes no label, route or distance.
- Labels, against the exact borders on open ground.
- That routes go downhill, touch no cell with zero speed and end at a source with their label, and
  that they're nearly straight on open ground.
- Signed distances and their signs.
- That bad input is refused.

Indexes, integer arithmetic and that an outline's first distances are finite are checked at run
time. The proofs cover the calls that pass those checks.
