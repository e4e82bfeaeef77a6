# fronts
A Stet package that computes when a spreading front reaches each cell of a grid with varying speed,
by fast marching. Unlike a path search, it measures travel in any direction. It also finds the
source that claims each cell, smooth routes back to it, and signed distances from a shape.

Add it with `stet add DIR local/fronts`, where DIR is this folder. That checks some of its proofs,
which can take a minute.

```stet
import local/fronts { Cell, Grid, Source }

fn main() {
  // There are 60 columns and 40 rows, with a wall across part of column 20.
  grid = Grid(60, 40, dx: 0.5, dy: 0.5)
  speeds = grid.map(cell => if cell.column == 20 and cell.row < 25 { 0.0 } else { 2.0 })
  sources = [
    Source { cell: Cell(5, 5), label: 1 },
    Source { cell: Cell(55, 35), label: 2, start: 4.0 },
  ]

  arrivals = fronts.march(grid, speeds, sources)
  goal = Cell(30, 20)
  if arrivals.time(goal) is some(time) and arrivals.label(goal) is some(label) {
    Console.print("source {label} arrives at {time.to_fixed(1)}")
  }

  if arrivals.route(goal) is some(route) {
    for point in route { Console.print("{point.x.to_fixed(2)} {point.y.to_fixed(2)}") }
  }

  levels = speeds.map(speed => if speed == 0.0 { -1.0 } else { 1.0 })
  Console.print("the corner is {fronts.signed_distances(grid, levels)[0]} from the wall")
}
```

demo/main.stet draws a map. Build it with `stet build demo/main.stet -o tmp/demo`.

| Call | What it gives |
|-|-|
| `Grid(columns, rows, dx, dy)` | A grid. The spacings are 1 unless you give them. |
| `grid.map(f)`, `grid.index(cell)`, `grid.cell(index)` | A list of a value for each cell, row by row, and positions in it. |
| `march(grid, speeds, sources, limit)` | The `Arrivals` at or before `limit`, which you can leave out. |
| `arrivals.time(cell)`, `arrivals.times()` | Arrival times, with `none` for an unreached cell. |
| `arrivals.label(cell)`, `arrivals.labels()` | The label of the claiming source, or `none`. Sources may share one. |
| `arrivals.order()` | The cells that were reached, as they were settled. |
| `arrivals.route(cell)` | A waypoint in each cell on the way back to the source, or `none`. A cell's center is at `(column * dx, row * dy)`. |
| `signed_distances(grid, levels, limit)` | Each cell's distance from where `levels` crosses zero, with its level's sign. It's infinite past `limit`, or if there's no outline. |

Bad input fails with a `Problem` that says where it is, and so does a time, or a single step, that's
too large for an F64.

## Accuracy and speed
The method is of the first order, so a finer grid gives a better answer. On even ground, times from
a source are exact along its row and column, and late in between: on a diagonal, by about one cell's
crossing after 50 cells and two after 800. These are the other errors that random trials found:
- Where fronts meet, a time can be half a crossing earlier than any of them would be alone.
- Where they nearly tie, a cell may go to a source that's up to 2.5 crossings behind the first. A
  route from there can be two cells too long, and turn by 45 degrees, or more if cells are narrow.
- On shapes up to 14 cells a side, a signed distance is from half a cell short to one cell long,
  measured by the larger spacing. At 80 a side, it's within a cell and a quarter.

Count start times from somewhere near zero, and not from 1970. Each step is rounded to the precision
of the time that it's added to, so a large start can swamp a short step.

A million cells take about 0.2 s, and a hundred million about 35 s and 6 GB. A front that's millions
of cells long takes up to four times as long. bench/main.stet measures this.

## What's proved
These hold for every input, with floating-point rounding taken into account. The claims are in
fronts.stet, proved.stet and src/grids.stet.

**Times**
- Cells are settled once each, in nondecreasing time.
- A cell with zero speed is never reached, and nor is one that's cut off from every source. With no
  limit, every other cell is reached.
- A source that starts within the limit is reached no later than it starts.
- An open cell is reached no later than by a straight step from a neighbor, if that's within the
  limit.
- Every reached cell has the label of a source that had started by then, and no other has a label.
- A source claims its own cell if that's reached just as it starts. Of several, the first does.

**Limits**
- A march settles just the cells that the full run, or any longer one, reaches by its limit. They
  come in the same order, with exactly the same times, labels and routes.
- A limit makes the signed distances that are over it infinite, and changes no others.

**Routes**
- Every reached cell has a route from its center. Each step is to a cell that shares a side, has the
  same label, doesn't have zero speed and was reached no later.
- Each waypoint is in the cell that it names, or on that cell's border.
- The route ends at the center of a source with that label, whose cell's time is its start.

**Signed distances**
- A distance is never positive where the level is negative, or negative where it isn't.
- Within the limit, it's zero where the level is zero, and no larger than the way to any zero
  between the cell and a neighbor with the opposite sign.
- Its size is at most a neighbor's plus the spacing between them, if that sum is within the limit.
- If the levels are all positive, or all negative, every distance is infinite.

**Every call**
- It ends, and doesn't panic. That leaves out running out of memory, the function that you pass to
  `grid.map`, and `grid.cell` of an index that's off the grid, which is checked at run time.
- `march` and `signed_distances` refuse bad input. They refuse good input only by reporting an
  overflow, and never if the limit is finite.
- A refusal of bad input names a fault that the input has, at the cell or source that has it.
- `Grid(…)` gives the size and spacings that were asked for, and refuses just those that are bad.

The proofs take the claims of Stet's own library, such as its heap, as given. The one about limits
supposes that a step of the march returns, which `stet prove` lists as assumed.

## What's only tested
- That the times are right, against a plain solver and exact geometry. The bounds above would allow
  a front that's too fast, or one that only moves along the grid.
- That a label is that of the first source to arrive, against the exact borders on open ground, and
  against each source marching alone.
- That labels have no effect on times.
- That routes are smooth and nearly shortest, and stay clear of a wall's very edge.
- The sizes of signed distances beyond the bounds above, against exact shapes and a plain search of
  the whole outline. Nothing proves that a distance isn't too small.
- That an overflow is only reported if there is one, and at the right cell.

slow/importer.sh releases the example above from a new project. Run it after changing a proof, since
an importer's build proves some of the claims again.
