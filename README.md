# fronts
A Stet package that computes when a spreading front reaches each cell of a grid with varying speed,
by fast marching. Unlike a path search, it measures travel in any direction. It also finds the
source that claims each cell, smooth routes back to it, and signed distances from a shape.

Add it with `stet add DIR local/fronts`, where DIR is this folder. That checks some of its proofs,
which can take a minute.

```stet
import local/fronts { Cell, Grid, Source }

fn main() {
  // There are 60 columns and 40 rows, with a wall across part of column 20.
  grid = Grid(60, 40, dx: 0.5, dy: 0.5)
  speeds = grid.map(cell => if cell.column == 20 and cell.row < 25 { 0.0 } else { 2.0 })
  sources = [
    Source { cell: Cell(5, 5), label: 1 },
    Source { cell: Cell(55, 35), label: 2, start: 4.0 },
  ]

  arrivals = fronts.march(grid, speeds, sources)
  goal = Cell(30, 20)
  if arrivals.time(goal) is some(time) and arrivals.label(goal) is some(label) {
    Console.print("source {label} arrives at {time.to_fixed(1)}")
  }

  if arrivals.route(goal) is some(route) {
    for point in route { Console.print("{point.x.to_fixed(2)} {point.y.to_fixed(2)}") }
  }

  levels = speeds.map(speed => if speed == 0.0 { -1.0 } else { 1.0 })
  Console.print("the corner is {fronts.signed_distances(grid, levels)[0]} from the wall")
}
```

Stations and addresses don't sit on the centers of cells. The accurate march starts from real
positions, and either march answers at any position.

```stet
import local/fronts { Grid, PointSource, Position }

fn main() {
  grid = Grid(101, 101)
  station = PointSource { position: Position(10.4, 20.4), label: 1 }
  arrivals = fronts.accurate_march(grid, grid.map(_ => 1.0), [station])

  // This is 7 away. The plain march between the nearest centers takes 8.46.
  address = Position(14.6, 26.0)
  if arrivals.time_at(address) is some(time) and arrivals.label_at(address) is some(label) {
    Console.print("station {label} arrives at {time.to_fixed(2)}")
  }

  if arrivals.route_at(address) is some(route) {
    for point in route { Console.print("{point.x.to_fixed(2)} {point.y.to_fixed(2)}") }
  }
}
```

Choose `accurate_march` if your sources are off center, or if an error of a cell or two matters, as
it does on a short trip. `march` is faster and needs less memory, and does well on long trips.

A route has a waypoint in every cell that it crosses. For a traveler or a navigator, ask for a short
one, and say how far it may stray, in the same units as the spacings.

```stet
import local/fronts { Grid, PointSource, Position }

fn main() {
  // Travel is faster in the higher rows, so the way back is a curve of 85 waypoints.
  grid = Grid(101, 101)
  speeds = grid.map(cell => 1.0 + 0.05 * F64(cell.row))
  arrivals = fronts.accurate_march(grid, speeds, [PointSource { position: Position(20.3, 10.4) }])

  if arrivals.short_route_at(Position(80.2, 10.3), tolerance: 0.5) is some(route) {
    Console.print("{route.size} waypoints will do")
    for point in route { Console.print("{point.x.to_fixed(2)} {point.y.to_fixed(2)}") }
  }
}
```

The traveler goes straight from each waypoint to the next. Those legs never cross a cell with zero
speed, even if the tolerance is infinite. And each takes at most 5% longer to *walk*, at the speed
of each cell on the way, than the part of the full route that it replaces.

demo/main.stet draws a map. Build it with `stet build demo/main.stet -o tmp/demo`.

| Call | What it gives |
|-|-|
| `Grid(columns, rows, dx, dy)` | A grid. The spacings are 1 unless you give them. |
| `grid.map(f)`, `grid.index(cell)`, `grid.cell(index)` | A list of a value for each cell, row by row, and indexes in it. |
| `grid.center(cell)`, `grid.cell_at(position)` | A cell's center, which is at `(column * dx, row * dy)`, and the cell that a position belongs to, or `none`. |
| `march(grid, speeds, sources, limit)` | The `Arrivals` at or before `limit`, which you can leave out. |
| `accurate_march(grid, speeds, sources, limit)` | The same, from a `PointSource` each. It's due at its cell's center at its start plus the straight walk there. |
| `arrivals.time(cell)`, `arrivals.times()` | Arrival times, with `none` for an unreached cell. |
| `arrivals.label(cell)`, `arrivals.labels()` | The label of the claiming source, or `none`. Sources may share one. |
| `arrivals.order()` | The cells that were reached, as they were settled. |
| `arrivals.route(cell)` | A waypoint in each cell on the way back to the source, or `none`. Within one cell, it's a straight line. |
| `arrivals.time_at(position)`, `label_at`, `route_at` | The same for a position, or `none` if its cell is unreached. Its time can be a little past the limit. |
| `arrivals.short_route(cell, tolerance)`, `short_route_at` | Some of the route's waypoints, with both ends, or `none`. Each one that's left out is within `tolerance` of the leg that replaces it, and no leg is over 5% slower than its part of the route. A tolerance that's negative or not a number fails with `:bad_tolerance`. |
| `signed_distances(grid, levels, limit)` | Each cell's distance from where `levels` crosses zero, with its level's sign. It's infinite past `limit`, or if there's no outline. |

A position belongs to the cell with the nearest center, and on a border to the higher column or row.
So a grid reaches half a cell past its outer centers, and includes only its low edges.

Bad input fails with a `Problem` that says where it is, and so does a time, or a single step, that's
too large for an F64.

## Accuracy and speed
Errors are in *crossings*, each of which is the larger spacing divided by the speed. So a finer grid
gives a better answer.

**The plain march** is of the first order. On even ground, times from a source are exact along its
row and column, and late in between: on a diagonal, by about one crossing after 50 cells and two
after 800. These are the other errors that random trials found:
- Where fronts meet, a time can be half a crossing earlier than any of them would be alone.
- Where they nearly tie, a cell may go to a source that's up to 2.5 crossings behind the first. A
  route from there can be two cells too long, and turn by 45 degrees, or more if cells are narrow.
- On shapes up to 14 cells a side, a signed distance is from half a cell short to one cell long,
  measured by the larger spacing. At 80 a side, it's within a cell and a quarter.

**The accurate march** is within a fifth of a crossing at any position on even, open ground,
wherever the second source to arrive is at least three crossings behind. It promises no bound
elsewhere. These are the worst errors that bench/errors.stet found in 10,000 scenes of each kind, 60
cells a side, with cells from square to a hundred times as long as wide:

| Where | Early | Late |
|-|-|-|
| Even, open ground, with one source or one that's three crossings ahead | under 0.001 | under 0.001 |
| Even, open ground, where fronts meet | 0.68 | 1.6 |
| A speed that grows by up to 5% a cell, on square cells | 0.14 | 0.19 |
| The same, on narrow cells | 0.25 | 0.43 |
| Behind a wall, around its end | 0.49 | 2.5 |
| Past a strip that's up to 100 times slower, in crossings of the open ground | 0.33 | 0.32 |
| Into ground that's up to 10 times slower or faster, in crossings of the slower | 0.29 | 0.57 |

The error behind a wall grows slowly with distance, as the plain march's does. Just past a slow
strip that touches the source, a time can be half a crossing early. Among some 20 sources on uneven
or walled ground, 400 cells a side, a time was from 1.2 crossings earlier to one later than the
first source's alone, and a cell's source was up to 2.1 behind the first. With two sources around
walls, roads and hills, it was within 1.3, on grids of 100 to 1,500 a side. A source that loses a
near tie on slow ground doesn't get it back, so that can come to more crossings of faster ground.

**Routes** are smooth, but turn sharply where the speed does. Over a slow strip along the rows or
columns, on otherwise even ground with square cells, one takes at most a tenth longer to walk than
its time, with three rare exceptions:
- Where two fronts nearly tie, a time can be early by half a crossing or so. On a trip of a few
  crossings, no route may be quick enough.
- An end that's exactly on a bank leaves no room to bend, since a cell has just one waypoint.
- Just past a strip that touches the source, an accurate time can be early too.

These are the worst multiples of its time that bench/strips.stet found in a million trips of each
kind, many of them with an end right on a bank. A short trip is under five cells, by the larger
spacing, so a small error in its time counts for a lot.

| Cells | Plain | Plain, short | Accurate | Accurate, short |
|-|-|-|-|-|
| Square | 1.01 | 1.06 | 1.13 | 1.13 |
| Square, with four sources | 1.09 | 1.18 | 1.21 | 1.40 |
| Five times as long as wide | 1.02 | 2.0 | 1.8 | 2.4 |
| A hundred times as long as wide | 1.03 | 34 | 12 | 49 |

**Three limits** to know of:
- Count start times from somewhere near zero, and not from 1970. Each step is rounded to the
  precision of the time that it's added to, so a large start can swamp a short step.
- Times are late along a narrow, slanting corridor, in proportion to its length: by 21% where three
  cells in each row are open.
- A source at the edge of a slow cell pays for the walk to its center before its front goes on.

A plain march of a million cells takes about 0.2 s, and of a hundred million about 40 s and 6 GB. An
accurate one takes about one and a half times as long, and 100 bytes a cell. A front that's millions
of cells long takes up to four times as long. bench/main.stet measures this.

Four million times at positions take a few tenths of a second, wherever they are.

Finding a short route takes up to about twice as long as tracing the full one: 0.05 s for 200,000
waypoints, and 13 s for 25 million that wind through a maze. A route that bends in every cell takes
up to four times as long to trace.

## What's proved
These hold for every input and both marches, with floating-point rounding taken into account. The
claims are in fronts.stet, proved_*.stet and src/grids.stet.

They don't say that a time is near the true one, or that a label and its route belong to the first
source to arrive. Those are only tested.

A source is *due* at its start time, plus the straight walk to its cell's center in the accurate
march. The proofs go by the package's own answers for how long a walk is, and for which cell a
position or a source is in, if any. Those answers are only tested.

**Times**
- Cells are settled once each, in nondecreasing time.
- A cell with zero speed is never reached, and nor is one that's cut off from every source. With no
  limit, every other cell is reached.
- A source's cell is reached no later than the source is due, if that's within the limit.
- An open cell is reached no later than by a straight step from a neighbor, if that's within the
  limit. The step is at the entered cell's speed, or in the accurate march at the slower cell's.
- Every reached cell has the label of a source that was due by then. An unreached one has none.
- A source claims its own cell if that's reached just as it's due. In a tie, the first in the
  list does.

**Positions**
- A position has a time, a label and a route exactly when it's in a cell that was reached. It has
  that cell's label, and at the center it has that cell's time.
- No position is reached before a source with its label has started.
- In a cell that its own source claims, an accurate time is the start plus the straight walk.

**Limits**
- A march settles just the cells that the full run, or any longer one, reaches by its limit. They
  come in the same order, with exactly the same times, labels and routes, at every position.
- A limit makes the signed distances that are over it infinite, and changes no others.

**Routes**
- A route starts exactly at its position, or at its cell's center. Unless it's a line within one
  cell, each step is to a cell that shares a side, has the same label, doesn't have zero speed and
  was reached no later.
- Each waypoint between the ends is in the cell that it names, or on that cell's border.
- The route ends exactly at a source with that label, whose cell was reached just as it was due.

**Short routes**
- There's one exactly when there's a full route. It's some of that route's waypoints, unchanged and
  in order, and starts and ends exactly where that does.
- Each waypoint that's left out is within the tolerance of the leg that replaces it. That leg keeps
  off cells with zero speed, and takes at most 5% longer to walk than the part that it replaces. All
  three go by the package's own geometry, which is only tested.
- A tolerance is refused exactly if it's negative or not a number, wherever the start is.
- A limit doesn't change the short route from a position that's reached. From a cell, that's only
  tested.

**Signed distances**
- A distance is never positive where the level is negative, or negative where it isn't.
- Within the limit, it's zero where the level is zero, and no larger than the way to any zero
  between the cell and a neighbor with the opposite sign.
- Its size is at most a neighbor's plus the spacing between them, if that sum is within the limit.
- If the levels are all positive, or all negative, every distance is infinite.

**Every call**
- It ends, and doesn't panic. That leaves out running out of memory, the function that you pass to
  `grid.map`, and `grid.cell` of an index that's off the grid, which is checked at run time.
- Both marches and `signed_distances` refuse bad input. They refuse good input only by reporting an
  overflow, and never if the limit is finite.
- A refusal of bad input names a fault that the input has, at the cell or source that has it.
- `Grid(…)` gives the size and spacings that were asked for, and refuses just those that are bad.

The proofs take the claims of Stet's own library, such as its heap, as given. The one about limits
supposes that a step of the march returns, which `stet prove` lists as assumed.

## What's only tested
- That the times are right, against a plain solver and exact geometry. The bounds above would allow
  a front that's too fast, or one that only moves along the grid.
- That accurate times are within a fifth of a crossing, and that a slow strip costs its whole
  crossing.
- That `grid.cell_at` finds the nearest center, and `distance_to` the straight distance.
- That a position's time is within the straight walk of its center's, and that in a plain source's
  own cell it's the start plus that walk.
- That a position in a slow cell is at most a crossing of the faster ground earlier than the front
  could get there.
- That a position's time is quick to find, wherever it is.
- That a label is that of the first source to arrive, against the exact borders on open ground, and
  against each source marching alone.
- That labels have no effect on times.
- That routes are smooth and nearly shortest, and stay clear of a wall's very edge.
- That a route from one source over a slow strip takes at most a tenth longer than its time, on
  sample trips.
- That the distance to a leg is to its nearest point, and that a short route's legs keep off cells
  with zero speed and are at most 5% slower, all against separate geometry.
- That short routes are short. On sample ground without walls, they have at most a quarter more
  waypoints in all than the fewest possible. With a large tolerance on rough ground, longer routes
  had about 60% more, and one had 9 where 3 would do.
- The sizes of signed distances beyond the bounds above, against exact shapes and a plain search of
  the whole outline. Nothing proves that a distance isn't too small.
- That an overflow is only reported if there is one, and at the right cell.

slow/importer.sh releases the examples above from a new project. Run it after changing a proof, since
an importer's build proves some of the claims again.
