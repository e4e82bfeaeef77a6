# fronts
This Stet package works out when a spreading front reaches each cell of a grid. The front may be a
wave, a stain or a crew of travelers. You give the speed in each cell and the places where fronts
start. The package tells you when each place is reached, which source gets there first, and the way
back to that source. It also measures signed distances from a shape.

It uses fast marching, which measures travel in any direction. A path search only moves along the
grid, and so makes slanting trips too long.

## A first example
Make a program, and add the package to it. DIR is this folder. Adding it checks some of its proofs,
which can take a minute.

```sh
stet new myapp tool empty
cd myapp
stet add DIR local/fronts
```

Put this in src/main.stet, and run it with `stet run`.

```stet
import local/fronts { Cell, Grid, Source }

fn main() {
  // There are 5 columns and 3 rows. A speed of zero is a wall.
  grid = Grid(5, 3)
  speeds = grid.map(cell => if cell.column == 2 and cell.row < 2 { 0.0 } else { 1.0 })
  arrivals = fronts.march(grid, speeds, [Source { cell: Cell(0, 0) }])

  for row in arrivals.times().chunks(grid.columns) {
    Console.print(row.map(time => time?.to_fixed(1) else " # ").join(" "))
  }
}
```

It prints when the front reaches each cell. The front starts at the top left, and goes around the
wall, whose cells have no time.

```text
0.0 1.0  #  6.5 7.1
1.0 1.7  #  5.5 6.3
2.0 2.5 3.5 4.5 5.5
```

## Other jobs
**Find who gets there first.** Give each source a label. Stations and addresses don't sit on the
centers of cells, so this example uses the *accurate march*, which starts from any positions.

```stet
import local/fronts { Grid, PointSource, Position }

fn main() {
  grid = Grid(101, 101)
  stations = [
    PointSource { position: Position(10.4, 20.4), label: 1 },
    PointSource { position: Position(20.0, 30.0), label: 2, start: 4.0 },
  ]

  arrivals = fronts.accurate_march(grid, grid.map(_ => 1.0), stations)
  address = Position(14.6, 26.0)
  if arrivals.time_at(address) is some(time) and arrivals.label_at(address) is some(label) {
    Console.print("station {label} arrives at {time.to_fixed(2)}")
  }
}
```

```text
station 1 arrives at 7.00
```

That's the true time, where the *plain march*, `march`, takes 8.46 between the nearest centers.
Choose `accurate_march` if your sources are off center, or if an error of a cell or two matters, as
it does on a short trip. `march` is faster, needs less memory, and does well on long trips. Either
one answers at any position.

**Find the way back.** A full route has a waypoint in every cell that it crosses. For a traveler or
a navigator, ask for a short one, and say how far it may stray, in the same units as the spacings.

```stet
import local/fronts { Grid, PointSource, Position }

fn main() {
  // Travel is faster in the higher rows, so the way back is a curve.
  grid = Grid(101, 101)
  speeds = grid.map(cell => 1.0 + 0.05 * F64(cell.row))
  arrivals = fronts.accurate_march(grid, speeds, [PointSource { position: Position(20.3, 10.4) }])

  start = Position(80.2, 10.3)
  if arrivals.route_at(start) is some(full) and arrivals.short_route_at(start, 0.5) is some(short) {
    Console.print("{short.size} of {full.size} waypoints will do")
    for point in short { Console.print("{point.x.to_fixed(1)} {point.y.to_fixed(1)}") }
  }
}
```

```text
6 of 85 waypoints will do
80.2 10.3
70.4 17.2
58.5 21.5
42.5 21.6
31.8 18.2
20.3 10.4
```

The traveler goes straight from each waypoint to the next. Those *legs* never cross a cell with zero
speed, even if the tolerance is infinite. Each takes at most 5% longer to *walk*, at the speed of
each cell on the way, than the part of the full route that it replaces.

**Measure the distance from a shape.** Give each cell a level that's negative inside the shape and
positive outside. The outline is where the levels cross zero.

```stet
import local/fronts { Grid }

fn main() {
  Console.print("{fronts.signed_distances(Grid(5, 1), [-1.0, -1.0, 1.0, 1.0, 1.0])}")
}
```

```text
[-1.5, -0.5, 0.5, 1.5, 2.5]
```

For a larger example that draws a map, run `stet run demo/main.stet` in this folder.

## What's proved
The proofs show that the front keeps to its rules: it goes in order, keeps out of walls and doesn't
stop short. They don't show that a time is near the true one, or that a label and its route belong
to the first source to arrive. Those are only tested.

The rules below hold for every input and both marches, with floating-point rounding taken into
account. Their claims are in fronts.stet, proved_*.stet and src/grids.stet.

A source is *due* at its start time, plus the straight walk to its cell's center in the accurate
march. The proofs go by the package's own answers for how long a walk is, and for which cell a
position or a source is in, if any. Those answers are only tested.

**Times**
- Cells are settled once each, in nondecreasing time.
- A cell with zero speed is never reached, and nor is one that's cut off from every source. With no
  limit, every other cell is reached.
- A source's cell is reached no later than the source is due, if that's within the limit.
- An open cell is reached no later than by a straight step from a neighbor, if that's within the
  limit. The step is at the entered cell's speed, or in the accurate march at the slower cell's.
- Every reached cell has the label of a source that was due by then. An unreached one has none.
- A source claims its own cell if that's reached just as it's due. In a tie, the first in the
  list does.

**Positions**
- A position has a time, a label and a route exactly when it's in a cell that was reached. It has
  that cell's label, and at the center it has that cell's time.
- No position is reached before a source with its label has started.
- In a cell that its own source claims, an accurate time is the start plus the straight walk.

**Limits**
- A march settles just the cells that the full run, or any longer one, reaches by its limit. They
  come in the same order, with exactly the same times, labels and routes, at every position.
- A limit makes the signed distances that are over it infinite, and changes no others.

**Routes**
- A route starts exactly at its position, or at its cell's center. Unless it's a line within one
  cell, each step is to a cell that shares a side, has the same label, doesn't have zero speed and
  was reached no later.
- Each waypoint between the ends is in the cell that it names, or on that cell's border.
- The route ends exactly at a source with that label, whose cell was reached just as it was due.

**Short routes**
- There's one exactly when there's a full route. It's some of that route's waypoints, unchanged and
  in order, and starts and ends exactly where that does.
- Each waypoint that's left out is within the tolerance of the leg that replaces it. That leg keeps
  off cells with zero speed, and takes at most 5% longer to walk than the part that it replaces. All
  three go by the package's own geometry, which is only tested.
- A tolerance is refused exactly if it's negative or not a number, wherever the start is.
- A limit doesn't change the short route from a position that's reached. From a cell, that's only
  tested.

**Signed distances**
- A distance is never positive where the level is negative, or negative where it isn't.
- Within the limit, it's zero where the level is zero, and no larger than the way to any zero
  between the cell and a neighbor with the opposite sign.
- Its size is at most a neighbor's plus the spacing between them, if that sum is within the limit.
- If the levels are all positive, or all negative, every distance is infinite.

**Every call**
- It ends, and doesn't panic. That leaves out running out of memory, the function that you pass to
  `grid.map`, and `grid.cell` of an index that's off the grid, which panics.
- Both marches and `signed_distances` refuse bad input. They refuse good input only by reporting an
  overflow, and never if the limit is finite.
- A refusal of bad input names a fault that the input has, at the cell or source that has it.
- `Grid(…)` gives the size and spacings that were asked for, and refuses just those that are bad.

The proofs take the claims of Stet's own library, such as its heap, as given. The one about limits
supposes that a step of the march returns, which `stet prove` lists as assumed.

## What's only tested
A *crossing* is the larger spacing divided by the speed, so it's about the time to cross one cell.

- Times agree with a plain solver and with exact geometry. The proved bounds would allow a front
  that's too fast, or one that only moves along the grid.
- On even, open ground, accurate times are within a fifth of a crossing. A slow strip costs its
  whole crossing.
- `grid.cell_at` finds the nearest center, and `distance_to` finds the straight distance.
- A position's time is within the straight walk of its center's. In a plain source's own cell, it's
  the start plus that walk.
- A position in a slow cell is at most a crossing of the faster ground earlier than the front could
  get there.
- A position's time is quick to find, wherever it is.
- A label is that of the first source to arrive, or nearly. The tests compare it with the exact
  borders on open ground, and with each source marching alone.
- Labels have no effect on times.
- Routes are smooth and nearly shortest, and stay clear of a wall's very edge.
- On sample trips from one source over a slow strip, a route takes at most a tenth longer than its
  time.
- The distance to a leg is to its nearest point. A short route's legs keep off cells with zero
  speed, and are at most 5% slower. The tests check these by separate geometry.
- On sample ground without walls, short routes have at most a quarter more waypoints in all than the
  fewest possible.
- The sizes of signed distances agree with exact shapes, and with a plain search of the whole
  outline. Nothing proves that a distance isn't too small.
- An overflow is only reported if there is one, and at the right cell.

## The calls
| Call | What it gives |
|-|-|
| `Grid(columns, rows, dx, dy)` | A grid. The spacings are 1 unless you give them. |
| `grid.map(f)`, `grid.index(cell)`, `grid.cell(index)` | A list of a value for each cell, row by row, and indexes in it. |
| `grid.center(cell)`, `grid.cell_at(position)` | A cell's center, which is at `(column * dx, row * dy)`, and the cell that a position belongs to, or `none`. |
| `march(grid, speeds, sources, limit)` | The `Arrivals` at or before `limit`, which you can leave out. |
| `accurate_march(grid, speeds, sources, limit)` | The same, from a `PointSource` each. It's due at its cell's center at its start plus the straight walk there. |
| `arrivals.time(cell)`, `arrivals.times()` | Arrival times, with `none` for an unreached cell. |
| `arrivals.label(cell)`, `arrivals.labels()` | The label of the claiming source, or `none`. Sources may share one. |
| `arrivals.order()` | The cells that were reached, as they were settled. |
| `arrivals.route(cell)` | A waypoint in each cell on the way back to the source, or `none`. Within one cell, it's a straight line. |
| `arrivals.time_at(position)`, `label_at`, `route_at` | The same for a position, or `none` if its cell is unreached. Its time can be a little past the limit. |
| `arrivals.short_route(cell, tolerance)`, `short_route_at` | Some of the route's waypoints, with both ends, or `none`. Each one that's left out is within `tolerance` of the leg that replaces it, and no leg is over 5% slower than its part of the route. A tolerance that's negative or not a number fails with `:bad_tolerance`. |
| `signed_distances(grid, levels, limit)` | Each cell's distance from where `levels` crosses zero, with its level's sign. It's infinite past `limit`, or if there's no outline. |

A position belongs to the cell with the nearest center, and on a border to the higher column or row.
So a grid reaches half a cell past its outer centers, and includes only its low edges.

Bad input fails with a `Problem` that says where it is, and so does a time, or a single step, that's
too large for an F64.

## Accuracy
The figures here are the worst that were measured, and aren't promises unless they say so. Errors
in times are in crossings, so a finer grid gives a better answer.

**The plain march** is of the first order. On even ground, times from one source are exact along its
row and column, and late in between.

| Where | Error |
|-|-|
| On a diagonal, after 50 cells | about 1 late |
| On a diagonal, after 800 cells | about 2 late |
| Where fronts meet, against the first of them alone | 0.5 early |

Where fronts nearly tie, a cell may go to a source that's 2.5 crossings behind the first. A route
from there can be two cells too long, and turn by 45 degrees, or more if cells are narrow.

**The accurate march** promises a time within a fifth of a crossing at any position on even, open
ground, wherever the second source to arrive is at least three crossings behind. bench/errors.stet
measures this table, on 10,000 scenes of each kind. They're 60 cells a side, with cells from square
to a hundred times as long as wide.

| Where | Early | Late |
|-|-|-|
| Even, open ground, with one source or one that's three crossings ahead | under 0.001 | under 0.001 |
| Even, open ground, where fronts meet | 0.68 | 1.6 |
| A speed that grows by up to 5% a cell, on square cells | 0.14 | 0.19 |
| The same, on narrow cells | 0.25 | 0.43 |
| Behind a wall, around its end | 0.49 | 2.5 |
| Past a strip that's up to 100 times slower, in crossings of the open ground | 0.33 | 0.32 |
| Into ground that's up to 10 times slower or faster, in crossings of the slower | 0.29 | 0.57 |

The error behind a wall grows slowly with distance, as the plain march's does. Just past a slow
strip that touches the source, a time can be half a crossing early.

Among some 20 sources on uneven or walled ground, 400 cells a side, a time can be from 1.2 crossings
earlier to one later than the first source's alone. A cell's source can be 2.1 behind the first
there. With two sources around walls, roads and hills, it's within 1.3, on grids of 100 to 1,500 a
side.

**Signed distances** are from half a cell short to one cell long on shapes up to 14 cells a side,
measured by the larger spacing. At 80 a side, they're within a cell and a quarter.

**Routes** are smooth, but turn sharply where the speed does. Over a slow strip along the rows or
columns, on otherwise even ground with square cells, one takes at most a tenth longer to walk than
its time, with three rare exceptions:
- Where two fronts nearly tie, a time can be early by half a crossing or so. On a trip of a few
  crossings, no route may be quick enough.
- An end that's exactly on a bank leaves no room to bend, since a cell has just one waypoint.
- Just past a strip that touches the source, an accurate time can be early too.

The table gives the longest walk as a multiple of its time. bench/strips.stet measures it on a
million trips of each kind, many of them with an end right on a bank. A short trip is under five
cells, by the larger spacing, so a small error in its time counts for a lot.

| Cells | Plain | Plain, short trip | Accurate | Accurate, short trip |
|-|-|-|-|-|
| Square | 1.01 | 1.06 | 1.13 | 1.13 |
| Square, with four sources | 1.09 | 1.18 | 1.21 | 1.40 |
| Five times as long as wide | 1.02 | 2.0 | 1.8 | 2.4 |
| A hundred times as long as wide | 1.03 | 34 | 12 | 49 |

## Known limits
- Count start times from somewhere near zero, and not from 1970. Each step is rounded to the
  precision of the time that it's added to, so a large start can swamp a short step.
- Times are late along a narrow, slanting corridor, in proportion to its length. They're 21% late
  where three cells in each row are open.
- A source at the edge of a slow cell pays for the walk to its center before its front goes on.
- A source that loses a near tie on slow ground doesn't get it back, and that lead can come to more
  crossings of faster ground.
- With a large tolerance on rough ground, a long route's short one keeps about 60% more waypoints
  than it needs, and can keep three times as many.

## Speed
| Job | Cost |
|-|-|
| A plain march of a million cells | about 0.2 s |
| A plain march of a hundred million cells | about 40 s and 6 GB |
| An accurate march | about one and a half times as long, and 100 bytes a cell |
| Four million times at positions, wherever they are | a few tenths of a second |
| A short route from 200,000 waypoints | 0.05 s |
| A short route from 25 million waypoints that wind through a maze | 13 s |

bench/main.stet times the marches. A front that's millions of cells long takes up to four times as
long, and so does tracing a route that bends in every cell. Finding a short route takes up to about
twice as long as tracing the full one.

## Changing the package
[NOTES.md](NOTES.md) has the rules that must always hold, and [AGENTS.md](AGENTS.md) says where
things are and how to check a change.
