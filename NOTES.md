# Notes

## Open questions
- May a route over a slow strip take more than a tenth longer to walk than its time in these rare
  cases? It does today, and README.md gives the worst that was measured.
  - Where two fronts nearly tie, a time can be early by half a crossing or so. On a trip of a few
    crossings, no route may be quick enough, and the plain march's times have to stay.
  - An end that's exactly on a bank leaves no room to bend, since a cell has just one waypoint.
  - Just past a strip that touches the source, an accurate time can be early too.

## Rules that must always hold
These are for both marches. A source is *due* at its cell's center at its start plus the straight
walk there, at that cell's speed. In the plain march, that's just its start.

1. Cells are settled once each, in nondecreasing time.
2. The front never enters a cell with zero speed.
3. With no time limit, a cell is unreached exactly when it's cut off from every source.
4. Stopping at a time limit gives exactly the same values as the full run for every cell settled:
   times, labels, routes and distances. It leaves out no cell that's within the limit.
5. Times, labels, routes and distances are those of travel in any direction, and not just along the
   grid, however many sources there are.
6. A route only goes downhill, never touches a cell with zero speed, and ends exactly at a source
   with the label that claims its first cell. So a short route's legs never touch such a cell
   either, whatever the tolerance.
7. A signed distance is never on the wrong side of the outline, and its size is the distance to
   where the levels cross zero, however steep they are elsewhere.
8. A source's cell is reached no later than it's due, and no cell before a source with its label is.
9. Every call ends, and bad speeds, sources, levels, limits or tolerances are refused without a
   panic.
10. On even, open ground with one source, every accurate time is within a fifth of a crossing of the
    true one. A crossing is the larger spacing divided by the speed.
11. A position is reached exactly when its cell is, and a limit never changes its time, label or
    route.
12. No position is reached through a wall, or before a source with its label has started.
13. A short route starts and ends exactly where the full one does.
14. No waypoint that a short route leaves out is farther than the tolerance from the leg that
    replaces it, apart from rounding.
15. A position's time, label and route all belong to the source that gets there first, or nearly
    ties.
16. A short route never takes over 5% longer to walk than the full one, apart from rounding. Nor
    does any leg, against the part that it replaces. To *walk* a route is to go straight between its
    waypoints, at the speed of each cell on the way.

## Other rules
- A grid has two dimensions, with one spacing for each. It may have no cells, and a march no
  sources.
- The front moves between cells that share a side, so walls that meet at a corner are closed.
- The plain march times a step by the speed of the cell that it enters. The accurate march uses both
  cells, never takes longer than at the slower one's speed, and charges a slow strip's whole
  crossing.
- With several sources, rule 10 holds wherever the second to arrive is three crossings behind or
  more.
- In rule 15, a near tie is within three crossings, going by each source marching alone. A crossing
  is at the speed of the ground where the fronts met, since a lead that's lost there stays lost.
- A source that's off the grid, not finite or in a cell with zero speed is refused. A position that
  isn't finite is reported as off the grid.
- Start times may be negative. A source claims nothing if the front gets to its cell strictly before
  it's due. Of two sources that are due in the same cell together, the first in the list wins.
- Times are plain F64 sums in both marches, so a large start can swamp a short step. Rule 10 is
  apart from that rounding.
- A step that overflows is an overflow, even where a start near -1e308 would bring the time back in
  range. So the cell is refused, or unreached if there's a limit. If two neighbors still get the
  front into such a cell, its time can be a little late.
- A source's walk to its center can overflow too, unless another front gets there in time. A
  position in a reached cell always has a time, which is infinite if it overflows.
- Cells with equal times are settled in no promised order, and a cell that two fronts reach together
  may go to either. The same input always gives the same answer.
- Labels have no effect on times.
- A cell past the time limit, or off the grid, reads as unreached, just as a cut-off cell does. So
  does a position that's off the grid or not finite.
- `grid.cell` panics on an index that's off the grid, as a list's index would.
- A position belongs to the cell with the nearest center, and on a border to the higher column or
  row. It has that cell's label. A border is at `(column + 0.5) * dx`, as an F64 rounds that.
- A position's time differs from its cell's by at most the straight walk from the center, even if
  that's past the limit. In a cell that its own source claims, it's the start plus the straight walk
  from the source.
- A position isn't reached before the front could have got into its cell, give or take one crossing
  of the faster ground that it came over. Deeper in a slow cell, it can be off by a part of that
  cell's own crossing.
- A position's route starts exactly there. Within one cell, it's a straight line between two
  waypoints, or just one if it starts at the source.
- A route is smooth, but may turn sharply between cells whose speeds differ by over a tenth.
- Over a slow strip along the rows or columns, on otherwise even ground with square cells, a route
  takes at most a tenth longer to walk than its time. The open question has the exceptions.
- A short route is just its two ends whenever that one leg will do. Otherwise it needn't have the
  fewest waypoints, and a larger tolerance doesn't always give fewer.
- A leg that leaves out waypoints keeps a hundred-thousandth of a cell clear of the walls in the
  columns and rows that it spans. It may start on the edge of any other wall, or run along it.
- "Downhill" is from one waypoint to the next, so a leg may cut across another label's cells, or
  ones past the limit.
- A leg along a border is walked at the speed of the cells that the border belongs to. If the time
  to walk a part of a route overflows, any leg is quick enough to replace it.
- A tolerance of -0.0 is zero. At zero, only rounding decides whether a waypoint on a slanting line
  is left out.
- A signed distance is measured from the outline of a shape that the user gives, negative inside,
  with no regard to speeds.
- A cell whose level is exactly zero is on the outline. The edge of the grid is no part of it.
- A distance also rounds to zero if a level is some 1e308 times smaller than the opposite one beside
  it.
- Between four centers, the outline is straight from each zero of the levels to the next. It isn't
  continued past the outermost centers.
