# Notes

## Rules that must always hold
These are for both marches. A source is *due* at its cell's center at its start plus the straight
walk there, at that cell's speed. In the plain march, that's just its start. A *crossing* is the
larger spacing divided by the speed.

1. Cells are settled once each, in nondecreasing time.
2. The front never enters a cell with zero speed, or reaches a position through one. With no time
   limit, a cell is unreached exactly when it's cut off from every source. A position is reached
   exactly when its cell is.
3. A limit leaves out no cell that's within it. Every cell that's settled, and every position in
   one, has exactly the same time, label, route and distance as in the full run.
4. A source's cell is reached no later than the source is due. No cell is reached before a source
   with its label is due, and no position before such a source has started.
5. Times, labels, routes and distances are those of travel in any direction, and not just along the
   grid, however many sources there are. A position's time, label and route all belong to the source
   that gets there first, or to one that's within three crossings of it when each marches alone.
   Those are crossings of the ground where the fronts met, since a lead that's lost there stays
   lost.
6. On even, open ground, an accurate time is within a fifth of a crossing of the true one, apart
   from rounding, wherever any second source is three crossings behind or more.
7. A route only goes downhill, never touches a cell with zero speed, and ends exactly at a source
   with the label that claims its first cell.
8. A short route starts and ends exactly where the full one does, and never touches a cell with zero
   speed, whatever the tolerance. Apart from rounding, each waypoint that it leaves out is within
   the tolerance of the leg that replaces it, and neither a leg nor the whole takes over 5% longer
   to walk than what it replaces. To *walk* a route is to go straight between its waypoints, at the
   speed of each cell on the way.
9. A signed distance is never on the wrong side of the outline, and its size is the distance to
   where the levels cross zero, however steep they are elsewhere.
10. Every call ends, and bad speeds, sources, levels, limits or tolerances are refused without a
    panic.

## Other rules
**Marches**
- A grid may have no cells, and a march no sources.
- The front moves between cells that share a side, so walls that meet at a corner are closed.
- The plain march times a step by the speed of the cell that it enters. The accurate march uses both
  cells.
- A source that's off the grid, not finite or in a cell with zero speed is refused. A position that
  isn't finite is reported as off the grid.
- Start times may be negative. A source claims nothing if the front gets to its cell strictly before
  it's due.
- Cells with equal times are settled in no promised order, and a cell that two fronts reach together
  may go to either. The same input always gives the same answer.
- A cell past the time limit, or off the grid, reads as unreached, just as a cut-off cell does. So
  does a position that's off the grid or not finite.

**Overflow**
- A step that overflows is an overflow, even where a start near -1e308 would bring the time back in
  range. So the cell is refused, or unreached if there's a limit. If two neighbors still get the
  front into such a cell, its time can be a little late.
- A source's walk to its center can overflow too, unless another front gets there in time.
- A position's time is infinite if it overflows.

**Positions**
- A border is at `(column + 0.5) * dx`, as an F64 rounds that.
- Deep in a slow cell, a position's time can be off by a part of that cell's own crossing.

**Routes**
- A route within one cell has two waypoints, or just one if it starts at the source.
- A route may turn sharply between cells whose speeds differ by over a tenth.
- A short route is just its two ends whenever that one leg will do. Otherwise it needn't have the
  fewest waypoints, and a larger tolerance doesn't always give fewer.
- A leg that leaves out waypoints keeps a hundred-thousandth of a cell clear of the walls in the
  columns and rows that it spans. It may start on the edge of any other wall, or run along it.
- "Downhill" is from one waypoint to the next, so a leg may cut across another label's cells, or
  ones past the limit.
- A leg along a border is walked at the speed of the cells that the border belongs to. If the time
  to walk a part of a route overflows, any leg is quick enough to replace it.
- A tolerance of -0.0 is zero. At zero, only rounding decides whether a waypoint on a slanting line
  is left out.

**Signed distances**
- Between four centers, the outline is straight from each zero of the levels to the next. It isn't
  continued past the outermost centers, and the edge of the grid is no part of it.
- A distance rounds to zero if a level is some 1e308 times smaller than the opposite one beside it.
