# Notes

## Open questions
- **Are grids flat?** SPEC.md speaks of open ground and gives no number of dimensions. A grid has
  two, with one spacing for each. A single row serves as a line, and there are no volumes.
- **What is a signed distance measured from?** SPEC.md doesn't say. It's taken to be the outline of
  a shape that the user gives, negative inside, with no regard to speeds.
- **What if a source is on a cell with zero speed?** It's refused, since the front may not be there,
  and dropping it silently would hide a mistake.
- **Should large start times keep their precision?** Times are plain F64 sums. From a start of 1.8e9
  (seconds since 1970), 1,000 cells of 1 mm at 1,500 m/s take 7% too long, and README.md warns of it.
  Marching from the earliest start would mend that, but a source's cell might then not have exactly
  its start time.
- **Is a step that overflows an overflow?** It's taken to be one, even where a start near -1e308
  would bring the time back in range. So the cell is refused, or unreached if there's a limit. If
  two neighbors still get the front into such a cell, its time can be a little late. The alternative
  is to refuse any speed so low that crossing a cell overflows.
- **Should `grid.cell` accept an index that's off the grid?** It panics, as a list's index would.
  The alternative is to return `none`, as `grid.index` does.

## Rules that must always hold
1. Cells are settled once each, in nondecreasing time.
2. The front never enters a cell with zero speed.
3. With no time limit, a cell is unreached exactly when it's cut off from every source.
4. Stopping at a time limit gives exactly the same values as the full run for every cell settled:
   times, labels, routes and distances. It leaves out no cell that's within the limit.
5. Times, labels, routes and distances are those of travel in any direction, and not just along the
   grid, however many sources there are.
6. A route only goes downhill, never touches a cell with zero speed, and ends at a source with the
   label that claims its first cell.
7. A signed distance is never on the wrong side of the outline, and its size is the distance to
   where the levels cross zero, however steep they are elsewhere.
8. A source's cell is reached no later than its start, and no cell before a source with its label
   has started.
9. Every call ends, and bad speeds, sources, levels or limits are refused without a panic.

## Other rules
- The front moves between cells that share a side, so walls that meet at a corner are closed.
- A step is timed by the speed of the cell that it enters.
- Start times may be negative. A source claims nothing if the front gets to its cell strictly before
  it starts. Of two sources with the same cell and start, the first in the list wins.
- Cells with equal times are settled in no promised order, and a cell that two fronts reach together
  may go to either. The same input always gives the same answer.
- Labels have no effect on times.
- A cell past the time limit, or off the grid, reads as unreached, just as a cut-off cell does.
- A cell whose level is exactly zero is on the outline. The edge of the grid is no part of it.
- A distance also rounds to zero if a level is some 1e308 times smaller than the opposite one beside
  it.
- Between four centers, the outline is straight from each zero of the levels to the next. It isn't
  continued past the outermost centers.
- A grid may have no cells, and a march no sources.
