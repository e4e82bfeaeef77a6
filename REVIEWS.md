# Reviews

## 2027-01-08, at a466a91
Two bugs, both in the accurate march. Unless a case says otherwise, the march is the accurate one,
the grid is 101 by 101, spacings and speeds are 1, sources start at 0 and there's no limit.

### Bug 1: near a wall, a whole region goes to a source that arrives much later
**Input.** Column 50 has zero speed in rows 0 to 60. Label 1 is at (40, 10), and label 2 at
(55, 30). Ask for the label, time and route at (5, 55).

**Right answer.** Label 1, and a straight route to (40, 10), which is in plain sight and 57.01 away.
Label 2 has to come around the wall's end, which takes 76.67. The plain march gives label 1.

**What it did.** It gave **label 2**, with label 1's time of 57.01. The route goes around the wall
to (55, 30), and is **78.87** long. The short route goes there too. In all, 563 cells have label 2
though it's over three crossings behind. That breaks NOTES.md's rule 5, and is far past the 2.1
crossings that README.md reports for walled ground.

The label is still wrong with the sources in the other order, with a speed of 0.01 in place of the
wall, and on a grid ten times as fine. It's common, too. With a source drawn at random on each side
of this wall, 72 of 500 scenes had a cell whose source was over three crossings behind, and 21 had
one over ten. A round obstacle also shows it.

### Bug 2: a position in a slow cell is reached before the front could have got near it
**Input.** Cell (50, 50) has a speed of 0.01, and a source is at (25, 25). Ask for the times at
(49.5, 49.5) and (49.6, 49.6).

**Right answer.** At least 34.65 and 34.79, since they're that far from the source and no speed is
over 1. The plain march gives 35.74 and 49.88.

**What it did.** It gave **0** and **13.79**, while (49.49, 49.49), just outside the cell, has 34.63.
With a speed of 0.001, the time is 0 as far in as (49.7, 49.7). No bound is promised at a sharp
change of speed, but a trip of 35 cells can't take no time.

A larger patch does it too. Give the cells less than 15 from (50, 50) a speed of 0.01, with a source
at (10.4, 20.4). Position (41.5, 37.5) is 35.49 away and has the time 0.49, and 44 cells have a
position that's impossibly early by over 1. With a speed of 0.1, 19 do, by up to 3.18.

### For the owner to decide
- **A small tolerance can make a trip 50 times as slow.** This is NOTES.md's open question. Columns
  30 to 70 have a speed of 0.01 in rows 0 to 50, and a source is at (10, 50). From (90, 50), the
  time is 80.1, and walking the full route takes 80.0. Walking the short route takes 4,139 with a
  tolerance of just 0.05, since one leg runs inside the slow block's edge. It saves no waypoints:
  there are four, as there are with 0.01, which takes 80.0.
- **Narrow, slanting corridors are late in proportion to their length.** On 1001 by 1001, open just
  the cells whose column and row differ by at most 1. The straight trip from (0, 0.2) to
  (1000, 1000.2) is 1,414 long, as is its route, but its time is 1,706, or 21% late. It's 41% late
  with two open cells in a row, and 3.5% with nine. The plain march is alike. No bound is promised,
  but the worst in README.md's table is 2.5 crossings.
- **A source at the edge of a slow cell pays for a walk to the center.** That's the rule for when
  it's due. On 9 by 1, cell (0, 0) has a speed of 0.01 and a source is at (0.49, 0). Cell (1, 0) has
  the time 49, where the true one is 1.5.
- **A start that's counted from 1970 skews times without warning,** as README.md says. From 1.8e9,
  1,000 cells of 0.001 at a speed of 1,500 take 7% too long.

### What was tried and held
All of it was through callers that aren't committed.
- 241,226 short routes, in both marches, against separate geometry. They had walls, narrow cells,
  ends on borders and corners, and tolerances from zero to infinity. None strayed past its tolerance
  or entered a wall. With a tolerance above zero, the worst had 8 waypoints where 3 would do.
- The ticket's case 7 (0.08 s), and short routes through a maze of 2 million waypoints (under 2 s).
- One source on even ground, with cells up to a billion times as long as wide. Times were exact
  apart from rounding.
- Ties: 4 million sources that start together, and 20,000 along a slanting line.
- Labels against each source marching alone, on grids of 80 to 1,000 a side. The plain march's were
  within a crossing around a wall or a disc, and both marches' were on a smooth slope.
- Signed distances from a circle on a million cells, with exact, cubed and two-valued levels. They
  were within 1.4 cells.
