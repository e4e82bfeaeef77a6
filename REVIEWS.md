# Reviews

## 2027-01-08, at a466a91
Two bugs, both in the accurate march. Unless a case says otherwise, the march is the accurate one,
the grid is 101 by 101, spacings and speeds are 1, sources start at 0 and there's no limit.

### Bug 1: near a wall, a whole region goes to a source that arrives much later
**Input.** Column 50 has zero speed in rows 0 to 60. Label 1 is at (40, 10), and label 2 at
(55, 30). Ask for the label, time and route at (5, 55).

**Right answer.** Label 1, and a straight route to (40, 10), which is in plain sight and 57.01 away.
Label 2 has to come around the wall's end, which takes 76.67. The plain march gives label 1.

**What it did.** It gave **label 2**, with label 1's time of 57.01. The route goes around the wall
to (55, 30), and is **78.87** long. The short route goes there too. In all, 563 cells have label 2
though it's over three crossings behind. That breaks NOTES.md's rule 5, and is far past the 2.1
crossings that README.md reports for walled ground.

The label is still wrong with the sources in the other order, with a speed of 0.01 in place of the
wall, and on a grid ten times as fine. It's common, too. With a source drawn at random on each side
of this wall, 72 of 500 scenes had a cell whose source was over three crossings behind, and 21 had
one over ten. A round obstacle also shows it.

### Bug 2: a position in a slow cell is reached before the front could have got near it
**Input.** Cell (50, 50) has a speed of 0.01, and a source is at (25, 25). Ask for the times at
(49.5, 49.5) and (49.6, 49.6).

**Right answer.** At least 34.65 and 34.79, since they're that far from the source and no speed is
over 1. The plain march gives 35.74 and 49.88.

**What it did.** It gave **0** and **13.79**, while (49.49, 49.49), just outside the cell, has 34.63.
With a speed of 0.001, the time is 0 as far in as (49.7, 49.7). No bound is promised at a sharp
change of speed, but a trip of 35 cells can't take no time.

A larger patch does it too. Give the cells less than 15 from (50, 50) a speed of 0.01, with a source
at (10.4, 20.4). Position (41.5, 37.5) is 35.49 away and has the time 0.49, and 44 cells have a
position that's impossibly early by over 1. With a speed of 0.1, 19 do, by up to 3.18.

### For the owner to decide
- **A small tolerance can make a trip 50 times as slow.** This is NOTES.md's open question. Columns
  30 to 70 have a speed of 0.01 in rows 0 to 50, and a source is at (10, 50). From (90, 50), the
  time is 80.1, and walking the full route takes 80.0. Walking the short route takes 4,139 with a
  tolerance of just 0.05, since one leg runs inside the slow block's edge. It saves no waypoints:
  there are four, as there are with 0.01, which takes 80.0.
- **Narrow, slanting corridors are late in proportion to their length.** On 1001 by 1001, open just
  the cells whose column and row differ by at most 1. The straight trip from (0, 0.2) to
  (1000, 1000.2) is 1,414 long, as is its route, but its time is 1,706, or 21% late. It's 41% late
  with two open cells in a row, and 3.5% with nine. The plain march is alike. No bound is promised,
  but the worst in README.md's table is 2.5 crossings.
- **A source at the edge of a slow cell pays for a walk to the center.** That's the rule for when
  it's due. On 9 by 1, cell (0, 0) has a speed of 0.01 and a source is at (0.49, 0). Cell (1, 0) has
  the time 49, where the true one is 1.5.
- **A start that's counted from 1970 skews times without warning,** as README.md says. From 1.8e9,
  1,000 cells of 0.001 at a speed of 1,500 take 7% too long.

### What was tried and held
All of it was through callers that aren't committed.
- 241,226 short routes, in both marches, against separate geometry. They had walls, narrow cells,
  ends on borders and corners, and tolerances from zero to infinity. None strayed past its tolerance
  or entered a wall. With a tolerance above zero, the worst had 8 waypoints where 3 would do.
- The ticket's case 7 (0.08 s), and short routes through a maze of 2 million waypoints (under 2 s).
- One source on even ground, with cells up to a billion times as long as wide. Times were exact
  apart from rounding.
- Ties: 4 million sources that start together, and 20,000 along a slanting line.
- Labels against each source marching alone, on grids of 80 to 1,000 a side. The plain march's were
  within a crossing around a wall or a disc, and both marches' were on a smooth slope.
- Signed distances from a circle on a million cells, with exact, cubed and two-valued levels. They
  were within 1.4 cells.

## 2027-01-08, a second review, at c3fbc27
Two more bugs, one in each march. The code hasn't changed since the review above, and a case has
the same defaults.

### Bug 3: on open ground too, a whole region goes to a source that arrives much later
This looks like bug 1, and may have the same cause. But it needs no wall or slow obstacle, so a cure
for bug 1 has to be tried on it. README.md only warns of it near a long wall.

**Input.** Cell (50, 50) has a speed of 2. Label 1 is at (50, 50), and label 2 at (77, 82). Ask for
the label, time and route at (47, 100).

**Right answer.** Label 2, and a straight route to (77, 82), which is 34.99 away. Label 1 is 50.09
away, and its one fast cell saves it about a quarter of a crossing. The plain march gives label 2.

**What it did.** It gave **label 1**, with label 2's time of 34.99. The route goes to (50, 50) and is
**51.82** long, and the short route goes there too. In all, 242 cells have a source that's over three
crossings behind. That breaks NOTES.md's rule 5, and is far past the 2.1 crossings that README.md
reports for uneven ground. The order of the sources makes no difference.

It grows with the grid. On 501 by 501, with the fast cell and label 1 at (250, 250) and label 2 at
(107, 132), position (20, 275) goes to label 1, which is 64 crossings behind.

It's common, and smooth ground shows it too. Each scene below has one source at (50, 50) and one in
a random cell, and `r` is the distance from (50, 50). In the plain march, no cell's source was over
0.7 behind in any of them.

| Ground | Scenes of 200 with a cell's source over 3 behind | Worst |
|-|-|-|
| The one fast cell | 140 | 14.9 |
| A road along row 50, with a speed of 3 | 106 | 14.8 |
| A speed of 1 + 0.3 exp(-r² / 102) | 105 | 11.7 |
| A speed of 1 - 0.3 exp(-r² / 102) | 84 | 3.5 |

### Bug 4: times at positions can take hundreds of times as long behind a nearly straight front
**Input.** In the plain march on 2,000 by 2,000, a cell's speed is 1 + 1e-7 times its row. There's a
source in every cell of column 0, as for a shoreline. For every cell, ask `time_at` for the position
0.25 to the left of its center, as one would in resampling the times onto another grid.

**Right answer.** Those four million times in well under a second. The march takes 0.6 s, and the
positions 0.25 to the *right* of the centers take 0.13 s. After the accurate march, either side
takes 0.3 s.

**What it did.** It took **99 s**. The cost of one call grows with the grid's side, and neither
README.md nor NOTES.md says that it can.

Other nearly straight fronts do it too. On that grid, 200,000 random positions take 0.07 s if the
speed is even. They take 2.2 s if it grows by 1e-6 a row, 0.5 s by 1e-5, and 1.2 s for a plane wave
on even ground that's a tenth of a degree off the rows. With one source at (0, 0), and a speed of
10,000 in column 0, they take 8 s.

### For the owner to decide
- **A full route crosses a thin, slow strip at a slant, and can take far longer than its time
  says.** Column 50 has a speed of 0.01, and a source is at (48, 9). From (58, 79), the time is
  170.5, which is about right. Walking the route takes 292.2, since it goes 2.2 cells inside a strip
  that's one cell wide. The plain march does it too: from (51, 27) to a source in (48, 87), it's
  276.5 against 160.1. With rows 5 apart, the worst was 1,261 against 487. That may be a fair price
  for smooth routes, but README.md calls them nearly shortest, and warns only of short ones.

### What was tried and held
All of it was through a program that imports the package, and isn't committed. It makes both marches
and signed distances, and `stet release` passes on it.
- 3,600 scenes of even ground with many sources, on square and narrow cells: shorelines, clusters,
  ties, and sources that start just ahead of a front. Where the first was three crossings ahead, no
  accurate time was off by 0.01. Elsewhere they were up to 0.44 early and 1.73 late, which is a
  little past README.md's 1.5.
- Both marches against a grid seven times as fine, on roads, blocks, specks, walls and smooth ground.
  No time on the faster ground was early by more than about half a crossing.
- 5,000 slow strips right beside a source, as slow as 1e-6, with cells up to 100 times as long as
  wide. The accurate march always charged the whole crossing.
- Speeds from 1e-100 to 1e100 on one grid. No time was negative or not a number, and no route
  entered a wall.
- Changing the units, shifting the starts, reversing the sources and swapping the axes. Plain times
  changed only by rounding, and accurate ones by at most 0.62, on rough ground. With one label for
  all the sources, routes on even ground were at most 1.2 longer than their times.
- Signed distances from boxes, crosses, saddles, flat zeros and very steep levels, on square and
  narrow cells. They were within 1.2 cells. Feeding them back in 200 times kept the count of cells
  inside the same.
