# Reviews
The five bugs below have been fixed, and the owner has settled the questions. README.md and NOTES.md say what holds today.

## 2027-01-09, after sharp corners (d35ed58)
Three bugs, all seen through a caller that was built against the package. Sides that aren't given are straight, and other arguments have their defaults.

### Bugs
**1. A closed side around a sharp-nosed body is run the wrong way, so the grid goes through the body.** This is a C-grid around a diamond airfoil, with 60 columns, 20 rows and a corner angle of 10:

| Side | Points |
|-|-|
| bottom | (3, 0), (1, 0), (0.5, 0.1), (0, 0), (0.5, -0.1), (1, 0), (3, 0) |
| top | (3, -2), (-2, -2), (-2, 2), (3, 2) |
| left | (3, 0), (3, -2) |
| right | (3, 0), (3, 2) |

- **Right answer:** the grid that the same bottom gives when it's listed backward, which has no folds and whose cells' areas add up to 19.9. README.md says that sides may run either way, and NOTES.md that such a side is "turned so that the region covers no ground twice".
- **What it did:** the cells cover the airfoil twice, and their areas add up to 20.1. The only warning is one folded cell, which is still there after 1,000 passes.
- It's the same with no angle, with a bottom wall, and at every count of columns from 10 to 129. A biconvex airfoil fails too. So does a ring around the star (1, 0), (0.3, 0.3), (0, 1), (-0.3, 0.3) and so on, if it runs against the outer side. A NACA 0012 is turned rightly, and so is the diamond if its wake ends at x = 1.5.

**2. Two blocks that give a shared side the very same points, count and angle can't be joined.** The side is (0, 0), (1, 2), (0, 3.9999999). Each block has 4 columns, 5 rows, bottom and top walls of 0.01 and a corner angle of 30.

| Block | Bottom | Top | Shared side |
|-|-|-|-|
| west | (-1, 0), (0, 0) | (-1, 4), (0, 4) | right |
| east | (0, 0), (6, 0) | (0, 4), (6, 4) | left |

- **Right answer:** they join, by rule 11 in NOTES.md. README.md only warns of copies of the side that differ. The gap of 1e-7 at the top is well within the tolerance, and with no angle they do join.
- **What it did:** (1, 2) is node 2 of west's side and node 3 of east's, and the join is refused as `apart`, by 2.12. Without the walls it's refused too, by 0.745.
- It isn't rare for a symmetric side with an odd count. With the shared side rounded to F32 and the others not, 41 of 300 such pairs were refused, and none with no angle.

**3. After a join, further smoothing can add a miss to a grid that has had its 50 passes.** This is minor, and came up once in 1,500 tries. The first block has the bottom (1, -1), (20, -1), the top (1, 0.002), (20, 0.002), 11 columns, 3 rows, and left and right walls of 1.5. The second has as its bottom and top the arcs of radius 1 and 20 about (0, 0), from 0 to 270 degrees in steps of 1. It has 5 columns, 11 rows, a crowding of 50 toward the right, and bottom and top walls of 1.5. Join the first's top to the second's left with a tolerance of 0.001, and call `smooth(50)` on a copy of the second's joined grid.
- **Right answer:** at most the 4 misses that it had, since it has no folds to lose. NOTES.md says that after 50 passes "a result with more misses isn't kept unless it has fewer folds", and README.md called that proved.
- **What it did:** 5 misses, and the worst skew rose from 0.944 to 0.990.

### For the owner to decide
README.md or NOTES.md allows each of these, but they could hurt a user.
- **Should a narrow gap that's slightly off center have its walls met?** Take a journal bearing: circles of radius 50 and 50.05 in steps of half a degree, the inner one 0.01 off center, 180 by 20 cells, and both walls 0.0002. It counts as concentric, so no number of passes moves it. 318 of its 362 wall nodes are misses, with first cells of up to 1.5 times the height. At 0.018 off center they're up to 2.1 times, and at 0.02 there are no misses. README.md's table of misses has no row for this.
- **Should a point that's nearly repeated count once?** The straight bottom (0, 0), (0.1 + 0.2, 0), (0.3, 0), (2, 0) is refused for a "sharp corner at (0.3, 0)", and the message suggests too few nodes. This is NOTES.md's first open question.
- **Should a corner that's exactly at the end of a wall's first cell be refused?** It is, though the node is already there. This is NOTES.md's second.
- **Are 50 passes enough with a corner angle?** On fine grids, the angle can leave folds where there are none without it. The README's remedy of more passes worked where it was tried. The ticket's step at 1000 by 1000 has 5 folds. At 600 by 200 with a bottom wall of 1e-5 it has 26, and needs more than 100 passes. A square cavity at 200 by 80 with a wall of 0.001 has 28, and none at 100 passes.
- **Should a whole wall be missed for its valleys?** A floor of 30 teeth, each 0.1 wide and 0.1 high, under a roof at 1, with 600 by 100 cells, a wall of 0.001 and an angle of 5, misses 597 of its 601 nodes. At 240 by 60 it misses 48.
- **Should a join notice blocks that lie over each other away from a seam?** A third square that lies across two joined ones is accepted without a word.

### Tried, with nothing found
- 4,000 random regions with corners, walls, crowding, repeated points and reversed sides, against a separate model of the ticket's spacing and refusals. On 319 of them, the folds were checked in exact fractions.
- 3,000 pairs of blocks that share a staircase with many ties, running opposite ways, turned, scaled and moved. Each pair joined, or both were refused.
- 1,500 regions between concentric arcs, with uneven steps, rounded points, slanted ends and walls. Smoothing left every unfolded one as it was.
- 20,000 regions with coordinates from 5e-324 to 1e60, and extreme crowding, walls, angles and tolerances. None panicked.
- Steps, cavities, fins, ribs, an L, triangles, discs and round-nosed airfoils. The step at scales from 1e-60 to 1e55, 5e6 from the origin, and smoothed again and again.
- A million cells fill in 9 to 13 seconds, with corners and walls or without, and in 39 if the region has no area. 10,000 blocks join in 26 ms.

## 2027-01-09, a second look (8aba6b3)
Two new bugs, and two more ways into bug 1 above. The code hasn't changed since that review, and the bugs are numbered on from it. As there, sides that aren't given are straight, and other arguments have their defaults.

### Bugs
**4. A long, gently narrowing channel doesn't get its walls met, at any number of passes.** This venturi has the bottom (0, 0), (100, 0.4), (200, 0), the top (0, 1), (100, 0.6), (200, 1), 100 columns, 32 rows, and bottom and top walls of 0.001.
- **Right answer:** no misses, as when it's 100 long in place of 200. README.md says that smoothing gives each line a first edge of the wall's height, and nothing here is near a fold. Rule 8's allowances in NOTES.md can be read to cover it, but these walls bend opposite ways and the gap shrinks to a fifth, so no owner would call them concentric arcs.
- **What it did:** it returned the plain blend, and `smooth(1000)` moved no node. 194 of the 202 wall nodes are misses, and the first cells at the throat are 0.0002 high.
- It's the same for a smooth venturi, and for a flat wall from (0, 0) to (100, 0) under the roof (0, 1), (50, 0.5), (100, 1), which misses 95 of 101. With that roof dipping further, to 0.4, there are none. So the journal bearing above isn't the only shape that's hurt.

**5. Further smoothing can't clear folds that a longer fill does.** This cavity has the bottom (0, 0), (1, 0), (1, -1.7), (1.5, -1.7), (1.5, 0), (3, 0), the top (0, 1), (3, 1), 40 columns, 20 rows and a crowding of 100 toward the bottom. Fill it, which leaves 6 folds, and then call `smooth(20000)`.
- **Right answer:** no folds, by rule 9 and README.md's "If folds remain, try more passes". Filling it with `passes: 100` leaves none.
- **What it did:** it still has 6 folds. So it has after 100 calls of `smooth(50)`, and a caller who smooths until the folds are gone would wait in vain.
- A longer fill doesn't always help either. The step (0, 0), (0.7, 0), (0.7, 0.7), (3, 0.7) under the same top, with 40 by 10 cells and bottom and top walls of 1e-5, has 2 folds at `passes: 20000`. With its left and right sides swapped, it has none at 50.
- More passes can also leave folds where the default has none. A cavity like the first, but 1.4 deep and from x = 1 to 2.2, with 80 by 30 cells, no crowding and the step's walls, has none at 50 passes and 4 at 100.
- Of 500 steps, cavities, ribs and bends, 15 had folds after 50 passes. 7 of those still had some after 39 calls of `smooth(50)`, and 5 when filled with 2,000 passes.

**More of bug 1: the body needn't have a sharp nose.** In both rings below, the left and right sides join the two curves' first points. The right answer is the grid that the bottom gives when it's listed backward, since sides may run either way.
- **A square in a square.** The bottom is (0.1, 0), (0, -0.1), (-0.1, 0), (0, 0.1), (0.1, 0), and the top is (0.3, 0), (0, 0.3), (-0.3, 0), (0, -0.3), (0.3, 0), with 40 columns and 10 rows. The cells' areas add up to 0.2 with 3 folds, and should add up to 0.16 with none. At ten times the size it's right. A square that's cut at a corner, inside a circle, failed at 39 of 360 rotations.
- **A cylinder with a splitter plate.** The bottom goes clockwise around a circle of radius 0.5 about (0, 0), from (-0.5, 0), and makes a trip from (0.5, 0) to (2.5, 0) and back on the way. The top goes counterclockwise around a circle of radius 5, from (-5, 0). Both are drawn in steps of 1 degree, with 120 columns, 40 rows and a corner angle of 30. The areas add up to 79.29 with 3 folds, and should add up to 77.72. Listed backward it has 1 fold, so the count is a poor warning. With a plate half as long, it's right.

### For the owner to decide
- **Should a region whose sides cross be reported?** A band between arcs of radius 1 and 2 that run for 400 degrees, at 80 by 10, covers some ground twice and has no folds. Nor has a ribbon that loops over itself. That may suit a gradient mesh, but README.md says that sides that cross "fold whatever you do", so a user could take no folds to mean no overlap.
- **Should rounding decide whether a flat corner is a fold?** NOTES.md says that it does. Take a triangle with one edge split in two: the left side (0, 0), (2, 0), the top (2, 0), c, the bottom (0, 0), c / 2, and the right c / 2, c. At 10 by 10, it has a fold for 138 of 400 choices of c, such as (0.1, 0.3).
- **Should a wall be met at the cost of nearly flat cells?** The parallelogram (0, 0), (1, 0), (2.73, 1), (1.73, 1), at 100 by 60 with a bottom wall of 0.0001, has no folds and no misses. But its worst skew is 0.99, where its own corners have 0.67.
- **Should rule 12's "twice as long" leave out arcs?** An elbow with a slanted end, at 400 by 400, takes 0.01 seconds with no wall and 2.9 with one, since only then is it smoothed.

### Tried, with nothing found
- Rules 12 and 15, against builds from before walls and before corner angles. All of 2,000 random grids were the same to the bit.
- 1,200 sheets of 2 to 6 curved blocks, with sides renamed and reversed, seams shuffled, walls down to 1e-7 in the seams, and some blocks rounded to F32. Every mesh had the right count of nodes and no crack, and smoothing mended the misses that a join made, but for walls' ends. 89 were refused for a corner, and one as `would_fold`, where F32 rounding met a wall of 1e-7.
- The kink at the cut of a 2:1 ellipse, over 30 choices of outer radius, rows and crowding. It was never over 30 degrees.
- Walls on airfoils, ramps, nozzles, spirals, uneven U-bends, off-center rings, triangles and discs, four at a time, and down to 1e-9. Crowding up to 1e8, and arcs drawn in steps of up to 10 degrees.
