# Reviews

## 2027-01-09, after sharp corners (d35ed58)
Three bugs, all seen through a caller that was built against the package. Sides that aren't given are straight, and other arguments have their defaults.

### Bugs
**1. A closed side around a sharp-nosed body is run the wrong way, so the grid goes through the body.** This is a C-grid around a diamond airfoil, with 60 columns, 20 rows and a corner angle of 10:

| Side | Points |
|-|-|
| bottom | (3, 0), (1, 0), (0.5, 0.1), (0, 0), (0.5, -0.1), (1, 0), (3, 0) |
| top | (3, -2), (-2, -2), (-2, 2), (3, 2) |
| left | (3, 0), (3, -2) |
| right | (3, 0), (3, 2) |

- **Right answer:** the grid that the same bottom gives when it's listed backward, which has no folds and whose cells' areas add up to 19.9. README.md says that sides may run either way, and NOTES.md that such a side is "turned so that the region covers no ground twice".
- **What it did:** the cells cover the airfoil twice, and their areas add up to 20.1. The only warning is one folded cell, which is still there after 1,000 passes.
- It's the same with no angle, with a bottom wall, and at every count of columns from 10 to 129. A biconvex airfoil fails too. So does a ring around the star (1, 0), (0.3, 0.3), (0, 1), (-0.3, 0.3) and so on, if it runs against the outer side. A NACA 0012 is turned rightly, and so is the diamond if its wake ends at x = 1.5.

**2. Two blocks that give a shared side the very same points, count and angle can't be joined.** The side is (0, 0), (1, 2), (0, 3.9999999). Each block has 4 columns, 5 rows, bottom and top walls of 0.01 and a corner angle of 30.

| Block | Bottom | Top | Shared side |
|-|-|-|-|
| west | (-1, 0), (0, 0) | (-1, 4), (0, 4) | right |
| east | (0, 0), (6, 0) | (0, 4), (6, 4) | left |

- **Right answer:** they join, by rule 11 in NOTES.md. README.md only warns of copies of the side that differ. The gap of 1e-7 at the top is well within the tolerance, and with no angle they do join.
- **What it did:** (1, 2) is node 2 of west's side and node 3 of east's, and the join is refused as `apart`, by 2.12. Without the walls it's refused too, by 0.745.
- It isn't rare for a symmetric side with an odd count. With the shared side rounded to F32 and the others not, 41 of 300 such pairs were refused, and none with no angle.

**3. After a join, further smoothing can add a miss to a grid that has had its 50 passes.** This is minor, and came up once in 1,500 tries. The first block has the bottom (1, -1), (20, -1), the top (1, 0.002), (20, 0.002), 11 columns, 3 rows, and left and right walls of 1.5. The second has as its bottom and top the arcs of radius 1 and 20 about (0, 0), from 0 to 270 degrees in steps of 1. It has 5 columns, 11 rows, a crowding of 50 toward the right, and bottom and top walls of 1.5. Join the first's top to the second's left with a tolerance of 0.001, and call `smooth(50)` on a copy of the second's joined grid.
- **Right answer:** at most the 4 misses that it had, since it has no folds to lose. NOTES.md says that after 50 passes "a result with more misses isn't kept unless it has fewer folds", and README.md called that proved.
- **What it did:** 5 misses, and the worst skew rose from 0.944 to 0.990.

### For the owner to decide
README.md or NOTES.md allows each of these, but they could hurt a user.
- **Should a narrow gap that's slightly off center have its walls met?** Take a journal bearing: circles of radius 50 and 50.05 in steps of half a degree, the inner one 0.01 off center, 180 by 20 cells, and both walls 0.0002. It counts as concentric, so no number of passes moves it. 318 of its 362 wall nodes are misses, with first cells of up to 1.5 times the height. At 0.018 off center they're up to 2.1 times, and at 0.02 there are no misses. README.md's table of misses has no row for this.
- **Should a point that's nearly repeated count once?** The straight bottom (0, 0), (0.1 + 0.2, 0), (0.3, 0), (2, 0) is refused for a "sharp corner at (0.3, 0)", and the message suggests too few nodes. This is NOTES.md's first open question.
- **Should a corner that's exactly at the end of a wall's first cell be refused?** It is, though the node is already there. This is NOTES.md's second.
- **Are 50 passes enough with a corner angle?** On fine grids, the angle can leave folds where there are none without it. The README's remedy of more passes worked where it was tried. The ticket's step at 1000 by 1000 has 5 folds. At 600 by 200 with a bottom wall of 1e-5 it has 26, and needs more than 100 passes. A square cavity at 200 by 80 with a wall of 0.001 has 28, and none at 100 passes.
- **Should a whole wall be missed for its valleys?** A floor of 30 teeth, each 0.1 wide and 0.1 high, under a roof at 1, with 600 by 100 cells, a wall of 0.001 and an angle of 5, misses 597 of its 601 nodes. At 240 by 60 it misses 48.
- **Should a join notice blocks that lie over each other away from a seam?** A third square that lies across two joined ones is accepted without a word.

### Tried, with nothing found
- 4,000 random regions with corners, walls, crowding, repeated points and reversed sides, against a separate model of the ticket's spacing and refusals. On 319 of them, the folds were checked in exact fractions.
- 3,000 pairs of blocks that share a staircase with many ties, running opposite ways, turned, scaled and moved. Each pair joined, or both were refused.
- 1,500 regions between concentric arcs, with uneven steps, rounded points, slanted ends and walls. Smoothing left every unfolded one as it was.
- 20,000 regions with coordinates from 5e-324 to 1e60, and extreme crowding, walls, angles and tolerances. None panicked.
- Steps, cavities, fins, ribs, an L, triangles, discs and round-nosed airfoils. The step at scales from 1e-60 to 1e55, 5e6 from the origin, and smoothed again and again.
- A million cells fill in 9 to 13 seconds, with corners and walls or without, and in 39 if the region has no area. 10,000 blocks join in 26 ms.
