# Notes

## Open questions about the spec
None.

## Rules that must always hold
1. I get exactly the rows and columns that I asked for.
2. Smoothing never moves a border node.
3. Smoothing never leaves me with more folded cells than I had, and asking for more than 50 passes never gives me more than 50 do.
4. Every folded cell is reported, and no other.
5. Joined blocks share their border nodes exactly, so there's no crack between them.
6. Sides with conflicting counts are refused, and I'm told which they are.
7. No node is ever NaN or infinite: input that can't make a grid is refused.
8. Smoothing doesn't spoil a grid between concentric arcs, at any number of passes. The worst skew rises by at most 0.03, no row's sharpest turn grows by more than 2 degrees, and each cell on either arc keeps its height to within 10%. This holds where the other two sides are straight and the blend has no folds. With walls, those sides have to be radial too, only the arcs may be walls, and every first edge has to be within 2% of its height.
9. Smoothing takes out the kinks and folds that blending leaves.
10. Every wall node has the height and the angle that I asked for, or is reported as a miss, and no other is reported.
11. Blocks that give a shared side the same points, count, crowding or end heights, and corner angle put its corners on the same nodes, and join with no crack.
12. A side's nodes stay on its curve and in order, and with a corner angle, every sharp corner is one of them, to the bit.
13. If a closed side can run so that no ground is covered twice, it does, whichever way I list it.
14. Walls make a fill take up to about twice as long, or two to three times if its sides are straight. That doesn't cover a blend that's only smoothed because it has walls.

## Other rules

### Sides
- Where two sides nearly meet, the corner is the end of the shorter one.
- A side that runs past its corner, by less than the tolerance, isn't trimmed. Only its last point is moved, so if others lie past the corner too, a small cell there is reported as folded.
- A side whose ends are close together meets its neighbors either way around. Of the ways that rule 13 leaves, it runs in the one that fits them best. Ends that are within a millionth of the side's length count as one point for that fit.
- An overlap is taken for rounding if it's only a few bits thick, or if it's between a ring's cuts and under about a millionth of the perimeter thick. If every way overlaps, a side runs so as not to cover its body twice.
- If both ways are as good, a side runs as it was given. If one of two rings has to follow the other, it's the top or the right one.
- Crowding is exact along the border, unless opposite sides are both crowded. Then the widest cell can fall short by up to half a step.

### Smoothing and folds
- A triangle isn't a folded cell. A cell with a corner of 180 degrees is on the edge of folding, so the rounding of its nodes decides whether it's folded. Its skew is 1 or nearly so either way.
- The folds that smoothing leaves may be other cells than before.
- Smoothing changes the height of cells on a side that isn't a wall: from a quarter to three times their height around an airfoil, and 16 times at the foot of a step.
- A ring's cut is part of the border, so rows bend there, but make no sharp kink: at most 30 degrees for a 2:1 ellipse whose blend turns by 11.5.
- Smoothing that leaves folds in a grid with thin layers tries again from a fresh start, and keeps that if it has fewer. Then every inner node may move, even far from the folds. A layer is thin if it's under half of an even spacing.
- Smoothing leaves a node where it is if its cells are too small to measure in an F64, as they are below about 1e-70, or if it would end more than 1e63 from 0.

### Between concentric arcs
- The blend is left as it is however coarse the grid, and whether the arcs are closed or not. Each arc needs two or more steps. Points may be rounded, by up to a ten-thousandth of the inner radius or of the shortest side, whichever is less.
- A rougher arc is a polygon, whose kinks are smoothed. Its grid stays close to the blend, unless the ends slant or the cells are very uneven or span more than about 15 degrees.
- Sides that stray from concentric arcs or straight lines by about a degree count as those, so a kink of up to about 3 degrees in one isn't smoothed. An arc that spans less than about a tenth of a degree counts as straight.
- With walls, the blend is left as it is just where rule 8 holds, and it may then miss angles. Sides count as radial if they're within about a degree of it, and arcs have to keep their radius to within 0.075%. A first edge at a wall's end has to have its height too.
- A grid that was left as blended still is after a join, unless that moved a node by more than a millionth of its row's or its column's length, whichever is longer, added to its misses, or left a first edge more than 2% from its height.

### Walls
- Along a side that meets a wall, the first cell has the wall's height, measured along the side, and the cells grow by the one factor that fills that side. With a wall at both ends, they grow from each until the runs meet. Crowding along a wall works as it does on any side.
- Inside the region it's smoothing that meets a wall, so the plain blend may well miss. Further smoothing keeps it met, also after a join.
- Misses are listed by side and then position, and a joined block answers by its joined nodes. A node's `angle` is none if its first edge or a wall edge has no length, or the wall turns straight back, and between the wall's ends that makes it a miss.
- A side that's too short for a wall by under a trillionth of its length is long enough, so that 0.3 has room for three cells of 0.1.
- Of two walls that meet and have one height, the earlier of bottom, right, top and left is met first.
- Near a place where a wall can't be met without a fold, some nodes that could have been met may be missed too, and lines may kink.
- Further smoothing can add misses until a grid has had 50 passes, since rule 9 comes first. Passes count even while a grid is left as blended, and a join keeps the count.
- `wall_nodes` measures even a side that isn't a wall. The angle at a side's end is measured from square to its one edge there.

### Sharp corners
- A side is spaced as it is with no angle, and a corner takes the node that's nearest along the side. Between any two nodes that moved onto a corner or have to stay, the cells are stretched or squeezed by one factor. So their size can jump at a corner, and a crowding or a wall's growth only holds from one to the next.
- A point that a side comes back to is judged as a corner each time.
- A side's turns, and which node is nearest each corner, are judged on the side as I gave it. So closing a gap at its end neither makes a corner nor hides one. If that brings a corner inside a wall's first cell, it's refused, by rule 12.
- Of two nodes that are as near to within rounding, a corner takes one that avoids a refusal.
- A corner that's exactly at the end of a wall's first cell is refused, like any other whose nearest node has to stay.

### Joins
- Sides match only if their nodes already coincide. Those on one curve with different crowding are refused, and not spaced again.
- When seams have several faults, wrong names and conflicting counts are reported first.
- In a mesh, a side that's a single point is one node, so each cell on it lists that node twice.
- Rounding alone can refuse a join. Closing a gap of a few bits can tip a corner of 180 degrees into a fold, which is `would_fold`. Two sides that are single points are `apart` unless they're equal.
