# Notes

## Open questions about the spec
None.

## Rules that must always hold
1. I get exactly the rows and columns that I asked for.
2. Smoothing never moves a border node, with walls or without.
3. Smoothing never leaves me with more folded cells than I had, with walls or without.
4. Every folded cell is reported, and no other.
5. Joined blocks share their border nodes exactly, so there's no crack between them.
6. Sides with conflicting counts are refused, and I'm told which they are.
7. No node is ever NaN or infinite: input that can't make a grid is refused.
8. Smoothing doesn't spoil a grid between concentric arcs, at any number of passes. The worst skew rises by at most 0.03, no row's sharpest turn grows by more than 2 degrees, and each cell on either arc keeps its height to within 10%. In a grid with walls, this holds where only the arcs are walls, the other two sides are radial, and every wall's first edges are within 2% of its height.
9. Smoothing takes out the kinks and folds that blending leaves.
10. Every wall node has the height and the angle that I asked for, or is reported as a miss, and no other is reported.
11. A shared side that meets a wall joins with no crack, if both blocks give it the same count, end heights and corner angle.
12. A grid without walls is the same to the bit as it was before there were walls, and as fast, unless it had folds then or rule 16 or 17 changes it. One with walls takes up to about twice as long, or two to three times if its sides are straight, since that needs just one pass. That doesn't cover a blend that's only smoothed because it has walls.
13. In a grid that's filled with a corner angle, every sharp corner is a border node, to the bit.
14. A side's nodes stay on its curve, and in order.
15. With no corner angle, a grid is the same to the bit as it was before there were angles, and as fast, unless it had folds then, rule 16 changes it, or it was left as a blend that missed a wall's height.
16. If a closed side can run so that no ground is covered twice, it does, whichever way I list it.
17. Blocks that give a shared side the same points, spacing and angle put its corners on the same nodes.
18. Asking for more than 50 passes never gives me more folds than 50 do.

## Other rules
- Only two sides that are to be joined can have conflicting counts, since a grid takes one count each way.
- Sides match if their nodes already coincide. Those on one curve with different crowding are refused, and not spaced again.
- A cell is folded if any corner turns the wrong way, or if it has no area. A triangle isn't.
- Around a body that isn't round, smoothing makes no sharp kink at the cut: at most 30 degrees for a 2:1 ellipse whose blend turns by 11.5.
- A grid between concentric arcs is still left alone after a join, unless that moved a node by more than a millionth of its row's or its column's length, whichever is longer.
- Sides that stray from concentric arcs or straight lines by about a degree count as those, so a kink of up to about 3 degrees in one isn't smoothed. An arc that spans less than about a tenth of a degree counts as straight.
- Where two sides nearly meet, the corner is the end of the shorter one.
- A side whose ends are close together meets its neighbors either way around. It's turned so that the region covers no ground twice, and then to fit them best. Ends that are within a millionth of the side's length count as one point for that fit.
- An overlap is taken for rounding if it's only a few bits thick, or if it's between a ring's cuts and under about a millionth of the perimeter thick. If every way overlaps, a side is turned so as not to cover its body twice.
- If both ways are as good, a side runs as it was given. If one of two rings has to follow the other, it's the top or the right one.
- Smoothing that leaves folds in a grid with thin layers tries again from a fresh start, and keeps that if it has fewer. Then every inner node may move, even far from the folds. A layer is thin if it's under half of an even spacing.
- Smoothing leaves a node where it is if its cells are too small to measure in an F64, as they are below about 1e-70.
- When seams have several faults, wrong names and conflicting counts are reported first.
- Only blocks that share a seam are checked for overlap, and only at that seam.
- In a mesh, a side that's a single point is one node, so each cell on it lists that node twice.
- A cell is judged exactly, by the nodes that I'm given. One with a corner of 180 degrees is on the edge of folding, so the rounding of its nodes decides whether it's folded. Its skew is 1 or nearly so either way.
- A grid can have at most 2^48 nodes, and the blocks of a mesh 2^32 between them, since nothing could hold or number more.
- Rule 8 doesn't cover concentric arcs whose other two sides aren't straight, or whose blend is folded. Such a grid is smoothed like any other. Without walls, straight sides needn't be radial.
- Arcs that are drawn more roughly than README.md allows are polygons, and are smoothed.
- A join doesn't refuse or report blocks that lie over each other away from a seam.
- A side that runs past its corner, by less than the tolerance, isn't trimmed. Only its last point is moved, so if others lie past the corner too, a small cell there is reported as folded.
- Rounding alone can refuse a join. Closing a gap of a few bits can tip a corner of 180 degrees into a fold, which is `would_fold`. Two sides that are single points are `apart` unless they're equal.

### Walls
- Any side may be a wall, with its own height. Along a side that meets one, the first cell is that height, measured along the side, and cells grow by the one factor that fills that side. With a wall at both ends, they grow from each by the same factor until the runs meet.
- After smoothing, each line leaves a wall at right angles, with a first edge of the wall's height, and then grows and turns gradually. Further smoothing keeps that, also after a join. With no passes, the grid is a plain blend of its border.
- A wall's node is a miss if its first edge is more than 2% from the height, or more than 5 degrees from the direction that halves the region's angle there, or if there's no such direction. End nodes are judged by height alone, and a joined block by its joined nodes.
- The tip of a plate with no thickness is a miss, since its angle could be 0 or 360 degrees and no direction halves it.
- Further smoothing can add misses until a grid has had 50 passes, since rule 9 comes first. After that, a result with more misses isn't kept unless it has fewer folds. Passes count even while a grid is left as blended, and a join keeps the count.
- A miss is never a refusal. Where a wall can't be met without a fold, it's missed.
- A wall is refused by name if its height isn't a finite number above 0, it has no length, fewer than three cells lead away from it, a side that meets it is shorter than its cells times the height, or there's crowding toward it or toward the opposite side.
- A side that's too short for a wall by under a trillionth of its length is long enough, so that 0.3 has room for three cells of 0.1.
- Near a place where a wall can't be met, some nodes that could have been met may be missed too, and lines may kink.
- Where two walls meet, the lower one is met first. Of two with one height, that's the earlier of bottom, right, top and left.
- With walls, rule 8 takes sides that are within about a degree of radial, and arcs that keep their radius to within 0.075%. Such a grid keeps its blend's misses if they're all of angle. It's smoothed like any other if a first edge is more than 2% from its height, even at a wall's end or after a join, or once a join has added to its misses.
- The angle at a wall's end is measured from square to the wall's one edge there.

### Sharp corners
- A sharp corner is a point between a side's ends where it turns, either way, by more than the corner angle. A point that's repeated in a row counts once, but one that the side comes back to is judged each time.
- Only equal points in a row are repeats. Where two pieces of a curve are strung together with ends that differ by rounding, the tiny step between them can make two sharp corners, and the region is refused.
- Turns are measured on the side as I gave it, so closing a gap at its end neither makes a corner nor hides one.
- A side is spaced as it is with no angle, and then the node that's nearest each sharp corner, along the side, moves onto it. The side's ends stay, and so does the node that ends a wall's first cell. Between any two nodes that moved onto a corner or have to stay, the cells are stretched or squeezed by one factor.
- Of two nodes that are as near to within rounding, a corner takes one that avoids a refusal. The choice doesn't depend on which way the side runs, so blocks that share the side still join.
- Which node is nearest is judged on the side as I gave it, before any gap at its end is closed. If closing one brings the corner inside a wall's first cell, it's refused, since the nodes have to stay in order.
- A region is refused, with the side and the corner's point, if a corner's nearest node has to stay or is another corner's nearest. That goes for a corner that's exactly at the end of a wall's first cell too. An angle is refused unless it's above 0 and under 180.
