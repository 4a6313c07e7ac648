# Notes

## Open questions about the spec
- **Does rule 8 cover concentric arcs whose other two sides aren't straight, or whose blend is folded?** We take it not to, since rule 9 then asks for the nodes to move. Such a grid is smoothed like any other. Straight sides needn't be radial.
- **Does rule 8 cover arcs that are drawn more roughly than README.md allows?** We take them for polygons, and smooth them. An elbow with a slanted end that's drawn in steps of 4 degrees, or saved to three places at a radius of 1, gets wall cells up to 32% taller. The alternative is to leave them alone, kinks and all.
- **Should a join refuse blocks that lie over each other away from a seam?** It doesn't, so three slices of 150 degrees are joined into a spiral that covers 90 degrees twice, with no report. Refusing would take a search of all the borders, and would rule out meshes that overlap on purpose.
- **Should a side that runs past its corner, by less than the tolerance, be trimmed?** Only its last point is moved. If others lie past the corner too, the border doubles back, and a small cell there is reported as folded. Trimming would drop points that were given.
- **Should a join be refused for what rounding alone does?** It is in two cases. Closing a gap of a few bits can tip a corner of 180 degrees into a fold, which is `would_fold`. And two sides that are single points have no length to take a tolerance from, so they're `apart` unless they're equal.

## Rules that must always hold
1. I get exactly the rows and columns that I asked for.
2. Smoothing never moves a border node.
3. Smoothing never leaves me with more folded cells than I had.
4. Every folded cell is reported, and no other.
5. Joined blocks share their border nodes exactly, so there's no crack between them.
6. Sides with conflicting counts are refused, and I'm told which they are.
7. No node is ever NaN or infinite: input that can't make a grid is refused.
8. Smoothing doesn't spoil a grid between concentric arcs, at any number of passes. The worst skew rises by at most 0.03, no row's sharpest turn grows by more than 2 degrees, and each cell on either arc keeps its height to within 10%.
9. Smoothing takes out the kinks and folds that blending leaves.

## Other rules
- Only two sides that are to be joined can have conflicting counts, since a grid takes one count each way.
- Sides match if their nodes already coincide. Those on one curve with different crowding are refused, and not spaced again.
- A cell is folded if any corner turns the wrong way, or if it has no area. A triangle isn't.
- Around a body that isn't round, smoothing makes no sharp kink at the cut: at most 30 degrees for a 2:1 ellipse whose blend turns by 11.5.
- A grid between concentric arcs is still left alone after a join, unless that moved a node by more than a millionth of its row's or its column's length, whichever is longer.
- Sides that stray from concentric arcs or straight lines by about a degree count as those, so a kink of up to about 3 degrees in one isn't smoothed. An arc that spans less than about a tenth of a degree counts as straight.
- Where two sides nearly meet, the corner is the end of the shorter one.
- A side whose ends are close together meets its neighbors either way around. It's turned so that the region covers no ground twice, and then to fit them best. Ends that are within a millionth of the side's length count as one point for that fit.
- If both ways are as good, a side runs as it was given. If one of two rings has to follow the other, it's the top or the right one.
- Smoothing leaves a node where it is if its cells are too small to measure in an F64, as they are below about 1e-70.
- When seams have several faults, wrong names and conflicting counts are reported first.
- Only blocks that share a seam are checked for overlap, and only at that seam.
- In a mesh, a side that's a single point is one node, so each cell on it lists that node twice.
- A cell is judged exactly, by the nodes that I'm given. One with a corner of 180 degrees is on the edge of folding, so the rounding of its nodes decides whether it's folded. Its skew is 1 or nearly so either way.
- A grid can have at most 2^48 nodes, and the blocks of a mesh 2^32 between them, since nothing could hold or number more.
