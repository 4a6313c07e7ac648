# Notes

## Open questions about the spec
- **What are "sides with conflicting counts"?** A grid takes one count of columns and one of rows, so its own sides can't conflict. We read it as two sides that are to be joined, and name both blocks and both sides.
- **What are "matching sides"?** We take them to be sides whose nodes already coincide, to within a tolerance. Sides that follow one curve with different crowding are refused, and not spaced again.
- **When is a cell folded?** We count one with any corner that turns the wrong way, so a concave cell counts, since a solver's or a renderer's map of it folds over. So does one with no area. A triangle doesn't.

## Rules that must always hold
1. I get exactly the rows and columns that I asked for.
2. Smoothing never moves a border node.
3. Smoothing never leaves me with more folded cells than I had.
4. Every folded cell is reported, and no other.
5. Joined blocks share their border nodes exactly, so there's no crack between them.
6. Sides with conflicting counts are refused, and I'm told which they are.
7. No node is ever NaN or infinite: input that can't make a grid is refused.

## Other rules
- Where two sides nearly meet, the corner is the end of the shorter one.
- If two opposite sides are both closed rings and run opposite ways, the top or the right one is turned around.
- Smoothing leaves a node where it is if its cells are too small to measure in an F64, as they are below about 1e-70.
- When seams have several faults, wrong names and conflicting counts are reported first.
- Only blocks that share a seam are checked for overlap, and only at that seam.
- In a mesh, a side that's a single point is one node, so each cell on it lists that node twice.
- A cell with a corner of 180 degrees is on the edge of folding, so rounding decides whether it's reported. Its skew is 1 or nearly so either way.
- A grid can have at most 2^48 nodes, and the blocks of a mesh 2^32 between them, since nothing could hold or number more.
