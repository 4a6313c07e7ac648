# curvegrid
This package fills a curved four-sided region with rows and columns that follow its border, as a flow solver or a gradient mesh needs. You give it four polylines and the counts of cells. It spaces nodes along the sides, blends the inside from all four, smooths out the kinks and reports any cells that fold over. It can also give the cells at a wall an exact height, keep sharp corners, and join several grids into one mesh.

## Fill a region
Make a program and add the package to it, where DIR is this folder:

```sh
stet new channel tool empty
cd channel
stet add DIR local/curvegrid
```

Put this in src/main.stet, and run it with `stet run src/main.stet`.

```stet
import local/curvegrid { Cell, Crowding, Grid, Region, point }

// A stretch of channel with a bump in its floor.
fn stretch(x: F64) -> Region {
  Region {
    bottom: [point(x, 0), point(x + 1, 0.4), point(x + 2, 0)],
    right: [point(x + 2, 0), point(x + 2, 1)],
    top: [point(x, 1), point(x + 2, 1)],
    left: [point(x, 0), point(x, 1)],
  }
}

fn main() {
  grid = Grid.fill(stretch(0), columns: 20, rows: 8, crowding: Crowding { bottom: 10.0 })

  // A grid may come back with folds, so look before you use it.
  Console.print("{grid.folded_cells().size} cells are folded")

  node = grid.nodes[4][10]
  Console.print("the middle node is at ({node.x.to_fixed(2)}, {node.y.to_fixed(2)})")
  Console.print("the first cell has a skew of {grid.skew(Cell { column: 0, row: 0 }).to_fixed(2)}")
}
```

It prints:

```text
0 cells are folded
the middle node is at (1.00, 0.49)
the first cell has a skew of 0.24
```

The sides may run either way, and the region may wind either way. A side may be one point, to make a triangle, or a closed curve, to go around a body. Two opposite closed curves make a ring.

Border nodes are spaced by length. A side's crowding is how many times thinner its cells are than the widest ones, and cells grow by a constant factor in between. Smoothing uses Winslow's method and makes 50 passes unless you say otherwise, so `passes: 0` gives the plain blend.

| Call | What it does |
|-|-|
| `Grid.fill(region, columns, rows, crowding, passes, tolerance, walls, corner_angle)` | It makes a smoothed grid, or fails with a `FillError`. The last five are optional. |
| `grid.nodes[row][column]` | This is a node. Row 0 is the bottom side, and column 0 is the left. |
| `grid.side(:top)`, `grid.cells_along(:top)` | These give a side's nodes, and its count of cells. |
| `grid.folded_cells()`, `grid.is_folded(cell)` | These find the cells that are inside out, crossed or concave, or have no area. There's no rounding in that judgment. |
| `grid.skew(cell)`, `grid.skews()` | These say how far a cell's worst corner is from a right angle. It's 0 for a rectangle, 0.5 at 45 degrees, and 1 for a flat corner, a triangle or a fold. |
| `grid.smooth(passes)` | It smooths the grid further. |

## Walls, corners and joins
**A wall** is a side whose first cells have a given height, in the region's units, and stand square on it. Any sides may be walls, as in `walls: Walls { bottom: 0.001, top: 0.01 }`, and `grid.walls` holds those heights. The cells grow gradually from there. For a growth of 1.2, it takes about 30 cells to cross 1,000 heights, and 13 more for each further factor of 10.

A wall that can't be met isn't refused, so look at `grid.misses()`. It lists each wall node whose first edge is more than 2% from the height, or more than 5 degrees from the direction that halves the region's angle there. A wall's two ends are judged by height alone. Each miss has its `side`, its `position` in that side, and the `height` and `angle` that it really has. `grid.wall_nodes(side)` gives the same for every node of a side.

**Sharp corners** in the middle of a side are cut off, unless you give a `corner_angle` in degrees. Then wherever a side turns by more than that, either way, the nearest node moves exactly onto the corner, and the cells in between are stretched to fit. Filling the channel with 21 columns and `corner_angle: 30.0` keeps the peak of its bump. Choose an angle that's more than the steps that your curves are drawn in, or each of their points is a corner.

**A join** makes one mesh of several grids. Each seam names two whole sides, which may belong to one block. Give both sides the same points, count and corner angle, and the same crowding or wall heights at their ends. With `Block`, `Mesh` and `Seam` imported too, these lines go on from the example:

```stet
  outlet = Grid.fill(stretch(2), columns: 30, rows: 8, crowding: Crowding { bottom: 10.0 })
  blocks = [Block { name: "inlet", grid }, Block { name: "outlet", grid: outlet }]
  mesh = Mesh.join(blocks, [Seam("inlet", :right, "outlet", :left)])
  Console.print("the mesh has {mesh.nodes.size} nodes and {mesh.cells().size} cells")
```

They print "the mesh has 459 nodes and 400 cells". With `rows: 9` for the outlet, the join fails with a `JoinError` that says "the right side of inlet has 8 cells, but the left side of outlet has 9".

`mesh.nodes` has every node once, and `mesh.cells()` gives each cell's four positions in it, counterclockwise with y upward. Each of `mesh.blocks` has its `name`, its joined `grid` and its `node_ids[row][column]`.

For a larger example, demo/main.stet meshes the flow past a cylinder and draws it. Run it from this folder with `stet build demo/main.stet -o tmp/demo && tmp/demo > tmp/demo.svg`.

## What's proved
These hold for every call that returns. They assume that the functions which they mention return too.

**Filling**
- A region is refused if a count, a crowding, the angle or a point is out of range, if its sides don't meet, or if a wall has one of the faults under Limits. Any other is filled, unless it's refused for a corner, and then the error names one of that side's sharp corners.
- A grid has exactly the rows, columns and `walls` that were asked for.
- Each border node lies on its side's curve, to within rounding, and the grid's four corners are the curves' ends. Closing a gap moves an end by no more than the tolerance.
- With a corner angle, every sharp corner is one of its side's nodes, to the bit, though a join may then move it.
- No node of a grid or a mesh is NaN or infinite. This is partly checked on every call.

**Smoothing**
- It ends, and leaves every border node the same to the bit.
- It never increases the number of folded cells, and a fill with more than 50 passes never has more than one with 50. Both are checked on every call.
- Once a grid with walls has had 50 passes, further smoothing only adds to the number of misses if it removes folds, even after a join. This is checked on every call.
- A blend that's recognized as lying between concentric arcs is left the same to the bit if it has no folds and has its walls' heights. No grid with a fold, or with a first edge that's more than 2% from its wall's height, is left alone for that reason.

**Reports**
- `folded_cells` lists exactly the cells for which `is_folded` is true. `skews` gives each cell's `skew`, which is 1 if it's folded.
- `misses` lists exactly the wall nodes whose `height` or `angle` is outside the limits above, as `wall_nodes` gives them. That `height` is the length of the node's first edge.
- `mesh.cells()` lists every cell once, by block, row and column. Its ids are in `mesh.nodes`, and go counterclockwise unless its block reports it as folded.

**Joining**
- A join is accepted only if the names are distinct and known, no side is in two seams, there are at most 2^32 nodes, and each seam's sides have one count and nodes that face each other within the tolerance. Such a join can only be refused as `would_fold`. If the facing nodes coincide, it's accepted and moves none.
- If the names are distinct and known, a conflict of counts is refused as one, with the two sides and their true counts.
- Both sides of a seam get the same node ids, in the same or the opposite order, and each block's nodes are exactly the ones that its ids refer to. Blocks keep their names, counts, winding and `walls`.
- Two nodes share an id only if a chain of seams and single-point sides leads from one to the other, and that node is where the earliest of those blocks had it. A node on no such side stays where it was, and `mesh.nodes` has none that's unused.
- A join folds no cell. This is checked on every call.

## What's only tested
- The proofs rely on the code's own measures of distance, of how far a side turns and of which way a region winds. Those are only tested.
- `is_folded` is tested against exact arithmetic in whole numbers. Spacing, blending, a sound cell's skew and a wall node's `angle` are tested against known answers and plain versions.
- Tests check that a side's nodes stay in order, which node each corner takes, which corners are refused, and that blocks which share a side choose alike.
- Tests check which way a closed side runs, and which side keeps its end where there's a gap.
- Sample and generated shapes show that smoothing removes kinks and folds, keeps the crowding, and recognizes concentric arcs and doesn't spoil them.
- They also show that walls get their heights, that lines leave them gradually and that no miss is listed twice. Nothing proves that a miss couldn't have been avoided.
- Tests check that a join which closes small gaps is accepted if it folds nothing, which error any other refusal gives, and how errors are worded.
- Generated curves that cross, have no length or have extreme coordinates are used to check that no call panics.

## If folds remain
Try more passes, in the fill or with `smooth`. A few hundred clear most steps, cavities and bends, even with very thin layers. A fill of 200 may have more folds than one of 100, and one long call of `smooth` may clear what several short ones don't.

More passes can't untangle every region, so put a limit on any loop that waits for the folds to go. The border doesn't move, so a corner that points into the region always folds, and so may sides that cross, or too few cells around a tight bend. If the count stops falling, change the counts or split the region.

## If there are misses
| Where they are | Why | What to try |
|-|-|-|
| Around folded cells | Lines near a fold aren't moved into it. | Use more passes, or mend a border that crosses itself. |
| In a sharp inside corner, under a side that leans over the wall, or all along a finely toothed wall | Square edges would cross. | Lower the wall, round the corners, or use fewer cells along it, so that they're wider than they're high. |
| Next to a corner between two walls that isn't square | One node ends a first edge of both, and the lower wall gets it. | Square the corner, or make only one side a wall. |
| Along a stretch where lines lean very far | They'd fold as they turned. | Use more cells leading away from the wall, or split the region so that opposite sides face each other. |
| At a wall's end | The side that meets it bends within its first cell. | Lower the wall. |
| At the tip of a plate with no thickness | The wall turns straight back. | End a block there. |
| On a ring with few, very uneven cells | The blend has its heights, so it's left as it is. | Use more cells along the wall, or less crowding. |
| On a wall in a seam, after a join | Closing the gap moved the wall. | List its block first, or smooth the joined grid, which mends all but the ends. |

Meeting a wall on a slanted region can leave nearly flat cells, with no fold and no miss. A parallelogram that leans by 60 degrees can get a skew of 0.99, so look at `skews` too.

## Limits
- A grid needs at least one cell each way, and at most 2^48 nodes. Each side needs a point, and coordinates have to be within 1e60 of 0. A crowding has to be finite and at least 1, and a corner angle above 0 and under 180.
- The sides' ends have to meet to within `tolerance` times the perimeter. It's a millionth unless you say otherwise.
- A wall is refused by name if its height isn't a finite number above 0, it has no length, fewer than three cells lead away from it, a side that meets it is shorter than its cells times the height, or there's crowding toward it or the side opposite it.
- A corner is refused if its nearest node is a side's end, ends a wall's first cell or is another corner's nearest too. Try more cells along that side, a lower wall or a larger angle.
- A repeated point counts once only if it's exactly the same. Where you string two curves together, leave out one of the two ends, or the tiny step between them can make two corners.
- A seam's nodes have to be within the `tolerance` of `Mesh.join`, a millionth, times the side's length. A join is also refused if the two blocks lie on the same side of their seam, or if closing the gap would fold a cell.
- If two blocks' copies of a side differ at all, a corner that's halfway between two nodes may take a different one in each, and the join is refused. Another count mends that.
- Each cell is judged alone, so a region can overlap itself with no folds, as a band that winds for more than a full turn does. Likewise, blocks are only compared at their seams, and may touch or cross elsewhere.
- Smoothing aims at smooth lines, so the worst skew can rise, and a side's cells get thinner where it bulges most and thicker elsewhere. To set their height, make the side a wall.
- Smoothing leaves the blend between concentric arcs as it is, if the arcs are drawn in steps of 2 degrees or less and the other sides are straight.
- A million cells take 9 to 12 seconds to fill at 50 passes, and about 50 ms to join. Folds among thin layers can make a fill take four times as long, or eight with more than 50 passes. Walls add about as much time as one to ten passes.
- Asking about a cell that's outside the grid panics. So do negative passes, and a tolerance that's negative or isn't under 1.

NOTES.md has the finer rules.
