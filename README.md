# curvegrid
Fills a curved four-sided region with rows and columns that follow its border, for a flow solver or a gradient mesh. It spaces nodes along the sides, blends the inside from all four, smooths out the kinks and reports any cells that fold over. A side can be a wall, whose first cells have the height that you ask for, and its sharp corners can be kept exactly. Blocks can then be joined into one mesh.

Add it to a Stet program with `stet add DIR local/curvegrid`, where DIR is this folder.

```stet
import local/curvegrid { Block, Cell, Crowding, Grid, Mesh, Region, Seam, point }

// A stretch of channel with a bump in its floor.
fn stretch(x: F64) -> Region {
  Region {
    bottom: [point(x, 0), point(x + 1, 0.4), point(x + 2, 0)],
    right: [point(x + 2, 0), point(x + 2, 1)],
    top: [point(x, 1), point(x + 2, 1)],
    left: [point(x, 0), point(x, 1)],
  }
}

fn main() {
  crowding = Crowding { bottom: 10.0 }
  inlet = Grid.fill(stretch(0), columns: 20, rows: 8, crowding: crowding)
  outlet = Grid.fill(stretch(2), columns: 30, rows: 8, crowding: crowding)

  // A grid may come back with folds, so look before you use it.
  Console.print("{inlet.folded_cells().size + outlet.folded_cells().size} cells are folded")
  Console.print("the first has a skew of {inlet.skew(Cell { column: 0, row: 0 }).to_fixed(2)}")

  blocks = [Block { name: "inlet", grid: inlet }, Block { name: "outlet", grid: outlet }]
  mesh = Mesh.join(blocks, [Seam("inlet", :right, "outlet", :left)])
  Console.print("the mesh has {mesh.nodes.size} nodes and {mesh.cells().size} cells")
}
```
With `rows: 9` for the outlet, the join fails with "the right side of inlet has 8 cells, but the left side of outlet has 9".

demo/main.stet meshes the flow past a cylinder with five blocks, and prints a picture. Build and run it with `stet build demo/main.stet -o tmp/demo && tmp/demo > tmp/demo.svg`.

## One block
| Call | What it does |
|-|-|
| `Grid.fill(region, columns, rows, crowding, passes, tolerance, walls, corner_angle)` | Makes a smoothed grid with that many cells, or fails with a `FillError`. The last five are optional. |
| `grid.nodes[row][column]` | A node. Row 0 is the bottom side, and column 0 is the left. |
| `grid.side(:top)`, `grid.cells_along(:top)` | A side's nodes, and its count of cells. |
| `grid.skew(cell)`, `grid.skews()` | How far the worst corner is from a right angle: 0 for a rectangle, 0.5 at 45 degrees, and 1 if it's flat or folded. A cell on a side that's one point is a triangle, and has 1 too. |
| `grid.is_folded(cell)`, `grid.folded_cells()` | The cells that are inside out, crossed or concave, or have no area. There's no rounding in that judgment. |
| `grid.smooth(passes)` | Smooths it further. |

- **Sides** may run either way, and the region may wind either way. A side may be one point, to make a triangle, or a closed curve, to go around a body. Two opposite closed curves make a ring. If one way of running a closed side covers no ground twice, you get that way. An overlap between a ring's two cuts is taken for rounding if it's thinner than about a millionth of the perimeter. Ends have to meet to within `tolerance` (a millionth) of the perimeter. Coordinates have to be within 1e60 of 0.
- **Border nodes** are spaced by length, so they cut across a corner in the middle of a side. To keep such corners, give a `corner_angle`.
- **Crowding** is how many times thinner the cells at a side are than the widest ones, and cells grow by a constant factor in between. It's exact along the border, unless opposite sides are both crowded, when the widest cell can fall short by up to half a step.
- **Smoothing** is Winslow's, and takes 50 passes unless you say otherwise. `passes: 0` gives the plain blend. It aims at smooth lines with the crowding that you asked for, so the worst skew can rise, and a side's cells get thinner where it bulges most and thicker elsewhere: from a quarter to three times their height around an airfoil, and 16 times at the foot of a step. To set their height, make the side a wall. A ring's cut is part of the border and can't follow them, so rows bend there: by 28 degrees at the tip of a 2:1 ellipse, where the blend has 11.
- **Between concentric arcs,** closed or not, smoothing leaves the blend exactly as it is, however coarse the grid. The other two sides have to be straight, the blend unfolded, and the arcs drawn in two or more steps of 2 degrees or less. Points may be rounded, by up to a ten-thousandth of the inner radius or of the shortest side, whichever is less. An arc that's rougher than that is a polygon, whose kinks are smoothed. Its grid stays close to the blend, unless the ends slant or the cells are very uneven or span more than about 15 degrees.
- **If folds remain,** try more passes, in the fill or with `smooth`. A few hundred clear most steps, cavities and bends, even with very thin layers. A fill with more than 50 passes never has more folds than one with 50, and `smooth` never adds any.
- **More passes can't untangle every region,** so put a limit on any loop that waits for the folds to go. They don't move the border, so a corner that points into the region always folds, and so may sides that cross, or too few cells around a tight bend. A fill of 200 may have more folds than one of 100, and one long call of `smooth` may clear what several short ones don't. If the count stops falling, change the counts or split the region.
- **A region can overlap itself with no folds,** as a band that winds for more than a full turn does. Each cell is judged alone, so no folds doesn't mean that no ground is covered twice.

A million cells take 9 to 12 seconds to fill at 50 passes, and about 50 ms to join. If the passes leave folds among thin layers, they're tried again, and the fill takes up to about four times as long, or eight with more than 50 passes.

## Sharp corners
Give a `corner_angle`, in degrees, and there's a node exactly on each point between a side's ends where it turns, either way, by more than that. This keeps the peak of the bump, where the floor turns by 44 degrees:

```stet
grid = Grid.fill(stretch(0), columns: 21, rows: 8, corner_angle: 30.0)
Console.print("{grid.side(:bottom).has(point(1, 0.4))}")  // true, and false with no angle
```

- **Spacing.** Each side is spaced as usual, and then the node that's nearest each corner, along the side, moves onto it. The side's ends stay, and so does the node that ends a wall's first cell. The cells between any two of those nodes are stretched or squeezed by one factor, so their size can jump at a corner, and a crowding or a wall's growth only holds from one to the next. A side with no sharp corner is spaced as it is with no angle.
- **The angle** has to be above 0 and under 180. Choose one that's more than the steps that your curves are drawn in, or each of their points is a corner.
- **A corner is refused,** with its side and its point, if its nearest node has to stay or is another corner's nearest too, or if closing a gap brings it inside a wall's first cell. Try more cells along that side, a lower wall or a larger angle.
- **A repeated point** counts once, but only if it's exactly the same. Where you string two curves together, leave out one of the two ends, or the tiny step between them can make two corners.
- **Blocks that share a side** need the same angle. If they also give it the very same points, in either order, and the same count and crowding or end heights, they put each corner on the same node, however they're turned and whatever gaps are closed at its ends. If their copies of the side differ at all, a corner that's halfway between two nodes may take a different one in each, and the join is refused. Another count mends that.

## Walls
A wall is a side whose first cells have a given height, in the region's units, and stand square on it. Any sides may be walls, each with its own height. With `Walls` imported too:

```stet
grid = Grid.fill(stretch(0), columns: 20, rows: 32, walls: Walls { bottom: 0.001, top: 0.01 })

// A wall that can't be met isn't refused, so look before you use the grid.
for miss in grid.misses() {
  Console.print("node {miss.position} of the {miss.side.name} has a height of {miss.height}")
}
```

| Call | What it does |
|-|-|
| `grid.misses()` | The wall nodes that don't have their height or their angle, by side and then position. |
| `grid.wall_nodes(:bottom)` | Every node of a side, with its `side`, its `position` in `grid.side(…)`, and the `height` and `angle` that it really has. |
| `grid.walls` | The heights that were asked for. |

- **The border.** Along a side that meets a wall, the first cell has the wall's height, measured along the side, and the cells grow by the one factor that fills that side. With a wall at both ends, they grow from each until the runs meet. Crowding along a wall works as it does on any side.
- **The inside.** Smoothing gives each line that leaves a wall a first edge of that height, at right angles, and from there the line grows and turns gradually. Further smoothing keeps that, also after a join. `passes: 0` gives the plain blend, which may well miss. For a growth of 1.2, it takes about 30 cells to cross 1,000 heights, and 13 more for each further factor of 10.
- **A miss** is a node whose first edge is more than 2% from the height, or more than 5 degrees from the direction that halves the region's angle there. `angle` is that number of degrees. It's none, and the node is a miss, if the first edge or a wall edge has no length, or the wall turns straight back. A wall's two ends are judged by height alone. A joined block answers by its joined nodes.
- **A wall is refused** by name if its height isn't a finite number above 0, it has no length, fewer than three cells lead away from it, a side that meets it is shorter than its cells times the height, or there's crowding toward the wall or the side opposite it.
- **Between concentric arcs,** the blend is left as it is only if just the arcs are walls, the other two sides are radial, and every first edge is within 2% of its height. It may then miss angles.

**If there are misses,** look at where they are:

| Where | Why | What to try |
|-|-|-|
| Around folded cells | Lines near a fold aren't moved into it. | More passes, or mend a border that crosses itself. |
| In a sharp inside corner, or beside a side that leans over the wall | Square edges would cross. | A lower height, or fewer cells along the wall, so that they're wider than they're high. Or round the corner. |
| Next to a corner between two walls that isn't square | One node ends a first edge of both. The lower wall gets it, and the lines nearby may kink. | Square the corner, or make only one side a wall. |
| Along a stretch where lines lean very far | They'd fold as they turned. | More cells leading away from the wall, or split the region so that opposite sides face each other. |
| Almost everywhere on a finely toothed wall | Square edges would cross in every valley, and the lines around each give way. | Fewer cells along each tooth, or a lower height. Or round the valleys. |
| At a wall's end | The side that meets it bends within its first cell. | A lower height. |
| At the tip of a plate with no thickness | The wall turns straight back. | End a block there. |
| On a ring with few, very uneven cells | The blend has its heights, so it's left as it is. | More cells along the wall, or less crowding. |
| On a wall in a seam, after a join | Closing the gap moved the wall. | List its block first, or smooth the joined grid, which mends all but the ends. |

**Meeting a wall on a slanted region can leave nearly flat cells,** with no fold and no miss. A parallelogram that leans by 60 degrees can get a skew of 0.99, so look at `skews` too.

Walls add about as much time as one to ten passes. That's a few percent of most fills, but a grid with straight sides, which needs only one pass, takes two to three times as long. That doesn't cover a blend that's only smoothed because it has walls, such as an elbow with a slanted end. With none, it takes no passes at all.

## Several blocks
| Call | What it does |
|-|-|
| `Mesh.join(blocks, seams, tolerance)` | Joins the sides that the seams name, or fails with a `JoinError`. |
| `mesh.nodes` | Every node, once. |
| `mesh.cells()` | Each cell's four positions in `nodes`, counterclockwise with y upward. |
| `mesh.blocks[i]` | A block's `name`, its joined `grid`, and `node_ids[row][column]`. |

A seam joins two whole sides, which may belong to one block. Their nodes have to be within `tolerance` (a millionth) of the side's length of each other, so give both blocks the same count along it, the same corner angle, and the same crowding or the same wall heights at its ends. A wall may be in a seam. The earlier block's nodes are kept. A join is also refused if the two blocks lie on the same side of their seam, or if closing the gap would fold a cell. Blocks are only compared at their seams, so sides with no seam stay separate, even if they touch or cross.

## What's proved
These hold for every call that returns. They assume that the functions which they mention, such as `is_folded`, return too.

**Filling**
- A region is refused if a count, a crowding, the angle or a point is out of range, if its sides don't meet within the tolerance, or if a wall has one of the faults above. Any other region is filled, unless it's refused for a corner.
- A refusal for a corner names a side and one of its sharp corners. That the corner really has no node to take is only tested.
- In a grid that's filled with an angle, every sharp corner of each side is one of that side's nodes, to the bit. A join may then move it, like any node on a seam.
- A grid has exactly the rows and columns that were asked for, and `grid.walls` holds the heights that were asked for. That its cells get those heights is only tested, so look at `misses`.
- No node of a grid or a mesh is NaN or infinite. This is partly checked on every call: spacing that left its side would panic, and a smoothing move that would end more than 1e63 from 0 isn't made.
- Each border node lies on its side's curve, to within rounding, and the grid's four corners are the curves' ends. Where two curves don't quite meet, the end of one is first moved onto the other's, by no more than the tolerance.
- The order and spacing of a side's nodes are only tested, and so is which way a closed side runs.

**Smoothing,** whether by `smooth` or as part of `fill`, and with walls or without
- It ends, and leaves every border node the same to the bit.
- A fill with more than 50 passes never has more folds than the same fill with 50. If the longer one ends in folds, the two are compared on that call.
- It never increases the number of folded cells. This is checked on every call: the folds are counted after each pass, and after the walls are met, and a result that has more isn't kept. Those that remain may be other cells than before.
- A blend that's recognized as lying between concentric arcs, has no folds and has its walls' heights is left the same to the bit at any number of passes. No grid with a fold, or with a first edge that's more than 2% from its wall's height, is ever left alone for that reason. Recognizing the arcs is only tested.
- Once a grid with walls has had 50 passes, further smoothing only adds to the number of misses if it removes folds. That goes for a joined grid too, and for one that was left as blended. This is checked on every call.

**Reports**
- `misses` lists the wall nodes whose `height` or `angle` is outside the limits above, and no others, each with what `wall_nodes` gives for it. That `height` is the length of the node's first edge. The `angle` is only tested, and so is that no node is listed twice.
- `folded_cells` lists exactly the cells for which `is_folded` is true. That `is_folded` judges a cell rightly is only tested.
- `skews()[row][column]` is that cell's `skew`, which is 1 if it's folded. Its value for a sound cell is only tested.
- `mesh.cells()` lists every cell of every block once, by block, row and column. Its four ids are in `mesh.nodes`. They go counterclockwise around a sound cell, unless the block reports that cell as folded.

**Joining**
- A join is accepted only if the names are distinct and known, no side is in two seams, there are at most 2^32 nodes, and each seam's sides have one count and nodes that face each other within the tolerance. If all that holds, it can only be refused as `would_fold`. If the facing nodes also coincide, it's accepted and moves no node.
- After a join, the two sides of every seam have the same node ids, in the same or the opposite order, and each block's nodes are exactly the ones that its ids refer to. Blocks keep their names, counts, winding and `walls`, though a join can add misses.
- Two nodes share an id only if a chain of seams, and of sides that are a single point, leads from one to the other. That node is exactly where the earliest of those blocks had it. A node on no such side has its own id and doesn't move, and `mesh.nodes` has none that's unused.
- A join that moves a block's nodes folds none of its cells. This is checked on every call.
- If block names are distinct and the seams use only those, a conflict of counts is refused as one. The error has the two sides of such a seam, and their true counts.

These rules use the code's own measures of distance, of how far a side turns and of which way a region winds. Those measures are only tested.

## What's only tested
- That `is_folded` is exact, against whole-number arithmetic. The cases include thin cells, corners that are a few bits from flat, cells far from the origin, and cells whose area is too small for an F64.
- Spacing, blending and skew, against known answers and plain versions.
- Which node moves onto each corner, where the others go and which corners are refused, against a plain version. That a side's nodes stay in order, even with extreme crowding, and that blocks which share a side put its corners on the same nodes and join.
- Which way a side is turned when both ways meet, as they do for a closed one, on generated bodies with wakes and plates, at any size and rotation. Which side keeps its end at a corner.
- That smoothing removes kinks and folds and keeps the crowding, on sample shapes, generated ovals, and generated cavities and ribs with thin layers.
- That the passes themselves keep a grid between concentric arcs close to its blend, on the cylinder, the elbows and generated bends with radial ends.
- That a wall's sides get their heights and one factor, and join if both blocks give them the same.
- That smoothing meets walls, and that the lines are gradual: on an airfoil, a step, a U-bend, elbows and generated channels. Nothing proves that a miss couldn't have been avoided, and near a fold some could.
- That the misses are the ones that a plain version finds from bearings, on generated curves.
- That a join which closes small gaps is accepted if it folds nothing.
- Which error any other refusal gives, and the wording of errors.
- That no call panics, on generated curves that may cross, have no length, or mix the largest and smallest coordinates.

Asking about a cell that's outside the grid panics, as do negative passes and a tolerance that's negative or isn't under 1.
