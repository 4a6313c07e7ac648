import ./blocks { joined }
import ./geometry { distance, point, signed_area }
import ./refusals { message, refusal }
import ./region { Region }
import ./shapes { Scribble, arc, between, mirrored, rectangle, renamed }
import ./spacing { Crowding }

fn block(name: Str, region: Region, columns: Int, rows: Int) -> Block {
  Block { name, grid: Grid.fill(region, columns, rows) }
}

// The edges that only one cell has. A crack between blocks would add to them.
fn open_edges(mesh: Mesh) -> Size {
  var edges = Set<(Size, Size)>()
  for cell in mesh.cells() {
    for i in 0..4 { edges.add((cell[i], cell[(i + 1) % 4])) }
  }

  edges.count(((from, to)) => not edges.has((to, from)))
}

test "two squares become one list of nodes and cells" {
  blocks = [block("west", rectangle(0, 0, 1, 1), 1, 1), block("east", rectangle(1, 0, 1, 1), 1, 1)]
  mesh = Mesh.join(blocks, [Seam("east", :left, "west", :right)])
  expect mesh.nodes
    == [point(0, 0), point(1, 0), point(0, 1), point(1, 1), point(2, 0), point(2, 1)]
  expect mesh.blocks[1].node_ids == [[1, 4], [3, 5]]
  expect mesh.cells() == [[0, 1, 3, 2], [1, 4, 5, 3]]

  expect Mesh.join(blocks, []).nodes.size == 8  // Without a seam, a wall stays between them.
  expect Mesh.join([], []).cells() == []
}

test "a curved seam is exact, however the second block's sides are named" {
  inner = block("inner", between(arc(1.0, 90.0, 0.0), arc(2.0, 90.0, 0.0)), 7, 7)
  var region = between(arc(2.0 + 1e-9, 0.0, 90.0), arc(3.0, 0.0, 90.0))
  if each(false, true) { region = mirrored(region) }
  turns = each(0..4)
  for _ in 0..turns { region = renamed(region) }
  side = [Side.bottom, :left, :top, :right][turns]
  outer = block("outer", region, 7, 7)

  mesh = Mesh.join([inner, outer], [Seam("inner", :top, "outer", side)])
  (ours, theirs) = (mesh.blocks[0].grid.side(:top), mesh.blocks[1].grid.side(side))
  expect ours == theirs or ours == theirs.reversed()
  expect mesh.blocks[0].grid.nodes == inner.grid.nodes
  expect mesh.nodes.size == 8 * 15 and open_edges(mesh) == 6 * 7
  expect mesh.cells().all(cell => signed_area(cell.map(id => mesh.nodes[id])) > 0.0)
}

test "a ring is joined to itself" {
  ring = block("ring", between(arc(1.0, 0.0, 360.0), arc(2.0, 0.0, 360.0)), 12, 3)
  mesh = Mesh.join([ring], [Seam("ring", :left, "ring", :right)])
  expect mesh.blocks[0].grid.side(:left) == mesh.blocks[0].grid.side(:right)
  expect mesh.nodes.size == 12 * 4 and open_edges(mesh) == 24
}

test "a ring that's joined to itself is still left as blended, even if its cut slants" {
  ring = block("ring", between(arc(0.5, 0.0, 360.0), arc(20.0, 45.0, 405.0)), 48, 24)
  joined = Mesh.join([ring], [Seam("ring", :left, "ring", :right)]).blocks[0].grid
  expect joined.nodes != ring.grid.nodes  // The two sides of its cut differ by rounding.

  var smoothed = copy joined
  smoothed.smooth()
  expect smoothed.nodes == joined.nodes
}

test "slices of a disc share one node at its center" {
  slices = List.filled_by(3, i => {
    rim = arc(1.0, 120.0 * F64(i), 120.0 * F64(i + 1))
    block("{i}", between(rim, [point(1e-9 * F64(i), 0)]), 4, 2)
  })

  mesh = Mesh.join(slices, List.filled_by(3, i => Seam("{i}", :right, "{(i + 1) % 3}", :left)))
  expect mesh.nodes.size == 12 * 2 + 1 and open_edges(mesh) == 12
}

test "nodes that lie together stay apart, unless a seam or a pointed side ties them" {
  ring = block("ring", between(arc(1.0, 0.0, 360.0), arc(2.0, 0.0, 360.0)), 12, 3)
  fan = block("fan", between([point(0, 0), point(2, 0)], [point(1, 0.5)]), 4, 2)
  mesh = Mesh.join([ring, fan, Block { ..fan, name: "twin" }], [])
  expect mesh.nodes.size == 13 * 4 + 2 * (5 * 2 + 1)
  expect mesh.blocks.map(it => it.grid.nodes) == [ring, fan, fan].map(it => it.grid.nodes)
}

test "blocks are only compared at their seams" {
  blocks = [
    block("a", rectangle(0, 0, 1, 1), 2, 2),
    block("b", rectangle(1, 0, 1, 1), 2, 2),
    block("across", rectangle(0.5, 0.5, 1, 1), 2, 2),
  ]

  mesh = Mesh.join(blocks, [Seam("a", :right, "b", :left)])
  expect mesh.nodes.size == 24 and mesh.cells().size == 12
}

test "wrong names and conflicting counts are reported ahead of a gap" {
  blocks = [
    block("a", rectangle(0, 0, 1, 1), 2, 2),
    block("b", rectangle(1.5, 0, 1, 1), 2, 2),
    block("c", rectangle(2.5, 0, 1, 1), 2, 3),
  ]

  gapped = Seam("a", :right, "b", :left)
  expect refusal(() => Mesh.join(blocks, [gapped])) is some(:apart(_, _, gap)) and gap == 0.5
  expect message(() => Mesh.join(blocks, [gapped, Seam("b", :right, "c", :left)]))
    == "the right side of b has 2 cells, but the left side of c has 3"
  expect message(() => Mesh.join(blocks, [gapped, Seam("b", :right, "d", :left)]))
    == "no block is named d"
}

fn triangle(base: F64, tip: Point) -> Grid {
  Grid.fill(between([point(0, base), point(2, base)], [tip]), 2, 2)
}

test "two sides that are single points join only if they're equal" {
  lower = triangle(0.0, point(1, 1))
  mesh = joined(lower, :top, triangle(2.0, point(1, 1)), :top)
  expect mesh.nodes.size == 13 and mesh.cells().size == 8
  expect joined(lower, :top, triangle(2.0, point(1.000000000001, 1)), :top) fails :apart(_, _, _)
}

test "a join that would fold a thin cell is refused" {
  floor = block("floor", rectangle(0, 0, 1, 1.0000005), 2, 2)
  layer = Block {
    name: "layer",
    grid: Grid.fill(rectangle(0, 1, 1, 1), 2, 2, Crowding { bottom: 1e7 }),
  }

  expect Mesh.join([floor, layer], [Seam("floor", :top, "layer", :bottom)]) fails :would_fold(
    "layer"
  )
}

test "sides whose nodes are the same are joined with no tolerance, whatever the blocks' shape" (
  scribble: Scribble,
  columns: BlockCells,
  rows: BlockCells,
) {
  // The second block has the first one's top as its bottom, and is folded back over it.
  grid = Grid.fill(scribble.region(), columns, rows)
  upended = grid.with_nodes(grid.nodes.reversed())
  blocks = [Block { name: "a", grid }, Block { name: "b", grid: upended }]
  mesh = Mesh.join(blocks, [Seam("a", :top, "b", :bottom)], tolerance: 0.0)
  expect mesh.blocks.map(it => it.grid.nodes) == [grid.nodes, upended.nodes]
  expect mesh.blocks[0].node_ids[rows] == mesh.blocks[1].node_ids[0]
}

expect "{JoinError.would_fold("wake")}" == "closing the gaps at its seams would fold a cell of wake"

expect "{JoinError.too_many_nodes(1 << 33)}"
  == "the blocks have 8589934592 nodes, and a mesh can number at most 2^32"

type BlockCells = Int where 1 <= it <= 4

test "nine blocks that are each a little off make one sheet, in any order" (
  columns: [BlockCells; 3],
  rows: [BlockCells; 3],
  order: [u8; 9],
  seam_order: [u8; 12],
) {
  var blocks = List<Block>(), seams = List<Seam>()
  for i in List.filled_by(9, i => i).sorted_by(i => order[i]) {
    (x, y) = (i % 3, i / 3)
    region = rectangle(F64(x) + 1e-8 * F64(i), F64(y) - 1e-8 * F64(i), 1, 1)
    blocks.push(block("{i}", region, columns[x], rows[y]))
    if x > 0 { seams.push(Seam("{i}", :left, "{i - 1}", :right)) }
    if y > 0 { seams.push(Seam("{i - 3}", :top, "{i}", :bottom)) }
  }

  mesh =
    Mesh.join(blocks, List.filled_by(12, i => i).sorted_by(i => seam_order[i]).map(i => seams[i]))
  expect mesh.nodes.size == (columns.sum() + 1) * (rows.sum() + 1)
  expect open_edges(mesh) == 2 * (columns.sum() + rows.sum())
  for i, joined in mesh.blocks {
    for row, line in joined.grid.nodes {
      for column, node in line {
        expect node == mesh.nodes[joined.node_ids[row][column]]
        is_inside = 0 < row < joined.grid.rows and 0 < column < joined.grid.columns
        expect distance(node, blocks[i].grid.nodes[row][column])
          <= if is_inside { 0.0 } else { 1e-7 }
      }
    }
  }
}
