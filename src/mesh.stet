// Several blocks with one list of nodes.
import graph { UnionFind }
import ./cell { Quad }
import ./errors { JoinError }
import ./geometry { Point, can_be_node }
import ./grid { Cell, Grid, edge_of }
import ./region { Side, Tolerance, default_tolerance }
import ./seam { Block, Link, Seam, has_cells, has_conflict, has_distinct_names, link, names_only }

// A UnionFind holds the numbers below this.
const max_nodes = 1 << 32

// A number for each of a block's nodes, by row and then column.
type Numbers = List<List<Size>>

// `node_ids[row][column]` is where `grid.nodes[row][column]` is in the mesh's list.
pub data JoinedBlock { name: Text, grid: Grid, node_ids: List<List<Size>> }

pub type Mesh {
  // A node that blocks share is here once.
  pub readonly nodes: List<Point>,
  // These are in the order that they were given.
  pub readonly blocks: List<JoinedBlock>,
}
  claim every node in @nodes { can_be_node(node) }
  claim every block in @blocks { refers_to(block, @nodes) }

// Joins blocks along their seams. The nodes of a seam's two sides have to be within `tolerance`
// times its length of each other, and each pair becomes one node, where the earlier block had it.
pub fn Mesh.join(blocks: [Block], seams: [Seam], tolerance: Tolerance = default_tolerance) -> Mesh
    fails JoinError {
  claim if succeeds { result.blocks.size == blocks.size }
  claim if succeeds {
    every i, block in result.blocks { is_made_from(block, blocks[i], result.nodes) }
  }

  claim if succeeds {
    every seam in seams {
      every a in result.blocks {
        every b in result.blocks {
          if a.name == seam.a.block and b.name == seam.b.block {
            share_side(a, seam.a.side, b, seam.b.side)
          }
        }
      }
    }
  }

  claim if has_distinct_names(blocks)
      and names_only(seams, blocks)
      and has_conflict(seams, blocks) {
    fails :conflicting_counts(_, _, _, _)
  }

  claim if fails :conflicting_counts(a, a_cells, b, b_cells) {
    a_cells != b_cells
      and has_cells(blocks, a, a_cells)
      and has_cells(blocks, b, b_cells)
      and any seam in seams { seam.a == a and seam.b == b }
  }

  links = link(blocks, seams, tolerance)
  count = blocks.sum(block => (block.grid.rows + 1) * (block.grid.columns + 1))
  if count > max_nodes { fail :too_many_nodes(count) }

  (points, numbers) = numbered(blocks)
  (nodes, ids) = without_repeats(points, shared_nodes(blocks, numbers, links).labels(points.size))
  joined = List.filled_by(blocks.size, i => joined_block(blocks[i], numbers[i], ids, nodes))
  for i, block in joined {
    if has_new_fold(blocks[i].grid, block.grid) { fail :would_fold(block.name) }
  }

  // Names are distinct, so each seam's blocks are the ones that its link points to.
  prove every link in links {
    share_side(joined[link.a], link.a_side, joined[link.b], link.b_side)
  }

  Mesh { nodes, blocks: joined }
}

// Lists each cell's four nodes counterclockwise, by block, then row, then column.
pub fn Mesh.cells(self) -> List<[Size; 4]> {
  claim result == @blocks.flat_map(block => cells_in_rows(block, block.grid.rows))
  claim result.size == @blocks.sum(block => block.grid.rows * block.grid.columns)

  var cells = List<[Size; 4]>()
  for at, block in @blocks {
    invariant cells == @blocks[..at].flat_map(done => cells_in_rows(done, done.grid.rows))
    invariant cells.size == @blocks[..at].sum(done => done.grid.rows * done.grid.columns)

    spec earlier = cells
    for row in 0..block.grid.rows {
      invariant cells == earlier + cells_in_rows(block, row)
      invariant cells.size == earlier.size + row * block.grid.columns

      spec below = cells
      (lower, upper) = (block.node_ids[row][..], block.node_ids[row + 1][..])
      for left in 0..block.grid.columns {
        invariant cells == below + range_list(0, left).map(column => corner_ids(block, row, column))

        cells.push(
          if block.grid.is_clockwise {
            [lower[left], upper[left], upper[left + 1], lower[left + 1]]
          } else {
            [lower[left], lower[left + 1], upper[left + 1], upper[left]]
          }
        )
      }
    }
  }

  cells
}

// The nodes that `cells` lists for a cell make the very shape that its block judges. So unless the
// block reports the cell as folded, they go counterclockwise around a convex cell that has an area.
pub proof fn lists_cells_as_judged(mesh: Mesh, block_at: Size, cell: Cell) {
  require block_at < mesh.blocks.size
  require 0 <= cell.row < mesh.blocks[block_at].grid.rows
  require 0 <= cell.column < mesh.blocks[block_at].grid.columns

  spec block = mesh.blocks[block_at]
  spec ids = corner_ids(block, cell.row, cell.column)
  claim every id in ids { id < mesh.nodes.size }
  claim block.grid.is_folded(cell)
    == Quad {
      a: mesh.nodes[ids[0]],
      b: mesh.nodes[ids[1]],
      c: mesh.nodes[ids[2]],
      d: mesh.nodes[ids[3]],
    }.is_folded()
}

// Returns all the blocks' nodes in one list, and where each block's are in it.
fn numbered(blocks: [Block]) -> (List<Point>, List<Numbers>) {
  claim every node in result.0 { can_be_node(node) }
  claim result.1.size == blocks.size
  claim every i, numbers in result.1 { has_shape_of(numbers, blocks[i].grid) }

  var points = List<Point>(), numbers = List<Numbers>()
  for block in blocks {
    (first, width) = (points.size, block.grid.columns + 1)
    numbers.push(List.filled_by(block.grid.rows + 1, row => {
      List.filled_by(width, column => Size(first + row * width + column))
    }))

    for row in block.grid.nodes { points.extend(row) }
  }

  (points, numbers)
}

// Groups the numbers that stand for one node. Where several seams meet at a corner, this reaches
// blocks that have no seam with each other.
fn shared_nodes(blocks: [Block], numbers: [Numbers], links: [Link]) -> UnionFind {
  proved require numbers.size == blocks.size
  proved require every i, table in numbers { has_shape_of(table, blocks[i].grid) }
  proved require every link in links { link.a < blocks.size and link.b < blocks.size }
  claim every link in links { is_paired(result, link, blocks, numbers) }

  var sets = UnionFind.new()

  // A side that's a single point is one node, or else a seam could move just its end.
  for i, block in blocks {
    for side in Side.all {
      points = block.grid.side(side)
      if points.all(point => point == points[0]) {
        edge = edge_of(numbers[i], side)
        for number in edge { _ = sets.union(edge[0], number) }
      }
    }
  }

  for at, link in links {
    invariant every done in links[..at] { is_paired(sets, done, blocks, numbers) }

    theirs = edge_of(numbers[link.b], link.b_side)
    pair_up(
      edit sets,
      edge_of(numbers[link.a], link.a_side),
      if link.is_reversed { theirs.reversed() } else { theirs },
    )
  }

  sets
}

fn pair_up(edit sets: UnionFind, ours: [Size], theirs: [Size]) {
  require ours.size == theirs.size
  claim every i, number in ours { are_together(sets, number, theirs[i]) }
  claim stay_together(old sets, sets)

  for i, number in ours { _ = sets.union(number, theirs[i]) }
}

// `firsts` has the first point that each point is the same node as. This returns those first
// points, and each point's position among them.
fn without_repeats(points: [Point], firsts: [Size]) -> (List<Point>, List<Size>) {
  claim if every at in points { can_be_node(at) } {
    every node in result.0 { can_be_node(node) }
  }

  claim result.1.size == firsts.size
  claim every i in 0..firsts.size {
    every j in 0..firsts.size {
      if firsts[i] == firsts[j] { result.1[i] == result.1[j] }
    }
  }

  var nodes = List<Point>(), ranks = List<Size>()
  for i, first in firsts {
    ranks.push(nodes.size)
    if first == i { nodes.push(points[i]) }
  }

  (nodes, firsts.map(first => ranks[first]))
}

fn joined_block(block: Block, numbers: Numbers, ids: [Size], nodes: [Point]) -> JoinedBlock {
  proved require every node in nodes { can_be_node(node) }
  claim is_made_from(result, block, nodes)
  claim has_shape_of(numbers, block.grid)
  claim every row, line in numbers {
    every column, number in line {
      number < ids.size and result.node_ids[row][column] == ids[number]
    }
  }

  node_ids = numbers.map(row => row.map(number => ids[number]))
  grid = block.grid.with_nodes(node_ids.map(row => row.map(id => nodes[id])))
  JoinedBlock { name: block.name, grid, node_ids }
}

fn has_new_fold(before: Grid, after: Grid) -> Bool {
  after.folded_cells().any(cell => not before.is_folded(cell))
}

spec fn has_shape_of(table: [List<Size>], grid: Grid) -> Bool {
  table.size == grid.rows + 1 and every row in table { row.size == grid.columns + 1 }
}

// A block keeps its name, its counts and its winding.
pub spec fn is_made_from(joined: JoinedBlock, block: Block, nodes: [Point]) -> Bool {
  joined.name == block.name
    and joined.grid.columns == block.grid.columns
    and joined.grid.rows == block.grid.rows
    and joined.grid.is_clockwise == block.grid.is_clockwise
    and refers_to(joined, nodes)
}

// Each of a block's nodes is the one that its id refers to.
pub spec fn refers_to(joined: JoinedBlock, nodes: [Point]) -> Bool {
  has_shape_of(joined.node_ids, joined.grid) and every row, ids in joined.node_ids {
    every column, id in ids {
      id < nodes.size and identical(joined.grid.nodes[row][column], nodes[id])
    }
  }
}

// The cells of a block's first few rows, a row at a time.
pub spec fn cells_in_rows(block: JoinedBlock, rows: Int) -> [[Size; 4]] {
  range_list(0, rows).flat_map(row => {
    range_list(0, block.grid.columns).map(column => corner_ids(block, row, column))
  })
}

// A cell's ids, from its bottom left corner around against the clock.
pub spec fn corner_ids(block: JoinedBlock, row: Int, column: Int) -> [Size; 4] {
  (first, opposite) = (id_of(block, row, column), id_of(block, row + 1, column + 1))
  (in_row, in_column) = (id_of(block, row, column + 1), id_of(block, row + 1, column))
  if block.grid.is_clockwise {
    [first, in_column, opposite, in_row]
  } else {
    [first, in_row, opposite, in_column]
  }
}

spec fn id_of(block: JoinedBlock, row: Int, column: Int) -> Size {
  line = block.node_ids.get(row) else return 0
  line.get(column) else 0
}

// Two sides have the same nodes, in the same order or the opposite one.
pub spec fn share_side(a: JoinedBlock, a_side: Side, b: JoinedBlock, b_side: Side) -> Bool {
  cells = a.grid.cells_along(a_side)
  cells == b.grid.cells_along(b_side)
    and ((every k in 0..=cells { id_at(a, a_side, k) == id_at(b, b_side, k) })
      or every k in 0..=cells { id_at(a, a_side, k) == id_at(b, b_side, cells - k) })
}

spec fn id_at(block: JoinedBlock, side: Side, k: Int) -> Int {
  number_at(block.node_ids, block.grid, side, k)
}

spec fn number_at(table: [List<Size>], grid: Grid, side: Side, k: Int) -> Int {
  table[grid.row_at(side, k)][grid.column_at(side, k)]
}

spec fn is_paired(sets: UnionFind, link: Link, blocks: [Block], numbers: [Numbers]) -> Bool {
  cells = blocks[link.a].grid.cells_along(link.a_side)
  cells == blocks[link.b].grid.cells_along(link.b_side) and every k in 0..=cells {
    are_together(
      sets,
      number_at(numbers[link.a], blocks[link.a].grid, link.a_side, k),
      number_at(
        numbers[link.b],
        blocks[link.b].grid,
        link.b_side,
        if link.is_reversed { cells - k } else { k },
      ),
    )
  }
}

spec fn are_together(sets: UnionFind, a: Int, b: Int) -> Bool {
  sets.smallest_in_set(a) == sets.smallest_in_set(b)
}

spec fn stay_together(before: UnionFind, after: UnionFind) -> Bool {
  every a: Size {
    every b: Size {
      if are_together(before, a, b) { are_together(after, a, b) }
    }
  }
}
