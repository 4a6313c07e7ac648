// Several blocks with one list of nodes.
import graph { UnionFind }
import ./errors { JoinError }
import ./geometry { Point }
import ./grid { Grid, edge_of }
import ./region { Side, Tolerance, default_tolerance }
import ./seam { Block, Link, Seam, link }

// A UnionFind holds the numbers below this.
const max_nodes = 1 << 32

// A number for each of a block's nodes, by row and then column.
type Numbers = List<List<Size>>

// `node_ids[row][column]` is where `grid.nodes[row][column]` is in the mesh's list.
pub data JoinedBlock { name: Text, grid: Grid, node_ids: List<List<Size>> }

pub type Mesh {
  // A node that blocks share is here once.
  pub readonly nodes: List<Point>,
  // These are in the order that they were given.
  pub readonly blocks: List<JoinedBlock>,
}

// Joins blocks along their seams. The nodes of a seam's two sides have to be within `tolerance`
// times its length of each other, and each pair becomes one node, where the earlier block had it.
pub fn Mesh.join(blocks: [Block], seams: [Seam], tolerance: Tolerance = default_tolerance) -> Mesh
    fails JoinError {
  links = link(blocks, seams, tolerance)
  count = blocks.sum(block => (block.grid.rows + 1) * (block.grid.columns + 1))
  if count > max_nodes { fail :too_many_nodes(count) }

  (points, numbers) = numbered(blocks)
  (nodes, ids) = without_repeats(points, shared_nodes(blocks, numbers, links).labels(points.size))
  joined = List.filled_by(blocks.size, i => joined_block(blocks[i], numbers[i], ids, nodes))
  for i, block in joined {
    if has_new_fold(blocks[i].grid, block.grid) { fail :would_fold(block.name) }
  }

  Mesh { nodes, blocks: joined }
}

// Lists each cell's four nodes counterclockwise, by block, then row, then column.
pub fn Mesh.cells(self) -> List<[Size; 4]> {
  var cells = List<[Size; 4]>()
  for block in @blocks {
    for row in 0..block.grid.rows {
      (lower, upper) = (block.node_ids[row][..], block.node_ids[row + 1][..])
      for left in 0..block.grid.columns {
        cells.push(
          if block.grid.is_clockwise {
            [lower[left], upper[left], upper[left + 1], lower[left + 1]]
          } else {
            [lower[left], lower[left + 1], upper[left + 1], upper[left]]
          }
        )
      }
    }
  }

  cells
}

// Returns all the blocks' nodes in one list, and where each block's are in it.
fn numbered(blocks: [Block]) -> (List<Point>, List<Numbers>) {
  var points = List<Point>(), numbers = List<Numbers>()
  for block in blocks {
    (first, width) = (points.size, block.grid.columns + 1)
    numbers.push(List.filled_by(block.grid.rows + 1, row => {
      List.filled_by(width, column => Size(first + row * width + column))
    }))

    for row in block.grid.nodes { points.extend(row) }
  }

  (points, numbers)
}

// Groups the numbers that stand for one node. Where several seams meet at a corner, this reaches
// blocks that have no seam with each other.
fn shared_nodes(blocks: [Block], numbers: [Numbers], links: [Link]) -> UnionFind {
  var sets = UnionFind.new()

  // A side that's a single point is one node, or else a seam could move just its end.
  for i, block in blocks {
    for side in Side.all {
      points = block.grid.side(side)
      if points.all(point => point == points[0]) {
        edge = edge_of(numbers[i], side)
        for number in edge { _ = sets.union(edge[0], number) }
      }
    }
  }

  for link in links {
    theirs = edge_of(numbers[link.b], link.b_side)
    pair_up(
      edit sets,
      edge_of(numbers[link.a], link.a_side),
      if link.is_reversed { theirs.reversed() } else { theirs },
    )
  }

  sets
}

fn pair_up(edit sets: UnionFind, ours: [Size], theirs: [Size]) {
  require ours.size == theirs.size

  for i, number in ours { _ = sets.union(number, theirs[i]) }
}

// `firsts` has the first point that each point is the same node as. This returns those first
// points, and each point's position among them.
fn without_repeats(points: [Point], firsts: [Size]) -> (List<Point>, List<Size>) {
  var nodes = List<Point>(), ranks = List<Size>()
  for i, first in firsts {
    ranks.push(nodes.size)
    if first == i { nodes.push(points[i]) }
  }

  (nodes, firsts.map(first => ranks[first]))
}

fn joined_block(block: Block, numbers: Numbers, ids: [Size], nodes: [Point]) -> JoinedBlock {
  node_ids = numbers.map(row => row.map(number => ids[number]))
  grid = block.grid.with_nodes(node_ids.map(row => row.map(id => nodes[id])))
  JoinedBlock { name: block.name, grid, node_ids }
}

fn has_new_fold(before: Grid, after: Grid) -> Bool {
  after.folded_cells().any(cell => not before.is_folded(cell))
}
