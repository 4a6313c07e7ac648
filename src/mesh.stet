// Several blocks with one list of nodes.

part proofs/merging

import graph { UnionFind }
import ./cell { Quad }
import ./errors { JoinError }
import ./geometry { Point, can_be_node }
import ./grid { Cell, Grid, edge_of, has_had_same_passes }
import ./region { Side, Tolerance, default_tolerance }
import ./seam {
  Block, Link, Seam, can_be_linked, has_cells, has_conflict, has_distinct_names, link, names_only,
  run_opposite_ways,
}
import ./ties {
  Group, Place, along, has_no_gaps, is_closed, is_place, is_point, is_untied, keeps_points,
  keeps_seam, node_at,
}

// A UnionFind holds the numbers below this.
const max_nodes = 1 << 32

// A number for each of a block's nodes, by row and then column.
type Numbers = List<List<Size>>

// All the blocks' nodes in one list, and where each block's are in it.
type Numbering { points: List<Point>, numbers: List<Numbers>, places: ProofOnly<List<Place>> }

// `node_ids[row][column]` is where `grid.nodes[row][column]` is in the mesh's list.
pub data JoinedBlock { name: Text, grid: Grid, node_ids: List<List<Size>> }

pub type Mesh {
  // A node that blocks share is here once.
  pub readonly nodes: List<Point>,
  // These are in the order that they were given.
  pub readonly blocks: List<JoinedBlock>,
}
  claim every node in @nodes { can_be_node(node) }
  claim every block in @blocks { refers_to(block, @nodes) }

// Joins blocks along their seams. The nodes of a seam's two sides have to be within `tolerance`
// times its length of each other, and each pair becomes one node, where the earlier block had it.
pub fn Mesh.join(blocks: [Block], seams: [Seam], tolerance: Tolerance = default_tolerance) -> Mesh
    fails JoinError {
  claim if succeeds { result.blocks.size == blocks.size }
  claim if succeeds {
    every i, block in result.blocks { is_made_from(block, blocks[i], result.nodes) }
  }

  claim if succeeds {
    every seam in seams {
      every a in result.blocks {
        every b in result.blocks {
          if a.name == seam.a.block and b.name == seam.b.block {
            share_side(a, seam.a.side, b, seam.b.side)
          }
        }
      }
    }
  }

  claim if succeeds { merges_only_tied_nodes(result, blocks, seams) }
  claim if succeeds { keeps_earliest_nodes(result, blocks) }
  claim if succeeds { leaves_other_nodes(result, blocks, seams) } by {
    untied_nodes_are_left(result, blocks, seams)
  }

  // Sides are joined if they match, and only then, unless closing a gap would fold a cell.
  spec can_be_joined = can_be_linked(blocks, seams, tolerance) and node_count(blocks) <= 1 << 32
  claim can_be_joined == (succeeds or fails :would_fold(_))
  claim if can_be_joined and has_no_gaps(blocks, seams) {
    succeeds and moves_nothing(result, blocks)
  }

  claim if succeeds {
    every i, block in result.blocks {
      block.grid.nodes == blocks[i].grid.nodes or adds_no_fold(blocks[i].grid, block.grid)
    }
  }

  claim if has_distinct_names(blocks)
      and names_only(seams, blocks)
      and has_conflict(seams, blocks) {
    fails :conflicting_counts(_, _, _, _)
  }

  claim if fails :conflicting_counts(a, a_cells, b, b_cells) {
    a_cells != b_cells
      and has_cells(blocks, a, a_cells)
      and has_cells(blocks, b, b_cells)
      and any seam in seams { seam.a == a and seam.b == b }
  }

  links = link(blocks, seams, tolerance)
  count = blocks.sum(block => (block.grid.rows + 1) * (block.grid.columns + 1))
  if count > max_nodes { fail :too_many_nodes(count) }

  mesh = merged(blocks, links)
  prove merges_only_tied_nodes(mesh, blocks, seams) by {
    prove every group: Group {
      if is_closed(group, blocks, seams) { keeps_links(group, blocks, links) }
    }
  }

  prove if has_no_gaps(blocks, seams) { moves_nothing(mesh, blocks) } by {
    no_gaps_move_nothing(mesh, blocks, seams)
  }

  for i, block in mesh.blocks {
    if has_new_fold(blocks[i].grid, block.grid) { fail :would_fold(block.name) }
  }

  mesh
}

fn merged(blocks: [Block], links: [Link]) -> Mesh {
  proved require every link in links { is_sound(link, blocks) }
  claim result.blocks.size == blocks.size
  claim every i, block in result.blocks { is_made_from(block, blocks[i], result.nodes) }
  claim every link in links {
    share_side(result.blocks[link.a], link.a_side, result.blocks[link.b], link.b_side)
  }

  claim every group: Group {
    if keeps_links(group, blocks, links) { has_own_ids(group, result, blocks) }
  }

  claim keeps_earliest_nodes(result, blocks)

  all = numbered(blocks)
  firsts = shared_nodes(blocks, all, links).labels(all.points.size)
  (nodes, ids) = without_repeats(all.points, firsts)
  joined = List.filled_by(blocks.size, i => joined_block(blocks[i], all.numbers[i], ids, nodes))
  mesh = Mesh { nodes, blocks: joined }
  prove every at: Place {
    if is_place(blocks, at) { mesh.id_for(at) == ids[number_for(all.numbers, at)] }
  }

  mesh
}

// Lists each cell's four nodes counterclockwise, by block, then row, then column.
pub fn Mesh.cells(self) -> List<[Size; 4]> {
  claim result == @blocks.flat_map(block => cells_in_rows(block, block.grid.rows))
  claim result.size == @blocks.sum(block => block.grid.rows * block.grid.columns)

  var cells = List<[Size; 4]>()
  for block in @blocks {
    spec earlier = cells
    for row in 0..block.grid.rows {
      invariant cells == earlier + cells_in_rows(block, row)
      invariant cells.size == earlier.size + row * block.grid.columns

      spec below = cells
      (lower, upper) = (block.node_ids[row][..], block.node_ids[row + 1][..])
      for left in 0..block.grid.columns {
        invariant cells == below + range_list(0, left).map(column => corner_ids(block, row, column))

        cells.push(
          if block.grid.is_clockwise {
            [lower[left], upper[left], upper[left + 1], lower[left + 1]]
          } else {
            [lower[left], lower[left + 1], upper[left + 1], upper[left]]
          }
        )
      }
    }
  }

  cells
}

// The nodes that `cells` lists for a cell make the very shape that its block judges. So unless the
// block reports the cell as folded, they go counterclockwise around a convex cell that has an area.
pub proof fn lists_cells_as_judged(mesh: Mesh, block_at: Size, cell: Cell) {
  require block_at < mesh.blocks.size
  require 0 <= cell.row < mesh.blocks[block_at].grid.rows
  require 0 <= cell.column < mesh.blocks[block_at].grid.columns

  spec block = mesh.blocks[block_at]
  spec ids = corner_ids(block, cell.row, cell.column)
  claim every id in ids { id < mesh.nodes.size }
  claim block.grid.is_folded(cell)
    == Quad {
      a: mesh.nodes[ids[0]],
      b: mesh.nodes[ids[1]],
      c: mesh.nodes[ids[2]],
      d: mesh.nodes[ids[3]],
    }.is_folded()
}

fn numbered(blocks: [Block]) -> Numbering {
  claim every node in result.points { can_be_node(node) }
  claim is_numbering(result, blocks)

  var all = Numbering { points: [], numbers: [], places: proof_only([]) }
  for at, block in blocks {
    // The blocks so far have a number for each node, and no two are the same.
    invariant all.numbers.size == at and is_one_to_one(all, blocks)
    invariant every i, table in all.numbers { has_shape_of(table, blocks[i].grid) }

    all.numbers.push([])
    for row in 0..block.grid.rows + 1 {
      // So do this block's rows so far.
      invariant all.numbers.size == at + 1 and is_one_to_one(all, blocks)
      invariant every i in 0..at { has_shape_of(all.numbers[i], blocks[i].grid) }
      invariant every line in all.numbers[at] { line.size == block.grid.columns + 1 }

      all.add_row(blocks, at, row)
    }
  }

  all
}

fn Numbering.add_row(edit self, blocks: [Block], block: Size, row: Size) {
  proved require block < blocks.size, row <= blocks[block].grid.rows, is_one_to_one(self, blocks)
  proved require @numbers.size == block + 1, @numbers[block].size == row
  claim is_one_to_one(self, blocks)
  claim @numbers.size == block + 1 and @numbers[..block] == (old @numbers)[..block]
  claim @numbers[block].size == row + 1 and @numbers[block][..row] == (old @numbers)[block]
  claim @numbers[block][row].size == blocks[block].grid.columns + 1

  (first, line) = (@points.size, blocks[block].grid.nodes[row][..])
  @numbers[block].push(List.filled_by(line.size, column => Size(first + column)))
  @points.extend(line)
  @places =
    proof_only(@places + range_list(0, line.size).map(column => Place { block, row, column }))
}

// Groups the numbers that stand for one node. Where several seams meet at a corner, this reaches
// blocks that have no seam with each other.
fn shared_nodes(blocks: [Block], all: Numbering, links: [Link]) -> UnionFind {
  proved require is_numbering(all, blocks)
  proved require every link in links { is_sound(link, blocks) }
  claim every link in links { is_paired(result, link, blocks, all.numbers) }
  claim every group: Group {
    if keeps_links(group, blocks, links) { stays_apart(group, result, all.places) }
  }

  var sets = UnionFind.new()

  // A side that's a single point is one node, or else a seam could move just its end.
  for i, block in blocks {
    for side in Side.all {
      points = block.grid.side(side)
      if points.all(point => point == points[0]) {
        prove is_point(block.grid, side)
        edge = numbers_along(blocks, all, i, side)
        pair_up(edit sets, List.filled(edge.size, edge[0]), edge, all.places)
      }
    }
  }

  for at, link in links {
    invariant every done in links[..at] { is_paired(sets, done, blocks, all.numbers) }
    invariant every group: Group {
      if keeps_links(group, blocks, links) { stays_apart(group, sets, all.places) }
    }

    ours = numbers_along(blocks, all, link.a, link.a_side)
    var theirs = numbers_along(blocks, all, link.b, link.b_side)
    if link.is_reversed { theirs.reverse() }
    pair_up(edit sets, ours, theirs, all.places)
  }

  sets
}

fn numbers_along(blocks: [Block], all: Numbering, block: Size, side: Side) -> List<Size> {
  proved require is_numbering(all, blocks), block < blocks.size
  spec grid = blocks[block].grid
  claim result.size == grid.cells_along(side) + 1
  claim every k, number in result {
    number == number_at(all.numbers[block], grid, side, k)
      and number < all.places.size
      and all.places[number] == along(block, grid, side, k)
  }

  edge_of(all.numbers[block], side)
}

fn pair_up(edit sets: UnionFind, ours: [Size], theirs: [Size], places: ProofOnly<List<Place>>) {
  require ours.size == theirs.size
  proved require every i, number in ours { number < places.size and theirs[i] < places.size }
  claim every i, number in ours { are_together(sets, number, theirs[i]) }
  claim stay_together(old sets, sets)
  claim every group: Group {
    if stays_apart(group, old sets, places) and keeps_pairs(group, ours, theirs, places) {
      stays_apart(group, sets, places)
    }
  }

  for i, number in ours { _ = sets.union(number, theirs[i]) }
}

// `firsts` has the first point that each point is the same node as. This returns those first
// points, and each point's position among them.
fn without_repeats(points: [Point], firsts: [Size]) -> (List<Point>, List<Size>) {
  proved require points.size == firsts.size
  proved require every i, first in firsts { first <= i and firsts[first] == first }
  claim if every at in points { can_be_node(at) } {
    every node in result.0 { can_be_node(node) }
  }

  claim result.1.size == firsts.size
  claim every i in 0..firsts.size {
    every j in 0..firsts.size { (firsts[i] == firsts[j]) == (result.1[i] == result.1[j]) }
  }

  claim every i, id in result.1 {
    id < result.0.size and identical(result.0[id], points[firsts[i]])
  }

  claim every id in 0..result.0.size {
    any i in 0..firsts.size { result.1[i] == id }
  }

  var nodes = List<Point>(), ranks = List<Size>()
  spec var sources: [Int] = []
  for i, first in firsts {
    invariant ranks.size == i and sources.size == nodes.size
    invariant every id, source in sources {
      0 <= source < i
        and firsts[source] == source
        and ranks[source] == id
        and identical(nodes[id], points[source])
    }

    invariant every done in 0..i {
      if firsts[done] == done { ranks[done] < nodes.size and sources[ranks[done]] == done }
    }

    ranks.push(nodes.size)
    if first == i {
      nodes.push(points[i])
      spec sources += [i]
    }
  }

  ids = firsts.map(first => ranks[first])
  (nodes, ids)
}

fn joined_block(block: Block, numbers: Numbers, ids: [Size], nodes: [Point]) -> JoinedBlock {
  proved require every node in nodes { can_be_node(node) }
  claim is_made_from(result, block, nodes)
  claim has_shape_of(numbers, block.grid)
  claim every row, line in numbers {
    every column, number in line {
      number < ids.size and result.node_ids[row][column] == ids[number]
    }
  }

  node_ids = numbers.map(row => row.map(number => ids[number]))
  grid = block.grid.with_nodes(node_ids.map(row => row.map(id => nodes[id])))
  JoinedBlock { name: block.name, grid, node_ids }
}

fn has_new_fold(before: Grid, after: Grid) -> Bool {
  after.nodes != before.nodes and after.folded_cells().any(cell => not before.is_folded(cell))
}

spec fn has_shape_of(table: [List<Size>], grid: Grid) -> Bool {
  table.size == grid.rows + 1 and every row in table { row.size == grid.columns + 1 }
}

// A block keeps its name, its counts, its winding, its walls and the passes that it's had.
pub spec fn is_made_from(joined: JoinedBlock, block: Block, nodes: [Point]) -> Bool {
  joined.name == block.name
    and joined.grid.columns == block.grid.columns
    and joined.grid.rows == block.grid.rows
    and joined.grid.is_clockwise == block.grid.is_clockwise
    and identical(joined.grid.walls, block.grid.walls)
    and has_had_same_passes(joined.grid, block.grid)
    and refers_to(joined, nodes)
}

// Each of a block's nodes is the one that its id refers to.
pub spec fn refers_to(joined: JoinedBlock, nodes: [Point]) -> Bool {
  has_shape_of(joined.node_ids, joined.grid) and every row, ids in joined.node_ids {
    every column, id in ids {
      id < nodes.size and identical(joined.grid.nodes[row][column], nodes[id])
    }
  }
}

// The cells of a block's first few rows, a row at a time.
pub spec fn cells_in_rows(block: JoinedBlock, rows: Int) -> [[Size; 4]] {
  range_list(0, rows).flat_map(row => {
    range_list(0, block.grid.columns).map(column => corner_ids(block, row, column))
  })
}

// A cell's ids, from its bottom left corner around against the clock.
pub spec fn corner_ids(block: JoinedBlock, row: Int, column: Int) -> [Size; 4] {
  (first, opposite) = (id_of(block, row, column), id_of(block, row + 1, column + 1))
  (in_row, in_column) = (id_of(block, row, column + 1), id_of(block, row + 1, column))
  if block.grid.is_clockwise {
    [first, in_column, opposite, in_row]
  } else {
    [first, in_row, opposite, in_column]
  }
}

spec fn id_of(block: JoinedBlock, row: Int, column: Int) -> Size {
  line = block.node_ids.get(row) else return 0
  line.get(column) else 0
}

// Two sides have the same nodes, in the same order or the opposite one.
pub spec fn share_side(a: JoinedBlock, a_side: Side, b: JoinedBlock, b_side: Side) -> Bool {
  cells = a.grid.cells_along(a_side)
  cells == b.grid.cells_along(b_side)
    and ((every k in 0..=cells { id_at(a, a_side, k) == id_at(b, b_side, k) })
      or every k in 0..=cells { id_at(a, a_side, k) == id_at(b, b_side, cells - k) })
}

spec fn id_at(block: JoinedBlock, side: Side, k: Int) -> Int {
  number_at(block.node_ids, block.grid, side, k)
}

spec fn number_at(table: [List<Size>], grid: Grid, side: Side, k: Int) -> Int {
  table[grid.row_at(side, k)][grid.column_at(side, k)]
}

// Two nodes only get one id if a chain of ties leads from one to the other.
pub spec fn merges_only_tied_nodes(mesh: Mesh, blocks: [Block], seams: [Seam]) -> Bool {
  every group: Group {
    if is_closed(group, blocks, seams) { has_own_ids(group, mesh, blocks) }
  }
}

spec fn has_own_ids(group: Group, mesh: Mesh, blocks: [Block]) -> Bool {
  every a: Place {
    every b: Place {
      if is_place(blocks, a) and is_place(blocks, b) and mesh.id_for(a) == mesh.id_for(b) {
        group.places.has(a) == group.places.has(b)
      }
    }
  }
}

// Each of the mesh's nodes is used, and is exactly where the earliest block that uses it had it.
pub spec fn keeps_earliest_nodes(mesh: Mesh, blocks: [Block]) -> Bool {
  every id, node in mesh.nodes {
    any source: Place {
      is_source(source, id, mesh, blocks) and identical(node, node_at(blocks, source))
    }
  }
}

// A node that's on no seam, and on no side that's a single point, has its own id and hasn't moved.
pub spec fn leaves_other_nodes(mesh: Mesh, blocks: [Block], seams: [Seam]) -> Bool {
  every at: Place {
    if is_untied(at, blocks, seams) { is_left_alone(at, mesh, blocks) }
  }
}

spec fn is_left_alone(at: Place, mesh: Mesh, blocks: [Block]) -> Bool {
  mesh.id_for(at) < mesh.nodes.size
    and identical(mesh.nodes[mesh.id_for(at)], node_at(blocks, at))
    and every other: Place {
      if is_place(blocks, other) and other != at { mesh.id_for(other) != mesh.id_for(at) }
    }
}

spec fn is_source(source: Place, id: Int, mesh: Mesh, blocks: [Block]) -> Bool {
  is_place(blocks, source) and mesh.id_for(source) == id and every at: Place {
    if is_place(blocks, at) and mesh.id_for(at) == id { source.block <= at.block }
  }
}

spec fn Mesh.id_for(self, at: Place) -> Size {
  block = @blocks.get(at.block) else return 0
  id_of(block, at.row, at.column)
}

pub spec fn moves_nothing(mesh: Mesh, blocks: [Block]) -> Bool {
  mesh.blocks.size == blocks.size
    and every i, block in blocks { mesh.blocks[i].grid.nodes == block.grid.nodes }
}

pub spec fn node_count(blocks: [Block]) -> Int {
  blocks.sum(block => (block.grid.rows + 1) * (block.grid.columns + 1))
}

pub spec fn adds_no_fold(before: Grid, after: Grid) -> Bool {
  before.columns == after.columns and before.rows == after.rows and every row in 0..after.rows {
    every column in 0..after.columns {
      if after.is_folded(Cell { column, row }) { before.is_folded(Cell { column, row }) }
    }
  }
}
