// Which sides of which blocks are to be joined, and whether they can be.
import ./errors { JoinError }
import ./geometry { Point, distance, length }
import ./grid { Grid }
import ./region { Side, Tolerance }

pub data Block { name: Text, grid: Grid }
pub data BlockSide { block: Text, side: Side }

pub BlockSide is Shown {
  fn text(self) -> Text { "the {@side.name} side of {@block}" }
}

// Two sides to be joined. They may run either way, and may belong to one block, as in a ring.
pub data Seam { a: BlockSide, b: BlockSide }

pub fn Seam.new(block: Str, side: Side, other_block: Str, other_side: Side) -> Seam {
  Seam { a: BlockSide { block, side }, b: BlockSide { block: other_block, side: other_side } }
}

// A seam whose sides have been found to match. `a` and `b` are positions in the list of blocks.
pub data Link { a: Size, a_side: Side, b: Size, b_side: Side, is_reversed: Bool }

// Returns a link for each seam.
pub fn link(blocks: [Block], seams: [Seam], tolerance: Tolerance) -> List<Link> fails JoinError {
  claim succeeds == can_be_linked(blocks, seams, tolerance)
  claim if succeeds { has_distinct_names(blocks) and result.size == seams.size }
  claim if succeeds {
    every i, seam in seams { is_link_for(result[i], seam, blocks) }
  }

  claim if has_distinct_names(blocks)
      and names_only(seams, blocks)
      and has_conflict(seams, blocks) {
    fails :conflicting_counts(_, _, _, _)
  }

  claim if fails :conflicting_counts(a, a_cells, b, b_cells) {
    a_cells != b_cells
      and has_cells(blocks, a, a_cells)
      and has_cells(blocks, b, b_cells)
      and any seam in seams { seam.a == a and seam.b == b }
  }

  positions = positions_by_name(blocks)

  // A conflict of counts is reported ahead of any gap, which it may be the cause of.
  links = seams.map(seam => with_equal_counts(blocks, positions, seam))
  var joined = Set<BlockSide>()
  for i, seam in seams {
    invariant joins_each_side_once(seams[..i])
    invariant every side: BlockSide {
      joined.has(side) == any done in seams[..i] { done.a == side or done.b == side }
    }

    invariant every done in links[..i] {
      fits(blocks[done.a].grid, done.a_side, blocks[done.b].grid, done.b_side, tolerance)
    }

    for side in [seam.a, seam.b] {
      if not joined.add(side) { fail :joined_twice(side) }
    }

    check_fit(blocks, seam, links[i], tolerance)
  }

  links
}

fn positions_by_name(blocks: [Block]) -> Map<Text, Size> fails JoinError {
  claim fails == not has_distinct_names(blocks)
  claim if succeeds { is_index_of(result, blocks) }

  var positions = Map<Text, Size>()
  for at, block in blocks {
    invariant is_index_of(positions, blocks[..at])

    if positions.has(block.name) { fail :repeated_name(block.name) }
    positions[block.name] = at
  }

  positions
}

fn with_equal_counts(blocks: [Block], positions: Map<Text, Size>, seam: Seam) -> Link
    fails JoinError {
  claim if succeeds and is_index_of(positions, blocks) { is_link_for(result, seam, blocks) }

  a = positions.get(seam.a.block) else fail :unknown_block(seam.a.block)
  b = positions.get(seam.b.block) else fail :unknown_block(seam.b.block)
  a_cells = blocks[a].grid.cells_along(seam.a.side)
  b_cells = blocks[b].grid.cells_along(seam.b.side)
  if a_cells != b_cells { fail :conflicting_counts(seam.a, a_cells, seam.b, b_cells) }

  // The blocks have to lie on opposite sides of the seam, and that settles which way it runs.
  is_reversed = blocks[a].grid.lies_to_left(seam.a.side) == blocks[b].grid.lies_to_left(seam.b.side)
  Link { a, a_side: seam.a.side, b, b_side: seam.b.side, is_reversed }
}

fn check_fit(blocks: [Block], seam: Seam, link: Link, tolerance: Tolerance) fails JoinError {
  proved require is_link_for(link, seam, blocks)
  claim succeeds
    == fits(blocks[link.a].grid, link.a_side, blocks[link.b].grid, link.b_side, tolerance)

  ours = blocks[link.a].grid.side(link.a_side)
  var theirs = blocks[link.b].grid.side(link.b_side)
  allowed = tolerance * max(length(ours), length(theirs))
  if link.is_reversed { theirs.reverse() }
  if are_near(ours, theirs, allowed) { return }

  // Blocks that match the other way around would cover some ground twice.
  other_way = theirs.reversed()
  if are_near(ours, other_way, allowed) { fail :overlap(seam.a, seam.b) }
  fail :apart(seam.a, seam.b, min(widest_gap(ours, theirs), widest_gap(ours, other_way)))
}

fn are_near(ours: [Point], theirs: [Point], allowed: F64) -> Bool {
  require ours.size == theirs.size

  every i, node in ours { node == theirs[i] or distance(node, theirs[i]) <= allowed }
}

fn widest_gap(ours: [Point], theirs: [Point]) -> F64 {
  require ours.size == theirs.size

  var widest = 0.0
  for i, node in ours { widest = max(widest, distance(node, theirs[i])) }
  widest
}

pub spec fn has_distinct_names(blocks: [Block]) -> Bool {
  every i in 0..blocks.size {
    every j in 0..i { blocks[i].name != blocks[j].name }
  }
}

spec fn is_index_of(positions: Map<Text, Size>, blocks: [Block]) -> Bool {
  (every at, block in blocks { positions.get(block.name) == at })
    and every name, at in positions { at < blocks.size and blocks[at].name == name }
}

pub spec fn is_link_for(link: Link, seam: Seam, blocks: [Block]) -> Bool {
  link.a < blocks.size
    and blocks[link.a].name == seam.a.block
    and link.a_side == seam.a.side
    and link.b < blocks.size
    and blocks[link.b].name == seam.b.block
    and link.b_side == seam.b.side
    and blocks[link.a].grid.cells_along(link.a_side) == blocks[link.b].grid.cells_along(link.b_side)
    and link.is_reversed
      == run_opposite_ways(blocks[link.a].grid, link.a_side, blocks[link.b].grid, link.b_side)
}

// The step along their side that's across the seam from step k along ours.
pub spec fn facing(ours: Grid, our_side: Side, theirs: Grid, their_side: Side, k: Int) -> Int {
  if run_opposite_ways(ours, our_side, theirs, their_side) {
    ours.cells_along(our_side) - k
  } else {
    k
  }
}

// A walk around each of two neighbors, against the clock, goes along their seam in opposite ways.
pub spec fn run_opposite_ways(a: Grid, a_side: Side, b: Grid, b_side: Side) -> Bool {
  runs_against_the_clock(a, a_side) == runs_against_the_clock(b, b_side)
}

spec fn runs_against_the_clock(grid: Grid, side: Side) -> Bool {
  if grid.is_clockwise { side is :top | :left } else { side is :bottom | :right }
}

pub spec fn names_only(seams: [Seam], blocks: [Block]) -> Bool {
  every seam in seams {
    (any block in blocks { block.name == seam.a.block })
      and any block in blocks { block.name == seam.b.block }
  }
}

pub spec fn has_cells(blocks: [Block], side: BlockSide, cells: Int) -> Bool {
  any block in blocks {
    block.name == side.block and block.grid.cells_along(side.side) == cells
  }
}

pub spec fn has_conflict(seams: [Seam], blocks: [Block]) -> Bool {
  any seam in seams {
    any a in blocks {
      any b in blocks {
        a.name == seam.a.block
          and b.name == seam.b.block
          and a.grid.cells_along(seam.a.side) != b.grid.cells_along(seam.b.side)
      }
    }
  }
}

// The seams name the blocks' sides, each at most once, and every seam's two sides match.
pub spec fn can_be_linked(blocks: [Block], seams: [Seam], tolerance: Tolerance) -> Bool {
  has_distinct_names(blocks)
    and names_only(seams, blocks)
    and joins_each_side_once(seams)
    and every seam in seams {
      every a in blocks {
        every b in blocks {
          if a.name == seam.a.block and b.name == seam.b.block {
            fits(a.grid, seam.a.side, b.grid, seam.b.side, tolerance)
          }
        }
      }
    }
}

pub spec fn joins_each_side_once(seams: [Seam]) -> Bool {
  every i, seam in seams {
    seam.a != seam.b and every earlier in seams[..i] {
      earlier.a != seam.a and earlier.a != seam.b and earlier.b != seam.a and earlier.b != seam.b
    }
  }
}

// Two sides have one count, and each node is within the tolerance of the one across the seam.
pub spec fn fits(a: Grid, a_side: Side, b: Grid, b_side: Side, tolerance: Tolerance) -> Bool {
  (ours, theirs) = (a.side(a_side), b.side(b_side))
  allowed = tolerance * max(length(ours), length(theirs))
  ours.size == theirs.size and every k, node in ours {
    across = theirs[facing(a, a_side, b, b_side, k)]
    node == across or distance(node, across) <= allowed
  }
}
