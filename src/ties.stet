// Terms for claims about a join: which of the blocks' nodes it's meant to make into one.
import ./geometry { Point, point }
import ./grid { Grid }
import ./region { Side }
import ./seam { Block, Seam, facing }

// One node of one block, which is named by its position in the list of blocks.
pub spec data Place { block: Int, row: Int, column: Int }

pub spec data Group { places: [Place] }

pub spec fn is_place(blocks: [Block], at: Place) -> Bool {
  0 <= at.block < blocks.size
    and 0 <= at.row <= blocks[at.block].grid.rows
    and 0 <= at.column <= blocks[at.block].grid.columns
}

pub spec fn node_at(blocks: [Block], at: Place) -> Point {
  if is_place(blocks, at) { blocks[at.block].grid.nodes[at.row][at.column] } else { point(0, 0) }
}

// The place that's k steps along a side of a block.
pub spec fn along(block: Int, grid: Grid, side: Side, k: Int) -> Place {
  Place { block, row: grid.row_at(side, k), column: grid.column_at(side, k) }
}

pub spec fn is_point(grid: Grid, side: Side) -> Bool {
  every k in 0..=grid.cells_along(side) {
    grid.nodes[grid.row_at(side, k)][grid.column_at(side, k)]
      == grid.nodes[grid.row_at(side, 0)][grid.column_at(side, 0)]
  }
}

// The node isn't on a side that a seam names, or on one that's a single point.
pub spec fn is_untied(at: Place, blocks: [Block], seams: [Seam]) -> Bool {
  is_place(blocks, at) and every side: Side {
    block = blocks[at.block]
    if is_on(at, block.grid, side) {
      not is_point(block.grid, side) and every seam in seams {
        not (seam.a.block == block.name and seam.a.side == side)
          and not (seam.b.block == block.name and seam.b.side == side)
      }
    }
  }
}

spec fn is_on(at: Place, grid: Grid, side: Side) -> Bool {
  match side {
    :bottom => at.row == 0
    :right => at.column == grid.columns
    :top => at.row == grid.rows
    :left => at.column == 0
  }
}

// Nothing ties a node that's in the group to one that isn't. Two nodes are tied if they face each
// other across a seam, or if they're on a side that's a single point.
pub spec fn is_closed(group: Group, blocks: [Block], seams: [Seam]) -> Bool {
  keeps_points(group, blocks) and every seam in seams {
    every a in 0..blocks.size {
      every b in 0..blocks.size {
        if blocks[a].name == seam.a.block and blocks[b].name == seam.b.block {
          keeps_seam(group, blocks, a, seam.a.side, b, seam.b.side)
        }
      }
    }
  }
}

pub spec fn keeps_points(group: Group, blocks: [Block]) -> Bool {
  every i, block in blocks {
    every side: Side {
      if is_point(block.grid, side) {
        every k in 0..=block.grid.cells_along(side) {
          group.places.has(along(i, block.grid, side, 0))
            == group.places.has(along(i, block.grid, side, k))
        }
      }
    }
  }
}

pub spec fn keeps_seam(
  group: Group,
  blocks: [Block],
  a: Int,
  a_side: Side,
  b: Int,
  b_side: Side,
) -> Bool {
  require 0 <= a < blocks.size, 0 <= b < blocks.size

  (ours, theirs) = (blocks[a].grid, blocks[b].grid)
  every k in 0..=ours.cells_along(a_side) {
    group.places.has(along(a, ours, a_side, k))
      == group.places.has(along(b, theirs, b_side, facing(ours, a_side, theirs, b_side, k)))
  }
}

// Every two nodes that face each other across a seam are already at one point.
pub spec fn has_no_gaps(blocks: [Block], seams: [Seam]) -> Bool {
  every seam in seams {
    every a, ours in blocks {
      every b, theirs in blocks {
        if ours.name == seam.a.block and theirs.name == seam.b.block {
          ours.grid.cells_along(seam.a.side) == theirs.grid.cells_along(seam.b.side)
            and every k in 0..=ours.grid.cells_along(seam.a.side) {
              across = facing(ours.grid, seam.a.side, theirs.grid, seam.b.side, k)
              node_at(blocks, along(a, ours.grid, seam.a.side, k))
                == node_at(blocks, along(b, theirs.grid, seam.b.side, across))
            }
        }
      }
    }
  }
}
