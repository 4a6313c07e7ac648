// The ways that a call is refused.
import ./geometry { Point, max_coordinate }
import ./region { Side }
import ./seam { BlockSide }

pub type FillError =
  | no_cells(Int, Int)        // The columns and rows that were asked for.
  | too_many_nodes(Int, Int)  // The same.
  | bad_crowding(Side)
  | empty_side(Side)
  | bad_point(Side, Int)          // The side, and the position of the point in it.
  | open_corner(Side, Side, F64)  // The two sides, and the distance between their ends.
  | bad_wall_height(Side)
  | wall_without_length(Side)
  | too_few_cells_from_wall(Side, Int)  // The wall, and the cells that lead away from it.
  | wall_too_high(Side, Side)           // The wall, and a side that meets it and is too short.
  | crowded_wall(Side, Side)            // The wall, and the side that there's crowding toward.
  | bad_corner_angle
  | corner_without_node(Side, Point)  // Its nearest node has to stay, or is another corner's.

pub FillError is Shown {
  fn text(self) -> Text {
    match self {
      :no_cells(columns, rows) => "a grid of {columns} columns by {rows} rows has no cells"
      :too_many_nodes(columns, rows) =>
        "a grid of {columns} columns by {rows} rows can't fit in memory"
      :bad_crowding(side) =>
        "the crowding toward the {side.name} side isn't a finite number of 1 or more"
      :empty_side(side) => "the {side.name} side has no points"
      :bad_point(side, at) =>
        "point {at} of the {side.name} side isn't a number within {max_coordinate} of 0"
      :open_corner(a, b, gap) =>
        "the {a.name} and {b.name} sides don't meet: their ends are {gap} apart"
      :bad_wall_height(wall) => "the height of the {wall.name} wall isn't a finite number above 0"
      :wall_without_length(wall) => "the {wall.name} wall has no length"
      :too_few_cells_from_wall(wall, cells) =>
        "the {wall.name} wall needs 3 or more cells leading away from it, but has {cells}"
      :wall_too_high(wall, side) => "the {side.name} side is shorter than its count of cells times the {wall.name} wall's height"
      :crowded_wall(wall, side) => "the {wall.name} wall sets its own spacing, so there can't be crowding toward the {side.name}"
      :bad_corner_angle => "the corner angle isn't above 0 and under 180 degrees"
      :corner_without_node(side, at) =>
        "the {side.name} side has too few nodes near its sharp corner at ({at.x}, {at.y})"
    }
  }
}

pub type JoinError =
  | repeated_name(Text)
  | unknown_block(Text)
  | conflicting_counts(BlockSide, Int, BlockSide, Int)  // Each side, and the cells along it.
  | joined_twice(BlockSide)
  | apart(BlockSide, BlockSide, F64)  // The sides, and the widest gap between their nodes.
  | overlap(BlockSide, BlockSide)
  | would_fold(Text)  // The block's name.
  | too_many_nodes(Int)

pub JoinError is Shown {
  fn text(self) -> Text {
    match self {
      :repeated_name(name) => "two blocks are named {name}"
      :unknown_block(name) => "no block is named {name}"
      :conflicting_counts(a, a_cells, b, b_cells) =>
        "{a} has {a_cells.with_noun("cell", "cells")}, but {b} has {b_cells}"
      :joined_twice(side) => "{side} is joined twice"
      :apart(a, b, gap) => "{a} and {b} have nodes {gap} apart, so their curves, crowding, wall heights or corner angles differ"
      :overlap(a, b) => "{a} and {b} match, but their blocks lie over each other"
      :would_fold(name) => "closing the gaps at its seams would fold a cell of {name}"
      :too_many_nodes(count) => "the blocks have {count} nodes, and a mesh can number at most 2^32"
    }
  }
}
