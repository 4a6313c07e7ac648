// One block of rows and columns.

part coarsening, fitting, kept_lines, misses, regrowing, relaxing, smoothing

import ./arcs { is_best_left_blended }
import ./blend { blend, has_border_on }
import ./cell { Quad }
import ./corners { corners_stay_on_border, has_corners_on_border }
import ./distortion { Quarter, better_place }
import ./errors { FillError }
import ./frame { Frame, is_corner_of, is_usable_input }
import ./geometry { Point, can_be_node, distance, heading, length, mix }
import ./layers { Layers }
import ./region { Region, Side, Tolerance, aligned, default_tolerance, is_clockwise, is_outline_of }
import ./spacing { Crowding }
import ./turn { bisector }
import ./walls { Wall, Walls, neighbors, opposite }

// A cell's place in its grid. Column 0 is at the left, and row 0 is at the bottom.
pub data Cell { column: Int, row: Int }

pub type Grid {
  pub readonly columns: Size,
  pub readonly rows: Size,
  // A node is `nodes[row][column]`. There's one more of each than there is of cells.
  pub readonly nodes: List<List<Point>>,
  // Whether the bottom, right, top and left sides follow one another clockwise, with y upward.
  pub readonly is_clockwise: Bool,
  pub readonly walls: Walls = Walls {},
  // Where the columns and rows of nodes would be if the region were a unit square, and how long
  // each was in the blend. Smoothing aims for edges that are that share of their own line's length,
  // and so it keeps the crowding, even where the lines grow longer as they do around a bend.
  ideal_xs: List<F64>,
  ideal_ys: List<F64>,
  column_lengths: List<F64>,
  row_lengths: List<F64>,
  // Whether the nodes are an unfolded blend between concentric arcs, whose walls have their
  // heights. Smoothing leaves that alone: it has no kinks, and squaring up any slanted cells would
  // change their heights.
  is_left_as_blended: Bool = false,
  // The nodes as smoothing left them, before they were fitted to the walls. It goes on from these,
  // since fitting a grid that's already fitted would bend its lines further each time.
  relaxed: List<List<Point>>? = none,
  // How many of the default number of passes the grid has yet to have. That only matters to walls.
  passes_due: Size = default_passes,
}
  claim @columns >= 1 and @rows >= 1 and @nodes.size == @rows + 1
  claim every row in @nodes { row.size == @columns + 1 }
  // No node is NaN or infinite, or so large that a product of two could be.
  claim every row in @nodes {
    every node in row { can_be_node(node) }
  }
  // So leaving a grid as blended never leaves a fold in it.
  claim if @is_left_as_blended { has_no_folds(@nodes, @columns, @rows, @is_clockwise) }
  // Nor does it leave a wall without its height.
  claim if @is_left_as_blended { has_wall_heights(@nodes, @columns, @rows, @walls) }
  claim @ideal_xs.size == @columns + 1 and @ideal_ys.size == @rows + 1
  claim @column_lengths.size == @columns + 1 and @row_lengths.size == @rows + 1

// Fills a region with `columns` by `rows` cells, and smooths them for up to `passes` passes. Ends
// that are within `tolerance` times the region's perimeter of each other make a corner. A wall that
// can't be met isn't refused, so look at `misses`. Where a side turns by more than `corner_angle`
// degrees, a node is put on the corner.
pub fn Grid.fill(
  region: Region,
  columns: Int,
  rows: Int,
  crowding: Crowding = Crowding {},
  passes: Size = default_passes,
  tolerance: Tolerance = default_tolerance,
  walls: Walls = Walls {},
  corner_angle: F64? = none,
) -> Grid fails FillError {
  claim (succeeds or fails :corner_without_node(_, _))
    == is_usable_input(region, columns, rows, crowding, tolerance, walls, corner_angle)
  claim if fails :corner_without_node(side, at) {
    is_corner_of(region, tolerance, corner_angle, side, at)
  }

  claim if succeeds and corner_angle is some(angle) {
    aligned(region, tolerance) returns drawn
      and has_corners_on_border(result.nodes, columns, rows, drawn, angle)
  }

  claim if succeeds { result.columns == columns and result.rows == rows }
  claim if succeeds { identical(result.walls, walls) }

  claim if succeeds { result.passes_due == max(default_passes - passes, 0) }

  // The border lies on the curves that were given, even after smoothing.
  claim if succeeds {
    any sides: Region {
      is_outline_of(sides, region, tolerance) and has_border_on(result.nodes, columns, rows, sides)
    }
  }

  claim if Frame(region, columns, rows, crowding, tolerance, walls, corner_angle) returns frame
      and Grid.blended(frame) returns blended {
    succeeds and is_smoothed_from(result, blended, passes)
  }

  frame = Frame(region, columns, rows, crowding, tolerance, walls, corner_angle)
  grid = Grid.smoothed_blend(frame, passes)
  prove frame.border.surrounds(grid.nodes)
  prove has_border_on(grid.nodes, columns, rows, frame.sides)
  prove if corner_angle is some(angle) and aligned(region, tolerance) returns drawn {
    has_corners_on_border(grid.nodes, columns, rows, drawn, angle)
  } by {
    if corner_angle is some(angle) and aligned(region, tolerance) returns drawn {
      corners_stay_on_border(grid.nodes, frame.border, drawn, angle)
    }
  }

  grid
}

// The grid that blending gives, before any smoothing.
fn Grid.blended(frame: Frame) -> Grid {
  claim result.columns == frame.columns and result.rows == frame.rows
  claim identical(result.walls, frame.walls) and result.passes_due == default_passes
  claim frame.border.surrounds(result.nodes)
  claim has_border_on(result.nodes, frame.columns, frame.rows, frame.sides)
  claim result.is_left_as_blended
    == (is_best_left_blended(frame.sides, frame.walls)
      and result.folded_cells().is_empty()
      and has_wall_heights(result.nodes, frame.columns, frame.rows, frame.walls))

  nodes = blend(frame.border)
  var grid = Grid {
    columns: frame.columns,
    rows: frame.rows,
    is_clockwise: is_clockwise(frame.sides),
    walls: frame.walls,
    ideal_xs: frame.border.across(),
    ideal_ys: frame.border.up(),
    column_lengths: List.filled_by(
      frame.columns + 1,
      column => length(nodes.map(row => row[column])),
    ),
    row_lengths: nodes.map(row => length(row)),
    nodes,
  }

  if is_best_left_blended(frame.sides, frame.walls) { grid.leave_as_blended_if_sound() }
  grid
}

// How many cells lie along a side.
pub fn Grid.cells_along(self, side: Side) -> Size {
  match side {
    :bottom | :top => @columns
    :left | :right => @rows
  }
}

// A side's nodes, from left to right or from bottom to top.
pub fn Grid.side(self, side: Side) -> List<Point> {
  claim result.size == @cells_along(side) + 1
  claim every k, node in result {
    identical(node, @nodes[@row_at(side, k)][@column_at(side, k)])
  }

  edge_of(@nodes, side)
}

// The row and the column of the node that's k steps along a side.
pub spec fn Grid.row_at(self, side: Side, k: Int) -> Int {
  match side {
    :bottom => 0
    :top => @rows
    :left | :right => k
  }
}

pub spec fn Grid.column_at(self, side: Side, k: Int) -> Int {
  match side {
    :left => 0
    :right => @columns
    :bottom | :top => k
  }
}

// The same grid with its nodes in other places.
internal fn Grid.with_nodes(self, take nodes: List<List<Point>>) -> Grid {
  require nodes.size == @rows + 1, nodes.all(row => row.size == @columns + 1)
  proved require every row in nodes {
    every node in row { can_be_node(node) }
  }

  claim has_had_same_passes(result, self)

  has_barely_moved = @is_left_as_blended and @has_nearly(nodes)
  var grid = Grid { ..self, is_left_as_blended: false, nodes }
  if has_barely_moved and grid.misses().size <= @misses().size { grid.leave_as_blended_if_sound() }
  grid
}

// Whether each node has barely moved from this grid's own, as when a ring's cut is closed.
fn Grid.has_nearly(self, nodes: [List<Point>]) -> Bool {
  every row, line in nodes {
    every column, node in line {
      distance(node, @nodes[row][column])
        <= default_tolerance * max(@row_lengths[row], @column_lengths[column])
    }
  }
}

// Marks the grid as one that smoothing leaves alone, unless it has a fold or misses a height.
fn Grid.leave_as_blended_if_sound(edit self) {
  claim @is_left_as_blended
    == ((old self).folded_cells().is_empty() and has_wall_heights(@nodes, @columns, @rows, @walls))
  claim identical(self, Grid { ..old self, is_left_as_blended: @is_left_as_blended })

  @is_left_as_blended = @folded_cells().is_empty() and Side.all.all(side => @has_height_on(side))
}

// Moves an inner node, unless the place is out of range, and returns whether it did. Every step of
// smoothing moves nodes by this, so a grid that's been changed can't pass for a blend.
inline fn Grid.move_node(edit self, column: Int, row: Int, place: Point) -> Bool {
  if not can_be_node(place) { return false }
  @is_left_as_blended = false
  @nodes[row][column] = place
  true
}

// The items along one side of a table that's laid out as a grid's nodes are.
internal fn edge_of<T: Copy>(table: [List<T>], side: Side) -> List<T> {
  match side {
    :bottom => copy table[0]
    :right => table.map(row => row[row.size - 1])
    :top => copy table[table.size - 1]
    :left => table.map(row => row[0])
  }
}

// A cell's skew is 0 if its corners are right angles, 0.5 if the worst is 45 or 135 degrees, and 1
// if it's folded or has a flat corner.
pub fn Grid.skew(self, cell: Cell) -> F64 {
  require 0 <= cell.column < @columns, 0 <= cell.row < @rows
  claim if @is_folded(cell) { result == 1.0 }

  @quad(cell).skew()
}

// Returns every cell's skew, as `skews[row][column]`.
pub fn Grid.skews(self) -> List<List<F64>> {
  claim result.size == @rows
  claim every row in result { row.size == @columns }
  claim every row, line in result {
    every column, skew in line { identical(skew, @skew(Cell { column, row })) }
  }

  List.filled_by(@rows, row => List.filled_by(@columns, column => @skew(Cell { column, row })))
}

// Whether a cell is inside out, crossed or concave, or has no area.
pub fn Grid.is_folded(self, cell: Cell) -> Bool {
  require 0 <= cell.column < @columns, 0 <= cell.row < @rows

  @quad(cell).is_folded()
}

// Lists the folded cells, a row at a time.
pub fn Grid.folded_cells(self) -> List<Cell> {
  claim every cell: Cell {
    result.has(cell) == (0 <= cell.column < @columns and 0 <= cell.row < @rows and @is_folded(cell))
  }

  claim result.is_empty() == has_no_folds(@nodes, @columns, @rows, @is_clockwise)

  var folded = List<Cell>()
  for row in 0..@rows {
    invariant folded.is_empty() == has_no_folds(@nodes, @columns, row, @is_clockwise)

    for column in 0..@columns {
      invariant @lists_folds_before(folded, row, column)
      invariant folded.is_empty()
        == (has_no_folds(@nodes, @columns, row, @is_clockwise)
          and every done in 0..column { not @is_folded(Cell { column: done, row }) })

      if @is_folded(Cell { column, row }) { folded.push(Cell { column, row }) }
    }
  }

  folded
}

spec fn Grid.lists_folds_before(self, folded: [Cell], row: Int, column: Int) -> Bool {
  every cell: Cell {
    is_done = cell.row < row or (cell.row == row and cell.column < column)
    folded.has(cell)
      == (0 <= cell.column < @columns and 0 <= cell.row < @rows and is_done and @is_folded(cell))
  }
}

fn Grid.quad(self, cell: Cell) -> Quad {
  require 0 <= cell.column < @columns, 0 <= cell.row < @rows

  quad_at(@nodes, cell, @is_clockwise)
}

fn quad_at(nodes: [List<Point>], cell: Cell, is_clockwise: Bool) -> Quad {
  lower = nodes[cell.row]
  upper = nodes[cell.row + 1]
  (left, right) = (cell.column, cell.column + 1)
  if is_clockwise {
    Quad { a: lower[left], b: upper[left], c: upper[right], d: lower[right] }
  } else {
    Quad { a: lower[left], b: lower[right], c: upper[right], d: upper[left] }
  }
}

spec fn has_no_folds(nodes: [List<Point>], columns: Size, rows: Size, is_clockwise: Bool) -> Bool {
  every row in 0..rows {
    every column in 0..columns {
      not quad_at(nodes, Cell { column, row }, is_clockwise).is_folded()
    }
  }
}

pub spec fn has_had_same_passes(a: Grid, b: Grid) -> Bool { a.passes_due == b.passes_due }
