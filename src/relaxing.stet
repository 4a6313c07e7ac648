// Relaxes a grid's inner nodes, to take out the kinks and folds that blending leaves.
part of grid

// Makes the passes, and returns the number of folds that are left. It stops early once no node
// moves. A folded grid is first untangled at a coarser size.
fn Grid.relax(edit self, passes: Size) -> Size {
  claim has_only_moved_inside(self, old self)
  claim result == @folded_cells().size <= (old self).folded_cells().size
  claim terminates
  decreases @columns + @rows

  var fewest = @folded_cells().size
  if fewest > 0 and max(@columns, @rows) > coarsest {
    var coarse = @coarsened()

    // allow(deep-input): each level halves the counts, so there are fewer than 48.
    _ = coarse.relax(passes)
    guided = @following(coarse)
    folds = guided.folded_cells().size
    if folds < fewest {
      self = guided
      fewest = folds
    }
  }

  // A tangle may have to spread before it clears, so the work is done on a copy.
  var trial = copy self
  for _ in 0..passes {
    invariant has_only_moved_inside(self, old self) and has_only_moved_inside(trial, old self)
    invariant fewest == @folded_cells().size and fewest <= (old self).folded_cells().size

    if not trial.relax_once() { break }
    folds = trial.folded_cells().size
    if folds <= fewest {
      self = copy trial
      fewest = folds
    }
  }

  fewest
}

// Makes one pass, and returns whether any node moved.
fn Grid.relax_once(edit self) -> Bool {
  claim has_only_moved_inside(self, old self)

  var has_moved = false
  for row in 1..@rows {
    for column in 1..@columns {
      quarters = [
        @quarter(column, row, column - 1, row - 1),
        @quarter(column, row, column + 1, row - 1),
        @quarter(column, row, column - 1, row + 1),
        @quarter(column, row, column + 1, row + 1),
      ]

      place = better_place(@nodes[row][column], quarters) else continue
      if @move_node(column, row, place) { has_moved = true }
    }
  }

  has_moved
}

// The cell that lies between a node and one of its diagonal neighbors.
inline fn Grid.quarter(self, column: Int, row: Int, far_column: Int, far_row: Int) -> Quarter {
  node = @nodes[row][column]
  in_row = @nodes[row][far_column]
  in_column = @nodes[far_row][column]
  opposite = @nodes[far_row][far_column]
  is_mirrored = (far_column < column) != (far_row < row)
  Quarter {
    along_row: in_row - node,
    along_column: in_column - node,
    far_row: opposite - in_column,
    far_column: opposite - in_row,
    width: (@ideal_xs[far_column] - @ideal_xs[column]).abs(),
    height: (@ideal_ys[far_row] - @ideal_ys[row]).abs(),
    row_length: @row_lengths[row],
    column_length: @column_lengths[column],
    far_row_length: @row_lengths[far_row],
    far_column_length: @column_lengths[far_column],
    winding: if is_mirrored == @is_clockwise { 1.0 } else { -1.0 },
  }
}
