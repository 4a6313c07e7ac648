// Relaxes a grid's inner nodes, to take out the kinks and folds that blending leaves.
part of grid

// Goes over the inner nodes up to `passes` times, and then has the lines meet any walls.
pub fn Grid.smooth(edit self, passes: Size = default_passes) {
  claim has_same_border(self, old self)
  claim @folded_cells().size <= (old self).folded_cells().size
  claim if (old self).is_settled or passes == 0 {
    identical(self, Grid { ..old self, passes_due: @passes_due })
  }

  claim @is_settled == (old self).is_settled
  claim if not @walls.is_empty() { keeps_walls_met(old self, self, passes) }
  claim terminates

  if @is_settled or passes == 0 {
    @passes_due = max(@passes_due - passes, 0)
    return
  }

  _ = @smooth_and_count_folds(passes)
}

fn Grid.smoothed(take self, passes: Size) -> Grid {
  var grid = self
  grid.smooth(passes)
  grid
}

// If the passes leave folds in a grid with thin layers, this tries again from a fresh start.
fn Grid.smooth_and_count_folds(edit self, passes: Size) -> Size {
  proved require not @is_settled
  claim has_same_border(self, old self) and not @is_settled
  claim result == @folded_cells().size <= (old self).folded_cells().size
  claim if not @walls.is_empty() { keeps_walls_met(old self, self, passes) }
  claim terminates

  folds = @make_passes(passes)
  if folds == 0 or not @has_thin_layers() { return folds }

  var trial = @regrown(passes)
  trial_folds = trial.make_passes(passes)
  if trial_folds < folds { self = Grid { ..trial, passes_due: @passes_due } }
  min(folds, trial_folds)
}

// Returns the number of folds that are left.
fn Grid.make_passes(edit self, passes: Size) -> Size {
  proved require not @is_settled

  if @walls.is_empty() { @relax_for(passes) } else { @smooth_to_walls(passes) }
}

// Returns the number of folds that are left. It stops early once no node moves. A folded grid is
// first untangled at a coarser size.
fn Grid.relax_for(edit self, passes: Size) -> Size {
  proved require not @is_settled
  claim has_same_border(self, old self) and not @is_settled
  claim result == @folded_cells().size <= (old self).folded_cells().size
  claim terminates
  decreases @columns + @rows

  var fewest = @folded_cells().size
  if fewest > 0 and max(@columns, @rows) > coarsest {
    var coarse = @coarsened()

    // allow(deep-input): each level halves the counts, so there are fewer than 48.
    _ = coarse.relax_for(passes)
    guided = @following(coarse)
    folds = guided.folded_cells().size
    if folds < fewest {
      self = guided
      fewest = folds
    }
  }

  // A tangle may have to spread before it clears, so the work is done on a copy.
  var trial = copy self
  for _ in 0..passes {
    invariant has_same_border(self, old self) and has_same_border(trial, old self)
    invariant fewest == @folded_cells().size and fewest <= (old self).folded_cells().size

    if not trial.relax() { break }
    folds = trial.folded_cells().size
    if folds <= fewest {
      self = copy trial
      fewest = folds
    }
  }

  fewest
}

// Whether two grids have the same counts, winding and walls, and every border node is the same to
// the bit.
pub spec fn has_same_border(a: Grid, b: Grid) -> Bool {
  a.columns == b.columns
    and a.rows == b.rows
    and a.is_clockwise == b.is_clockwise
    and identical(a.walls, b.walls)
    and every row in 0..=a.rows {
      every column in 0..=a.columns {
        if row == 0 or row == a.rows or column == 0 or column == a.columns {
          identical(a.nodes[row][column], b.nodes[row][column])
        }
      }
    }
}

// Makes one pass, and returns whether any node moved.
fn Grid.relax(edit self) -> Bool {
  proved require not @is_settled
  claim has_same_border(self, old self) and not @is_settled

  var has_moved = false
  for row in 1..@rows {
    for column in 1..@columns {
      quarters = [
        @quarter(column, row, column - 1, row - 1),
        @quarter(column, row, column + 1, row - 1),
        @quarter(column, row, column - 1, row + 1),
        @quarter(column, row, column + 1, row + 1),
      ]

      place = better_place(@nodes[row][column], quarters) else continue
      if not can_be_node(place) { continue }
      @nodes[row][column] = place
      has_moved = true
    }
  }

  has_moved
}

// The cell that lies between a node and one of its diagonal neighbors.
inline fn Grid.quarter(self, column: Int, row: Int, far_column: Int, far_row: Int) -> Quarter {
  node = @nodes[row][column]
  in_row = @nodes[row][far_column]
  in_column = @nodes[far_row][column]
  opposite = @nodes[far_row][far_column]
  is_mirrored = (far_column < column) != (far_row < row)
  Quarter {
    along_row: in_row - node,
    along_column: in_column - node,
    far_row: opposite - in_column,
    far_column: opposite - in_row,
    width: (@ideal_xs[far_column] - @ideal_xs[column]).abs(),
    height: (@ideal_ys[far_row] - @ideal_ys[row]).abs(),
    row_length: @row_lengths[row],
    column_length: @column_lengths[column],
    far_row_length: @row_lengths[far_row],
    far_column_length: @column_lengths[far_column],
    winding: if is_mirrored == @is_clockwise { 1.0 } else { -1.0 },
  }
}
