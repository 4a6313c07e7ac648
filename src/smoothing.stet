// The course that smoothing takes, from the outside in:
//
// - `smoothed_blend` smooths a new fill. If a long run leaves folds, it tries two stages.
// - `spend_passes` is one run, as `smooth` makes. It may go on to `retry_without_thin_layers`.
// - `relax_and_fit`, in fitting.stet, is one try. It relaxes the grid and then meets any walls.
// - `relax`, in relaxing.stet, makes the passes.
//
// None of them keeps a result that has more folds. Those that edit a grid return how many are left,
// to save counting them again.
part of grid

const default_passes = 50

// Goes over the inner nodes up to `passes` times, and then has the lines meet any walls.
pub fn Grid.smooth(edit self, passes: Size = default_passes) {
  claim has_same_border(self, old self)
  claim @folded_cells().size <= (old self).folded_cells().size
  claim if (old self).is_left_as_blended or passes == 0 {
    identical(self, Grid { ..old self, passes_due: @passes_due })
  }

  claim @is_left_as_blended == (old self).is_left_as_blended
  claim @passes_due == max((old self).passes_due - passes, 0)
  claim if not @walls.is_empty() and (old self).passes_due == 0 { keeps_walls_met(old self, self) }
  claim terminates

  if passes > 0 { _ = @spend_passes(passes) }
}

fn Grid.smoothed_blend(frame: Frame, passes: Size) -> Grid {
  claim result.passes_due == max(default_passes - passes, 0)
  claim if Grid.blended(frame) returns blended { is_smoothed_from(result, blended, passes) }

  var grid = Grid.blended(frame)
  if passes <= default_passes {
    grid.smooth(passes)
    return grid
  }

  folds = grid.spend_passes(passes)
  if folds == 0 { return grid }

  // A longer run takes another course from its start, since the coarser grids get more passes too.
  // So going on from the default number may leave fewer folds.
  var staged = Grid.blended(frame)
  staged.smooth(default_passes)
  if staged.spend_passes(passes - default_passes) < folds { staged } else { grid }
}

// The passes count once, however many tries they take, and even if the grid is left as blended.
fn Grid.spend_passes(edit self, passes: Size) -> Size {
  claim has_same_border(self, old self)
  claim result == @folded_cells().size <= (old self).folded_cells().size
  claim if (old self).is_left_as_blended {
    identical(self, Grid { ..old self, passes_due: @passes_due })
  }

  claim @is_left_as_blended == (old self).is_left_as_blended
  claim @passes_due == max((old self).passes_due - passes, 0)
  claim if not @walls.is_empty() and (old self).passes_due == 0 { keeps_walls_met(old self, self) }
  claim terminates

  // Until a grid has had its passes, taking out its kinks matters more than a miss.
  may_add_misses = @passes_due > 0
  @passes_due = max(@passes_due - passes, 0)
  if @is_left_as_blended { return 0 }

  folds = @relax_and_fit(passes, may_add_misses)
  if folds > 0 and @has_thin_layers() { @retry_without_thin_layers(passes, folds) } else { folds }
}

// Tries the passes again from a fresh start, and keeps that if it leaves fewer than `folds` folds.
fn Grid.retry_without_thin_layers(edit self, passes: Size, folds: Size) -> Size {
  claim has_only_moved_inside(self, old self)
  claim (identical(self, old self) and result == folds) or result == @folded_cells().size < folds
  claim terminates

  var trial = @regrown(passes)

  // The first try's passes have been counted by now, so they may have been the last that were due.
  trial_folds = trial.relax_and_fit(passes, may_add_misses: @passes_due > 0)
  if trial_folds < folds { self = trial }
  min(folds, trial_folds)
}

// Asking for more than 50 passes never gives more folds than 50 do.
pub proof fn more_passes_add_no_folds(
  region: Region,
  columns: Int,
  rows: Int,
  crowding: Crowding,
  passes: Size,
  tolerance: Tolerance,
  walls: Walls,
  angle: F64?,
) {
  require passes > 50
  claim if Grid.fill(region, columns, rows, crowding, 50, tolerance, walls, angle) returns usual {
    if Grid.fill(region, columns, rows, crowding, passes, tolerance, walls, angle) returns longer {
      longer.folded_cells().size <= usual.folded_cells().size
    }
  }
}

// Whether two grids have the same counts, winding and walls, and every border node is the same to
// the bit.
pub spec fn has_same_border(a: Grid, b: Grid) -> Bool {
  a.columns == b.columns
    and a.rows == b.rows
    and a.is_clockwise == b.is_clockwise
    and identical(a.walls, b.walls)
    and every row in 0..=a.rows {
      every column in 0..=a.columns {
        if row == 0 or row == a.rows or column == 0 or column == a.columns {
          identical(a.nodes[row][column], b.nodes[row][column])
        }
      }
    }
}

// Smoothing keeps the border and adds no folds. It moves no node if it has no passes, or if the
// grid is left as blended.
spec fn is_smoothed_from(after: Grid, before: Grid, passes: Size) -> Bool {
  has_same_border(after, before)
    and after.folded_cells().size <= before.folded_cells().size
    and if before.is_left_as_blended or passes == 0 {
      identical(after, Grid { ..before, passes_due: after.passes_due })
    }
}

// A step of smoothing keeps the border and the count of passes, and never marks a grid to be left
// as blended.
spec fn has_only_moved_inside(after: Grid, before: Grid) -> Bool {
  has_same_border(after, before)
    and after.passes_due == before.passes_due
    and (before.is_left_as_blended or not after.is_left_as_blended)
}

// The grid has only gained misses if it has lost folds.
spec fn keeps_walls_met(before: Grid, after: Grid) -> Bool {
  after.misses().size <= before.misses().size
    or after.folded_cells().size < before.folded_cells().size
}
