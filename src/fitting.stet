// Smooths a grid that has walls. It's relaxed as if it had none, and then fitted to each in turn.
part of grid

// Returns the number of folds that are left.
fn Grid.smooth_to_walls(edit self, passes: Size) -> Size {
  proved require not @is_settled
  claim has_same_border(self, old self) and not @is_settled
  claim result == @folded_cells().size <= (old self).folded_cells().size
  claim keeps_walls_met(old self, self, passes)
  claim terminates

  passes_due = max(@passes_due - passes, 0)
  var trial = Grid { ..self, relaxed: none }
  if @relaxed is some(nodes) { trial.set_inner_nodes(nodes) }
  _ = trial.relax_for(passes)

  relaxed = copy trial.nodes

  // Where two walls meet, the higher one gives way, since its lines start inside the other's
  // layers.
  walls = @walls.lowest_first()
  for i, wall in walls {
    invariant has_same_border(trial, self) and not trial.is_settled

    trial.fit_to(wall, walls[..i])
  }

  // Until a grid has had its passes, taking out its kinks matters more than a miss.
  (folds, old_folds) = (trial.folded_cells().size, @folded_cells().size)
  adds_misses = @passes_due == 0 and trial.misses().size > @misses().size
  if folds < old_folds or (folds == old_folds and not adds_misses) { self = trial }
  @relaxed = relaxed
  @passes_due = passes_due
  min(folds, old_folds)
}

// Once a grid has had the default number of passes, it only gains misses if it loses folds.
spec fn keeps_walls_met(before: Grid, after: Grid, passes: Size) -> Bool {
  after.passes_due == max(before.passes_due - passes, 0)
    and (before.passes_due > 0
      or after.misses().size <= before.misses().size
      or after.folded_cells().size < before.folded_cells().size)
}

fn Grid.fit_to(edit self, wall: Wall, done: [Wall]) {
  proved require not @is_settled
  claim has_same_border(self, old self) and not @is_settled

  var nodes = copy @nodes
  for depth, layer in @layers_from(wall.side, wall.height, done.map(it => it.side)).fitted() {
    for position, node in layer {
      (column, row) = @place_off(wall.side, position, depth)
      nodes[row][column] = node
    }
  }

  @set_inner_nodes(nodes)
}

// A wall's layers reach to the opposite side, or to the middle if that's a wall too.
fn Grid.layers_from(self, wall: Side, height: F64, done: [Side]) -> Layers {
  lines = if wall is :bottom | :top { @ideal_ys[..] } else { @ideal_xs[..] }
  cells = lines.size - 1
  last = if @walls.height(opposite(wall)) is none { cells } else { cells.ceil_div(2) }
  count = @cells_along(wall) + 1
  (start, end) = neighbors(wall)
  var fixed_lines = List<Int>()
  if done.has(start) { fixed_lines.push(1) }
  if done.has(end) { fixed_lines.push(count - 2) }
  Layers {
    nodes: List.filled_by(last + 1, depth => {
      List.filled_by(count, position => @node_off(wall, position, depth))
    }),
    height,
    inward: List.filled_by(count, position => @inward(wall, position)),
    fractions: List.filled_by(last + 1, depth => {
      if wall is :bottom | :left { lines[depth] } else { 1.0 - lines[cells - depth] }
    }),
    lie_to_left: @lies_to_left(wall),
    fixed_lines,
  }
}

fn Grid.set_inner_nodes(edit self, nodes: [List<Point>]) {
  proved require not @is_settled
  claim has_same_border(self, old self) and not @is_settled

  for row in 1..@rows {
    for column in 1..@columns {
      if can_be_node(nodes[row][column]) { @nodes[row][column] = nodes[row][column] }
    }
  }
}
