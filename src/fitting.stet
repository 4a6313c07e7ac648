// Has a grid's lines meet its walls. It's relaxed as if it had none, and then fitted to each in
// turn.
part of grid

// Returns the number of folds that are left. Unless it may add misses, a result that has more of
// those is only kept if it has fewer folds.
fn Grid.relax_and_fit(edit self, passes: Size, may_add_misses: Bool) -> Size {
  claim has_only_moved_inside(self, old self)
  claim result == @folded_cells().size <= (old self).folded_cells().size
  claim if not @walls.is_empty() and not may_add_misses { keeps_walls_met(old self, self) }
  claim terminates

  if @walls.is_empty() { return @relax(passes) }

  var trial = Grid { ..self, relaxed: none }
  if @relaxed is some(nodes) { trial.move_inner_nodes(nodes) }
  _ = trial.relax(passes)

  relaxed = copy trial.nodes

  // Where two walls meet, the higher one gives way, since its lines start inside the other's
  // layers.
  walls = @walls.lowest_first()
  for i, wall in walls { trial.fit_to(wall, walls[..i]) }

  (folds, old_folds) = (trial.folded_cells().size, @folded_cells().size)
  has_too_many_misses = not may_add_misses and trial.misses().size > @misses().size
  if folds < old_folds or (folds == old_folds and not has_too_many_misses) { self = trial }
  spec kept = self
  @relaxed = relaxed
  proof has_same_misses(self, kept)
  min(folds, old_folds)
}

fn Grid.fit_to(edit self, wall: Wall, done: [Wall]) {
  claim has_only_moved_inside(self, old self)

  var nodes = copy @nodes
  for depth, layer in @layers_from(wall.side, wall.height, done.map(it => it.side)).fitted() {
    for position, node in layer {
      (column, row) = @place_off(wall.side, position, depth)
      nodes[row][column] = node
    }
  }

  @move_inner_nodes(nodes)
}

// A wall's layers reach to the opposite side, or to the middle if that's a wall too.
fn Grid.layers_from(self, wall: Side, height: F64, done: [Side]) -> Layers {
  lines = if wall is :bottom | :top { @ideal_ys[..] } else { @ideal_xs[..] }
  cells = lines.size - 1
  last = if @walls.height(opposite(wall)) is none { cells } else { cells.ceil_div(2) }
  count = @cells_along(wall) + 1
  (start, end) = neighbors(wall)
  var fixed_lines = List<Int>()
  if done.has(start) { fixed_lines.push(1) }
  if done.has(end) { fixed_lines.push(count - 2) }
  Layers {
    nodes: List.filled_by(last + 1, depth => {
      List.filled_by(count, position => @node_off(wall, position, depth))
    }),
    height,
    inward: List.filled_by(count, position => @inward(wall, position)),
    fractions: List.filled_by(last + 1, depth => {
      if wall is :bottom | :left { lines[depth] } else { 1.0 - lines[cells - depth] }
    }),
    lie_to_left: @lies_to_left(wall),
    fixed_lines,
  }
}

fn Grid.move_inner_nodes(edit self, places: [List<Point>]) {
  claim has_only_moved_inside(self, old self)

  for row in 1..@rows {
    for column in 1..@columns { _ = @move_node(column, row, places[row][column]) }
  }
}
