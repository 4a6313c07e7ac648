// A fold among thin layers can be stuck for good, since a node there can't move further than its
// cells are thick. So the grid is untangled without those layers, and they're then put back.
part of grid

// Lines that are closer than this share of an even spacing make a thin layer.
const thin_share = 0.5

// Whether any lines are close enough to be left out.
fn Grid.has_thin_layers(self) -> Bool {
  lines_apart(@ideal_xs).size <= @columns or lines_apart(@ideal_ys).size <= @rows
}

// Returns this grid with its inner nodes placed afresh, and ready to be smoothed.
fn Grid.regrown(self, passes: Size) -> Grid {
  claim has_only_moved_inside(result, self)
  claim terminates

  (columns, rows) = (lines_apart(@ideal_xs), lines_apart(@ideal_ys))
  var even = @with_lines(columns, rows)
  even.ideal_xs = evenly_spaced(even.columns)
  even.ideal_ys = evenly_spaced(even.rows)

  // It has fewer nodes and further to move them, so it gets twice the passes.
  _ = even.relax(Size.of(2 * passes) else passes)

  // Layers that divide a sound cell in proportion are sound too.
  @filled_between(columns, rows, even.nodes, (_, place) => place)
}

// The first and the last of some lines, and those between that leave no thin layer.
fn lines_apart(places: [F64]) -> List<Int> {
  claim result.size >= 2

  last = places.size - 1
  least = thin_share / F64(last)
  var kept: List<Int> = [0]
  for line in 1..last {
    behind = places[line] - places[kept[kept.size - 1]]
    if min(behind, places[last] - places[line]) >= least { kept.push(line) }
  }

  kept.push(last)
  kept
}

fn evenly_spaced(cells: Size) -> List<F64> { List.filled_by(cells + 1, i => F64(i) / F64(cells)) }
