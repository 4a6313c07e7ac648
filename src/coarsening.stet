// A pass only carries a change about one cell, so a fold that's many cells wide would take
// thousands of them. It's narrow in a grid that has fewer lines, and that grid can show this one
// where to go.
part of grid

// A direction with this many cells or fewer keeps all of its lines.
const coarsest = 8

// The grid that every second line makes, along with the last.
fn Grid.coarsened(self) -> Grid { @with_lines(kept_lines(@columns), kept_lines(@rows)) }

// The grid that just some of this one's lines make.
fn Grid.with_lines(self, columns: [Int], rows: [Int]) -> Grid {
  proved require columns.size >= 2, rows.size >= 2

  Grid {
    columns: columns.size - 1,
    rows: rows.size - 1,
    nodes: rows.map(row => columns.map(column => @nodes[row][column])),
    is_clockwise: @is_clockwise,
    ideal_xs: columns.map(column => @ideal_xs[column]),
    ideal_ys: rows.map(row => @ideal_ys[row]),
    column_lengths: columns.map(column => @column_lengths[column]),
    row_lengths: rows.map(row => @row_lengths[row]),
  }
}

// Returns this grid with each inner node moved as the nodes around it in its coarsened grid were.
fn Grid.following(self, coarse: Grid) -> Grid {
  claim has_only_moved_inside(result, self)

  columns = kept_lines(@columns)
  rows = kept_lines(@rows)
  moves = List.filled_by(rows.size, j => {
    List.filled_by(columns.size, i => coarse.nodes[j][i] - @nodes[rows[j]][columns[i]])
  })

  var moved = copy self
  for row in 1..@rows {
    j = row / stride(@rows)
    up = fraction_between(@ideal_ys[rows[j]], @ideal_ys[rows[j + 1]], @ideal_ys[row])
    for column in 1..@columns {
      i = column / stride(@columns)
      across = fraction_between(@ideal_xs[columns[i]], @ideal_xs[columns[i + 1]], @ideal_xs[column])
      below = mix(moves[j][i], moves[j][i + 1], across)
      above = mix(moves[j + 1][i], moves[j + 1][i + 1], across)
      _ = moved.move_node(column, row, @nodes[row][column] + mix(below, above, up))
    }
  }

  moved
}

fn stride(cells: Size) -> Int {
  if cells > coarsest { 2 } else { 1 }
}

fn kept_lines(cells: Size) -> List<Int> {
  claim result.size == cells.ceil_div(stride(cells)) + 1

  List.filled_by(cells.ceil_div(stride(cells)) + 1, i => min(i * stride(cells), cells))
}

// Extreme crowding can put lines on top of each other, and then any fraction is as good as another.
fn fraction_between(low: F64, high: F64, value: F64) -> F64 {
  if low < high and high.is_finite() { (value - low) / (high - low) } else { 0.0 }
}
