// Coarsening and regrowing both smooth a grid that keeps just some of the lines, and then fill in
// the others between those.
part of grid

// The grid that just some of this one's lines make.
fn Grid.with_lines(self, columns: [Int], rows: [Int]) -> Grid {
  proved require columns.size >= 2, rows.size >= 2

  Grid {
    columns: columns.size - 1,
    rows: rows.size - 1,
    nodes: rows.map(row => columns.map(column => @nodes[row][column])),
    is_clockwise: @is_clockwise,
    ideal_xs: columns.map(column => @ideal_xs[column]),
    ideal_ys: rows.map(row => @ideal_ys[row]),
    column_lengths: columns.map(column => @column_lengths[column]),
    row_lengths: rows.map(row => @row_lengths[row]),
  }
}

// Returns this grid with every inner node moved. There's one of the `values` wherever kept lines
// cross, and `place_for` is given a node and its mix of the four that are around it.
fn Grid.filled_between(
  self,
  columns: [Int],
  rows: [Int],
  values: [List<Point>],
  place_for: fn(Point, Point) -> Point,
) -> Grid {
  claim has_only_moved_inside(result, self)

  var grid = Grid { ..self, relaxed: none }
  spans = List.filled_by(@columns, column => span_of(column, columns, @ideal_xs))
  for row in 1..@rows {
    (j, up) = span_of(row, rows, @ideal_ys)
    for column in 1..@columns {
      (i, across) = spans[column]
      below = mix(values[j][i], values[j][i + 1], across)
      above = mix(values[j + 1][i], values[j + 1][i + 1], across)
      _ = grid.move_node(column, row, place_for(@nodes[row][column], mix(below, above, up)))
    }
  }

  grid
}

// Which of the spans between the kept lines a line is in, and how far across it.
fn span_of(line: Int, kept: [Int], places: [F64]) -> (Int, F64) {
  span = kept.partition_point(it => it <= line) - 1
  (span, fraction_between(places[kept[span]], places[kept[span + 1]], places[line]))
}

// Extreme crowding can put lines on top of each other, and then any fraction is as good as another.
fn fraction_between(low: F64, high: F64, value: F64) -> F64 {
  if low < high and high.is_finite() { (value - low) / (high - low) } else { 0.0 }
}
