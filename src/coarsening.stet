// A pass only carries a change about one cell, so a fold that's many cells wide would take
// thousands of them. It's narrow in a grid that has fewer lines, and that grid can show this one
// where to go.
part of grid

// A direction with this many cells or fewer keeps all of its lines.
const coarsest = 8

// The grid that every second line makes, along with the last.
fn Grid.coarsened(self) -> Grid { @with_lines(kept_lines(@columns), kept_lines(@rows)) }

// Returns this grid with each inner node moved as the nodes around it in its coarsened grid were.
fn Grid.following(self, coarse: Grid) -> Grid {
  claim has_only_moved_inside(result, self)

  columns = kept_lines(@columns)
  rows = kept_lines(@rows)
  moves = List.filled_by(rows.size, j => {
    List.filled_by(columns.size, i => coarse.nodes[j][i] - @nodes[rows[j]][columns[i]])
  })

  @filled_between(columns, rows, moves, (node, move) => node + move)
}

fn stride(cells: Size) -> Int {
  if cells > coarsest { 2 } else { 1 }
}

fn kept_lines(cells: Size) -> List<Int> {
  claim result.size == cells.ceil_div(stride(cells)) + 1

  List.filled_by(cells.ceil_div(stride(cells)) + 1, i => min(i * stride(cells), cells))
}
