// A grid's lines, as several modules' tests look at them.
import ./geometry { Point, distance, signed_area }
import ./grid { Grid }
import ./region { Side }

// The lines that leave a side, each from its node on that side.
pub fn lines_from(grid: Grid, side: Side) -> List<List<Point>> {
  columns = List.filled_by(grid.columns + 1, column => grid.nodes.map(row => row[column]))
  lines = if side is :left | :right { copy grid.nodes } else { columns }
  lines.map(line => if side is :left | :bottom { copy line } else { line.reversed() })
}

// How far each node on a side is from the next one in.
pub fn heights(grid: Grid, side: Side) -> List<F64> {
  lines_from(grid, side).map(line => distance(line[0], line[1]))
}

// The change of direction at a node, in degrees.
pub fn turn(before: Point, node: Point, after: Point) -> F64 {
  (a, b) = (node - before, after - node)
  a.cross(b).abs().atan2(a.dot(b)).to_degrees()
}

pub fn turn_at_cut(ring: [Point]) -> F64 { turn(ring[ring.size - 2], ring[0], ring[1]) }

// The sharpest turn that a line of nodes makes. If the line is closed, that may be at its cut.
pub fn sharpest_turn(line: [Point]) -> F64 {
  is_closed = distance(line[0], line[line.size - 1]) < 1e-9
  var sharpest = if is_closed { turn_at_cut(line) } else { 0.0 }
  for i in 2..line.size {
    sharpest = max(sharpest, turn(line[i - 2], line[i - 1], line[i]))
  }

  sharpest
}

// No edge is more than 1.5 times as long as its neighbor, and no turn is over 20 degrees.
fn is_gradual(line: [Point]) -> Bool {
  every i in 2..line.size {
    ratio = distance(line[i - 1], line[i]) / distance(line[i - 2], line[i - 1])
    max(ratio, 1.0 / ratio) <= 1.5 and turn(line[i - 2], line[i - 1], line[i]) <= 20.0
  }
}

// Where each miss is.
pub fn missed(grid: Grid) -> List<(Side, Int)> { grid.misses().map(it => (it.side, it.position)) }

pub fn expect_walls_met(grid: Grid) {
  expect grid.folded_cells() == [] and grid.misses() == []
  for wall in Side.all {
    if grid.walls.height(wall) is none { continue }
    expect lines_from(grid, wall).all(line => is_gradual(line))
  }
}

// What the cells' signed areas add up to.
pub fn area(grid: Grid) -> F64 {
  var total = 0.0
  for row in 0..grid.rows {
    (lower, upper) = (grid.nodes[row], grid.nodes[row + 1])
    for i in 0..grid.columns {
      total += signed_area([lower[i], lower[i + 1], upper[i + 1], upper[i]])
    }
  }

  total
}
