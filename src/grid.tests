import ./geometry { point }
import ./shapes { Scribble, arc, between, hairpin, polyline, quadrilateral, rectangle, step }

test "a rectangle gets evenly spaced rows and columns" {
  grid = Grid.fill(rectangle(1, 1, 4, 2), 2, 1)
  expect grid.nodes
    == [[point(1, 1), point(3, 1), point(5, 1)], [point(1, 3), point(3, 3), point(5, 3)]]
  expect grid.skews() == [[0.0, 0.0]] and grid.folded_cells() == []
}

test "the cells at a crowded side are thinner by the ratio" {
  (crowding, thin_node) = each(
    (Crowding { left: 4.0 }, point(1, 2.5)),
    (Crowding { right: 4.0 }, point(4, 2.5)),
    (Crowding { bottom: 4.0 }, point(2.5, 1)),
    (Crowding { top: 4.0 }, point(2.5, 4)),
  )

  expect distance(Grid.fill(rectangle(0, 0, 5, 5), 2, 2, crowding).nodes[1][1], thin_node) < 1e-14
}

test "the blend between two arcs is a polar grid, whichever pair of sides they are" {
  bend = between(arc(1.0, 90.0, 0.0), arc(3.0, 90.0, 0.0))
  grid = Grid.fill(bend, 6, 4, passes: 0)
  turned = Region { left: bend.bottom, right: bend.top, bottom: bend.left, top: bend.right }
  mirror = Grid.fill(turned, 4, 6, passes: 0)
  for row in 0..=4 {
    for column in 0..=6 {
      polar = arc(1.0 + F64(row) / 2.0, 90.0, 0.0)[column * 60]
      expect distance(grid.nodes[row][column], polar) < 1e-12
      expect distance(mirror.nodes[column][row], polar) < 1e-12
    }
  }

  expect not grid.is_clockwise and mirror.is_clockwise
  expect grid.folded_cells() == [] and mirror.folded_cells() == []
}

test "a region may be a triangle" {
  grid = Grid.fill(quadrilateral(point(0, 0), point(3, 0), point(1, 2), point(1, 2)), 5, 7)
  expect grid.folded_cells() == [] and grid.nodes[7].all(node => node == point(1, 2))
}

test "the report names just the cells that fold" {
  // The bottom rises through the top at x = 3, which crosses the cells on each side of that.
  bottom = [point(0, 0), point(2.5, 0), point(3, 1.2), point(3.5, 0), point(6, 0)]
  grid = Grid.fill(between(bottom, [point(0, 1), point(6, 1)]), 6, 1)
  expect grid.folded_cells() == [Cell { column: 2, row: 0 }, Cell { column: 3, row: 0 }]
  expect grid.skews()[0].map(skew => skew == 1.0) == [false, false, true, true, false, false]
}

test "counts and crowding that make no grid are refused" {
  square = rectangle(0, 0, 1, 1)
  expect Grid.fill(square, 0, 3) fails :no_cells(0, 3)
  expect Grid.fill(square, 3, -1) fails :no_cells(3, -1)
  expect Grid.fill(square, 1 << 24, 1 << 24) fails :too_many_nodes(_, _)
  expect Grid.fill(square, Int.max_value(), Int.max_value()) fails :too_many_nodes(_, _)

  top = each(0.5, -2.0, F64.nan(), F64.infinity())
  expect Grid.fill(square, 2, 2, Crowding { top }) fails :bad_crowding(:top)
}

fn border(grid: Grid) -> List<Point> {
  grid.nodes[0] + grid.nodes[grid.rows] + grid.nodes.flat_map(row => [row[0], row[grid.columns]])
}

// The sharpest turn, in degrees, that a row of nodes makes.
fn sharpest_turn(line: [Point]) -> F64 {
  var sharpest = 0.0
  for i in 2..line.size {
    (a, b) = (line[i - 1] - line[i - 2], line[i] - line[i - 1])
    sharpest = max(sharpest, a.cross(b).abs().atan2(a.dot(b)).to_degrees())
  }

  sharpest
}

test "smoothing takes out the kink that a border leaves in every row" {
  roof = polyline([(0, 0), (1, 0.5), (2, 0)])
  var grid = Grid.fill(between(roof, roof.map(at => at + point(0, 2))), 20, 10, passes: 0)
  expect sharpest_turn(grid.nodes[5]) > 53.0
  grid.smooth()
  expect sharpest_turn(grid.nodes[5]) < 10.0
}

test "smoothing leaves a crowded parallelogram exactly as it is" {
  region = quadrilateral(point(0, 0), point(5, 1), point(6, 3), point(1, 2))
  crowding = Crowding { bottom: 1000.0, top: 10.0, right: 30.0 }
  expect Grid.fill(region, 9, 12, crowding).nodes == Grid.fill(region, 9, 12, crowding, 0).nodes
}

// Winslow's equations have an exact answer here: the radii are in geometric progression.
test "a smoothed ring has the radii that theory gives, crowded or not" {
  ratio = each(1.0, 100.0)
  ring = between(arc(1.0, 360.0, 0.0), arc(2.0, 360.0, 0.0))
  grid = Grid.fill(ring, 60, 8, Crowding { bottom: ratio }, passes: 100)
  for row, fraction in fractions(8, ratio, 1.0) {
    height = F64(2).pow(fraction) - 1.0
    expect (grid.nodes[row][30].length() - 1.0 - height).abs() <= 0.02 * height + 1e-12
  }
}

test "smoothing unfolds a step and a hairpin, at any scale and in a mirror" {
  shape = each(step(), hairpin())
  (x, y) = each((1.0, 1.0), (-1.0, 1.0), (1e-50, 1e-50), (1e59, 1e59))
  region = Region {
    bottom: shape.bottom.map(at => at * point(x, y)),
    right: shape.right.map(at => at * point(x, y)),
    top: shape.top.map(at => at * point(x, y)),
    left: shape.left.map(at => at * point(x, y)),
  }

  expect Grid.fill(region, 20, 10, passes: 0).folded_cells().size >= 4
  expect Grid.fill(region, 20, 10).folded_cells() == []
}

test "the nodes beside a side that's a single point are smoothed too" {
  (floor, tip) = (polyline([(0, 0), (1, 0.5), (2, 0)]), point(1, 3))
  blended = Grid.fill(between(floor, [tip]), 8, 4, passes: 0)
  smoothed = Grid.fill(between(floor, [tip]), 8, 4)
  expect sharpest_turn(smoothed.nodes[3]) < sharpest_turn(blended.nodes[3]) / 2.0
  expect smoothed.folded_cells() == []
}

type FewCells = Int where 1 <= it <= 19
type FewPasses = Int where 0 <= it <= 6
type Pick = Int where 0 <= it < 4

test "any four curves give a whole grid, which smoothing does no harm" (
  scribble: Scribble,
  columns: FewCells,
  rows: FewCells,
  passes: FewPasses,
  picks: [Pick; 4],
) {
  ratios = picks.map(pick => [1.0, 3.0, 1e5, F64.max_value()][pick])
  crowding = Crowding { bottom: ratios[0], right: ratios[1], top: ratios[2], left: ratios[3] }
  blended = Grid.fill(scribble.region(), columns, rows, crowding, passes: 0)
  smoothed = Grid.fill(scribble.region(), columns, rows, crowding, passes)
  expect smoothed.nodes.size == rows + 1
  expect smoothed.nodes.all(row => row.size == columns + 1 and row.all(node => node.is_finite()))
  expect smoothed.skews().all(row => row.all(skew => 0.0 <= skew <= 1.0))
  expect border(smoothed) == border(blended)
  expect smoothed.folded_cells().size <= blended.folded_cells().size
}

test "a fold that's many cells wide clears in a few passes" {
  region = each(step(), hairpin())
  (columns, rows, ratio) = each((101, 50, 1.0), (64, 33, 1000.0))
  expect Grid.fill(region, columns, rows, Crowding { bottom: ratio }, 0).folded_cells().size > 20
  expect Grid.fill(region, columns, rows, Crowding { bottom: ratio }, 20).folded_cells() == []
}

test "a fold that no move can mend is still reported" {
  // The corner at (2, 2) points into the region, so the cell there is concave in any grid.
  dart = quadrilateral(point(0, 0), point(4.5, 0), point(2, 2), point(0, 4.5))
  expect Grid.fill(dart, 12, 12).folded_cells().has(Cell { column: 11, row: 11 })
}
