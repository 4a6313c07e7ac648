import ./choices { Degrees, FewCells, LayerCount, Pick }
import ./geometry { point }
import ./lines { heights, sharpest_turn, turn_at_cut }
import ./shapes { Scribble, arc, between, polyline, quadrilateral }

test "smoothing takes out the kink that a border leaves in every row" {
  roof = polyline([(0, 0), (1, 0.5), (2, 0)])
  var grid = Grid.fill(between(roof, roof.map(at => at + point(0, 2))), 20, 10, passes: 0)
  expect sharpest_turn(grid.nodes[5]) > 53.0
  grid.smooth()
  expect sharpest_turn(grid.nodes[5]) < 10.0
}

test "smoothing leaves a crowded parallelogram exactly as it is" {
  region = quadrilateral(point(0, 0), point(5, 1), point(6, 3), point(1, 2))
  crowding = Crowding { bottom: 1000.0, top: 10.0, right: 30.0 }
  expect Grid.fill(region, 9, 12, crowding).nodes == Grid.fill(region, 9, 12, crowding, 0).nodes
}

test "the nodes beside a side that's a single point are smoothed too" {
  (floor, tip) = (polyline([(0, 0), (1, 0.5), (2, 0)]), point(1, 3))
  blended = Grid.fill(between(floor, [tip]), 8, 4, passes: 0)
  smoothed = Grid.fill(between(floor, [tip]), 8, 4)
  expect sharpest_turn(smoothed.nodes[3]) < sharpest_turn(blended.nodes[3]) / 2.0
  expect smoothed.folded_cells() == []
}

fn border(grid: Grid) -> List<Point> {
  grid.nodes[0] + grid.nodes[grid.rows] + grid.nodes.flat_map(row => [row[0], row[grid.columns]])
}

type FewPasses = Int where 0 <= it <= 6

test "any four curves give a whole grid, which smoothing does no harm" (
  scribble: Scribble,
  columns: FewCells,
  rows: FewCells,
  passes: FewPasses,
  picks: [Pick; 4],
) {
  ratios = picks.map(pick => [1.0, 3.0, 1e5, F64.max_value()][pick])
  crowding = Crowding { bottom: ratios[0], right: ratios[1], top: ratios[2], left: ratios[3] }
  blended = Grid.fill(scribble.region(), columns, rows, crowding, passes: 0)
  smoothed = Grid.fill(scribble.region(), columns, rows, crowding, passes)
  expect smoothed.nodes.size == rows + 1
  expect smoothed.nodes.all(row => row.size == columns + 1 and row.all(node => node.is_finite()))
  expect smoothed.skews().all(row => row.all(skew => 0.0 <= skew <= 1.0))
  expect border(smoothed) == border(blended)
  expect smoothed.folded_cells().size <= blended.folded_cells().size
}

test "the rings around an ellipse get no kink at the cut" {
  ellipse = arc(1.0, 0.0, 360.0, 960).map(at => at * point(1, 0.5))
  region = between(ellipse, arc(10.0, 0.0, 360.0, 960))
  grid = Grid.fill(region, 96, 48, Crowding { bottom: 200.0 })
  expect grid.nodes.all(row => turn_at_cut(row) <= 30.0)
  expect grid.folded_cells() == []
}

// The ellipse above may turn 18.5 degrees more at its cut than its blend does, and so may these.
test "an oval body gets no kink at its cut, and keeps thin cells even if it's off center" (
  squash: Pick,
  start: Degrees,
  offset: Pick,
  radius: Pick,
  layers: LayerCount,
  ratio: Pick,
) {
  oval = point(1, [0.5, 0.6, 0.8, 1.0][squash])
  body = arc(1.0, F64(start), F64(start + 360)).map(at => at * oval)
  cut = body[0].y.atan2(body[0].x).to_degrees()
  far = [10.0, 4.0, 20.0, 40.0][radius]
  region =
    between(body, arc(far, cut, cut + 360.0).map(at => at + point(0.1 * F64(offset) * far, 0)))
  blended = Grid.fill(region, 48, layers, Crowding { bottom: [200.0, 20.0, 5.0, 1.0][ratio] }, 0)
  var grid = copy blended
  grid.smooth()

  sharpest = blended.nodes.map(row => turn_at_cut(row)).max() else panic("a grid has rows")
  expect grid.nodes.all(row => turn_at_cut(row) <= sharpest + 18.5)

  // Smooth lines bunch at an oval's tips and spread along its flanks, by up to about 2 times here.
  before = heights(blended, :bottom)
  for i, height in heights(grid, :bottom) { expect before[i] / 3.0 <= height <= before[i] * 3.0 }
}
