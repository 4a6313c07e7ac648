import math
import ./choices { Extreme, FewCells, Pick }
import ./exact { is_exactly_folded }
import ./geometry { point }
import ./lines { heights, lines_from, turn }
import ./shapes {
  Scribble, arc, between, cavity, extreme_region, hairpin, mirrored, moved, polyline, quadrilateral,
  rectangle, step, transposed,
}
import ./spacing { fractions }

test "a rectangle gets evenly spaced rows and columns" {
  grid = Grid.fill(rectangle(1, 1, 4, 2), 2, 1)
  expect grid.nodes
    == [[point(1, 1), point(3, 1), point(5, 1)], [point(1, 3), point(3, 3), point(5, 3)]]
  expect grid.skews() == [[0.0, 0.0]] and grid.folded_cells() == []
}

test "the cells at a crowded side are thinner by the ratio" {
  (crowding, thin_node) = each(
    (Crowding { left: 4.0 }, point(1, 2.5)),
    (Crowding { right: 4.0 }, point(4, 2.5)),
    (Crowding { bottom: 4.0 }, point(2.5, 1)),
    (Crowding { top: 4.0 }, point(2.5, 4)),
  )

  expect distance(Grid.fill(rectangle(0, 0, 5, 5), 2, 2, crowding).nodes[1][1], thin_node) < 1e-14
}

test "the blend between two arcs is a polar grid, whichever pair of sides they are" {
  bend = between(arc(1.0, 90.0, 0.0), arc(3.0, 90.0, 0.0))
  grid = Grid.fill(bend, 6, 4, passes: 0)
  turned = Region { left: bend.bottom, right: bend.top, bottom: bend.left, top: bend.right }
  mirror = Grid.fill(turned, 4, 6, passes: 0)
  for row in 0..=4 {
    for column in 0..=6 {
      polar = arc(1.0 + F64(row) / 2.0, 90.0, 0.0)[column * 60]
      expect distance(grid.nodes[row][column], polar) < 1e-12
      expect distance(mirror.nodes[column][row], polar) < 1e-12
    }
  }

  expect not grid.is_clockwise and mirror.is_clockwise
  expect grid.folded_cells() == [] and mirror.folded_cells() == []
}

test "a region may be a triangle" {
  grid = Grid.fill(quadrilateral(point(0, 0), point(3, 0), point(1, 2), point(1, 2)), 5, 7)
  expect grid.folded_cells() == [] and grid.nodes[7].all(node => node == point(1, 2))
}

test "a region whose area is too small for an F64 has the same blend as a large one" {
  scale = 1.0.ldexp(each(-520, -600, -900))
  ring = between(arc(2.0, 0.0, 360.0), arc(1.0, 0.0, 360.0))
  region = each(step(), mirrored(step()), Region { ..ring, top: ring.top.reversed() })
  large = Grid.fill(region, 20, 10, passes: 0)
  small = Grid.fill(moved(region, at => at * scale), 20, 10, passes: 0)
  expect small.nodes == large.nodes.map(row => row.map(node => node * scale))
  expect small.folded_cells() == large.folded_cells() and small.skews() == large.skews()
}

test "the report names just the cells that fold" {
  // The bottom rises through the top at x = 3, which crosses the cells on each side of that.
  bottom = [point(0, 0), point(2.5, 0), point(3, 1.2), point(3.5, 0), point(6, 0)]
  grid = Grid.fill(between(bottom, [point(0, 1), point(6, 1)]), 6, 1)
  expect grid.folded_cells() == [Cell { column: 2, row: 0 }, Cell { column: 3, row: 0 }]
  expect grid.skews()[0].map(skew => skew == 1.0) == [false, false, true, true, false, false]
}

test "counts and crowding that make no grid are refused" {
  square = rectangle(0, 0, 1, 1)
  expect Grid.fill(square, 0, 3) fails :no_cells(0, 3)
  expect Grid.fill(square, 3, -1) fails :no_cells(3, -1)
  expect Grid.fill(square, 1 << 24, 1 << 24) fails :too_many_nodes(_, _)
  expect Grid.fill(square, Int.max_value(), Int.max_value()) fails :too_many_nodes(_, _)

  top = each(0.5, -2.0, F64.nan(), F64.infinity())
  expect Grid.fill(square, 2, 2, Crowding { top }) fails :bad_crowding(:top)
}

fn border(grid: Grid) -> List<Point> {
  grid.nodes[0] + grid.nodes[grid.rows] + grid.nodes.flat_map(row => [row[0], row[grid.columns]])
}

fn turn_at_cut(ring: [Point]) -> F64 { turn(ring[ring.size - 2], ring[0], ring[1]) }

// The sharpest turn that a line of nodes makes. If the line is closed, that may be at its cut.
fn sharpest_turn(line: [Point]) -> F64 {
  is_closed = distance(line[0], line[line.size - 1]) < 1e-9
  var sharpest = if is_closed { turn_at_cut(line) } else { 0.0 }
  for i in 2..line.size {
    sharpest = max(sharpest, turn(line[i - 2], line[i - 1], line[i]))
  }

  sharpest
}

fn worst_skew(grid: Grid) -> F64 {
  grid.skews().flat_map(row => row).max() else panic("a grid has cells")
}

test "smoothing takes out the kink that a border leaves in every row" {
  roof = polyline([(0, 0), (1, 0.5), (2, 0)])
  var grid = Grid.fill(between(roof, roof.map(at => at + point(0, 2))), 20, 10, passes: 0)
  expect sharpest_turn(grid.nodes[5]) > 53.0
  grid.smooth()
  expect sharpest_turn(grid.nodes[5]) < 10.0
}

test "smoothing leaves a crowded parallelogram exactly as it is" {
  region = quadrilateral(point(0, 0), point(5, 1), point(6, 3), point(1, 2))
  crowding = Crowding { bottom: 1000.0, top: 10.0, right: 30.0 }
  expect Grid.fill(region, 9, 12, crowding).nodes == Grid.fill(region, 9, 12, crowding, 0).nodes
}

test "a smoothed ring has the radii that its crowding asks for" {
  ratio = each(1.0, 100.0)
  ring = between(arc(1.0, 360.0, 0.0), arc(2.0, 360.0, 0.0))
  grid = filled_both_ways(ring, 60, 8, Crowding { bottom: ratio }, passes: 100)
  for row, height in fractions(8, ratio, 1.0) {
    expect (grid.nodes[row][30].length() - 1.0 - height).abs() <= 0.02 * height + 1e-12
  }
}

test "smoothing unfolds a step and a hairpin, at any scale and in a mirror" {
  shape = each(step(), hairpin())
  (x, y) = each((1.0, 1.0), (-1.0, 1.0), (1e-50, 1e-50), (1e59, 1e59))
  region = moved(shape, at => at * point(x, y))
  expect Grid.fill(region, 20, 10, passes: 0).folded_cells().size >= 4
  expect Grid.fill(region, 20, 10).folded_cells() == []
}

test "the nodes beside a side that's a single point are smoothed too" {
  (floor, tip) = (polyline([(0, 0), (1, 0.5), (2, 0)]), point(1, 3))
  blended = Grid.fill(between(floor, [tip]), 8, 4, passes: 0)
  smoothed = Grid.fill(between(floor, [tip]), 8, 4)
  expect sharpest_turn(smoothed.nodes[3]) < sharpest_turn(blended.nodes[3]) / 2.0
  expect smoothed.folded_cells() == []
}

type FewPasses = Int where 0 <= it <= 6

test "any four curves give a whole grid, which smoothing does no harm" (
  scribble: Scribble,
  columns: FewCells,
  rows: FewCells,
  passes: FewPasses,
  picks: [Pick; 4],
) {
  ratios = picks.map(pick => [1.0, 3.0, 1e5, F64.max_value()][pick])
  crowding = Crowding { bottom: ratios[0], right: ratios[1], top: ratios[2], left: ratios[3] }
  blended = Grid.fill(scribble.region(), columns, rows, crowding, passes: 0)
  smoothed = Grid.fill(scribble.region(), columns, rows, crowding, passes)
  expect smoothed.nodes.size == rows + 1
  expect smoothed.nodes.all(row => row.size == columns + 1 and row.all(node => node.is_finite()))
  expect smoothed.skews().all(row => row.all(skew => 0.0 <= skew <= 1.0))
  expect border(smoothed) == border(blended)
  expect smoothed.folded_cells().size <= blended.folded_cells().size
}

// A plain way to find the point that's some fraction of the way along a curve.
fn point_at(curve: [Point], fraction: F64) -> Point {
  steps = List.filled_by(curve.size - 1, i => curve[i + 1] - curve[i])
  var left = fraction * math.sum_of(steps, it => it.x.hypot(it.y))
  for i, it in steps {
    size = it.x.hypot(it.y)
    if left < size { return curve[i] + it * (left / size) }
    left -= size
  }

  curve[curve.size - 1]
}

test "each side's nodes are in order along the curve that was given, at its crowding" (
  scribble: Scribble,
  columns: FewCells,
  rows: FewCells,
  picks: [Pick; 4],
) {
  ratios = picks.map(pick => [1.0, 3.0, 50.0, 1e5][pick])
  (bottom, right, top, left) = (ratios[0], ratios[1], ratios[2], ratios[3])
  region = scribble.region()
  grid = Grid.fill(region, columns, rows, Crowding { bottom, right, top, left }, passes: 2)
  for side in Side.all {
    along = if side is :bottom | :top {
      fractions(columns, left, right)
    } else {
      fractions(rows, bottom, top)
    }

    nodes = grid.side(side)
    curves = [copy region.side(side), region.side(side).reversed()]
    expect curves.any(curve => every k, node in nodes {
      distance(node, point_at(curve, along[k])) < 1e-9
    })
  }
}

test "curves that mix the largest and the smallest coordinates give finite nodes" (
  picks: [(Extreme, Extreme); 8],
  columns: FewCells,
  rows: FewCells,
  ratio: Pick,
) {
  region = extreme_region(picks)
  hard = [1.0, 1e5, 1e200, F64.max_value()][ratio]
  grid = Grid.fill(region, columns, rows, Crowding { left: hard, top: hard }, 3, tolerance: 0.0)
  expect grid.nodes.all(row => row.all(node => node.is_finite()))
  expect grid.skews().all(row => row.all(skew => 0.0 <= skew <= 1.0))
  expect grid.folded_cells() == exactly_folded_cells(grid, grid.is_clockwise)
}

fn exactly_folded_cells(grid: Grid, is_clockwise: Bool) -> List<Cell> {
  var folded = List<Cell>()
  for row in 0..grid.rows {
    for column in 0..grid.columns {
      var at = [(0, 0), (0, 1), (1, 1), (1, 0)].map(((i, j)) => grid.nodes[row + i][column + j])
      if is_clockwise { at.reverse() }
      if is_exactly_folded(at[0], at[1], at[2], at[3]) { folded.push(Cell { column, row }) }
    }
  }

  folded
}

test "the report is exact, and smoothing adds no folds, in thin layers far from the origin" {
  (shape, is_mirrored) = (each(step(), hairpin()), each(false, true))
  offset = each(0.0, 1e9, 1e15)
  region = moved(if is_mirrored { mirrored(shape) } else { shape }, at => {
    at.rotate(point(0.6, 0.8)) + point(offset, offset)
  })

  crowding = each(Crowding {}, Crowding { bottom: 1e15 }, Crowding { bottom: 1e200, left: 1e200 })
  (blended, smoothed) = (Grid.fill(region, 10, 4, crowding, 0), Grid.fill(region, 10, 4, crowding))
  (before, after) =
    (exactly_folded_cells(blended, is_mirrored), exactly_folded_cells(smoothed, is_mirrored))
  expect blended.folded_cells() == before and smoothed.folded_cells() == after
  expect after.size <= before.size
}

test "a fold that's many cells wide clears in a few passes" {
  region = each(step(), hairpin())
  (columns, rows, ratio) = each((101, 50, 1.0), (64, 33, 1000.0))
  expect Grid.fill(region, columns, rows, Crowding { bottom: ratio }, 0).folded_cells().size > 20
  expect Grid.fill(region, columns, rows, Crowding { bottom: ratio }, 20).folded_cells() == []
}

test "no fold lingers at the inner corner of a hairpin, wherever that is" {
  (start, corner) = (each(2.0, 2.2, 2.4), point(each(3.3, 3.5, 3.65), each(1.0, 1.2)))
  (columns, rows, ratio) = each((30, 11, 1.0), (26, 13, 100.0), (36, 14, 1000.0))
  inner = [point(start, corner.y), corner, point(corner.x, 2), point(0, 2)]
  grid = Grid.fill(between(hairpin().bottom, inner), columns, rows, Crowding { bottom: ratio }, 200)
  expect grid.folded_cells() == []
}

test "further smoothing clears the folds in a cavity's thin layers, in one call or several" {
  var grid = Grid.fill(cavity(1.0, 1.5, 1.7), 40, 20, Crowding { bottom: 100.0 })
  calls = each(1, 4)
  for _ in 0..calls { grid.smooth(200 / calls) }
  expect grid.folded_cells() == []
}

const thin_walls = Walls { bottom: 1e-5, top: 1e-5 }

test "a step between thin walls has no folds, whichever side is its left" {
  region = between(polyline([(0, 0), (0.7, 0), (0.7, 0.7), (3, 0.7)]), step().top)
  grid = Grid.fill(each(region, mirrored(region)), 40, 10, passes: 200, walls: thin_walls)
  expect grid.folded_cells() == []
}

test "a cavity between thin walls has no folds at 50 passes or at 100" {
  grid = Grid.fill(cavity(1.0, 2.2, 1.4), 80, 30, passes: each(50, 100), walls: thin_walls)
  expect grid.folded_cells() == []
}

// Taken in one go, 51 passes tangle this one, though 50 don't.
test "a hairpin has no more folds for being given more than 50 passes" {
  region = mirrored(between(hairpin().bottom, polyline([(2.4, 1), (3.6, 1), (3.6, 1.6), (0, 1.6)])))
  grid = Grid.fill(region, 40, 10, passes: each(50, 51, 100, 200), walls: thin_walls)
  expect grid.folded_cells() == []
}

test "further smoothing clears any cavity or rib, however thin its layers and however it lies" (
  from: Pick,
  width: Pick,
  depth: Pick,
  layers: Pick,
  is_mirrored: Bool,
  is_transposed: Bool,
) {
  left = 0.5 + 0.3 * F64(from)
  shape = cavity(left, left + 0.3 * F64(width + 1), [-0.7, 0.5, 1.2, 1.9][depth])
  region = if is_mirrored { mirrored(shape) } else { shape }
  (ratio, height) = [(100.0, none), (1000.0, none), (1.0, some(1e-3)), (1.0, some(1e-5))][layers]
  var grid = if is_transposed {
    Grid.fill(transposed(region), 12, 36, Crowding { left: ratio }, walls: Walls { left: height })
  } else {
    Grid.fill(region, 36, 12, Crowding { bottom: ratio }, walls: Walls { bottom: height })
  }

  if grid.folded_cells() != [] { grid.smooth(200) }
  expect grid.folded_cells() == []
}

test "a fold that no move can mend is still reported" {
  // The corner at (2, 2) points into the region, so the cell there is concave in any grid.
  dart = quadrilateral(point(0, 0), point(4.5, 0), point(2, 2), point(0, 4.5))
  expect Grid.fill(dart, 12, 12).folded_cells().has(Cell { column: 11, row: 11 })
}

// The region between two arcs that start on the x axis. The inner one is the bottom.
fn sector(inner: F64, outer: F64, degrees: F64) -> Region {
  between(arc(inner, 0.0, degrees, 960), arc(outer, 0.0, degrees, 960))
}

// Fills a region between concentric arcs, which takes no passes, and then again with the passes
// that it would get if its arcs were too coarsely drawn to be recognized.
fn filled_both_ways(
  region: Region,
  columns: Int,
  rows: Int,
  crowding: Crowding = Crowding {},
  passes: Size = default_passes,
) -> Grid {
  if each(true, false) { return Grid.fill(region, columns, rows, crowding, passes) }

  var grid = Grid { ..Grid.fill(region, columns, rows, crowding, 0), is_settled: false }
  grid.smooth(passes)
  grid
}

test "the rings around a cylinder stay round, and its cells keep their height" {
  (ratio, low, high) = each((200.0, 0.0094, 0.0115), (1.0, 0.365, 0.447))
  cylinder = sector(0.5, 20.0, 360.0)
  grid = filled_both_ways(cylinder, 96, 48, Crowding { bottom: ratio }, each(50, 1000))
  expect worst_skew(grid) <= 0.051 and grid.folded_cells() == []
  expect grid.nodes.all(row => sharpest_turn(row) <= 5.75)
  expect heights(grid, :bottom).all(height => low <= height <= high)
}

test "an elbow keeps its right angles, in a mirror and whichever sides its arcs are" {
  elbow = sector(1.0, 3.0, 90.0)
  (region, columns, rows, wall) = each(
    (elbow, 20, 10, Side.bottom),
    (mirrored(elbow), 20, 10, Side.bottom),
    (transposed(elbow), 10, 20, Side.left),
  )

  grid = filled_both_ways(region, columns, rows, passes: each(50, 1000))
  expect worst_skew(grid) <= 0.055 and grid.folded_cells() == []
  expect heights(grid, wall).all(height => 0.18 <= height <= 0.22)
}

test "a wide elbow keeps its crowding" {
  grid =
    filled_both_ways(sector(1.0, 10.0, 90.0), 24, 24, Crowding { bottom: 20.0 }, each(50, 1000))
  expect worst_skew(grid) <= 0.051 and grid.folded_cells() == []
  expect heights(grid, :bottom).all(height => 0.0517 <= height <= 0.0633)
}

test "the rings around an ellipse get no kink at the cut" {
  ellipse = arc(1.0, 0.0, 360.0, 960).map(at => at * point(1, 0.5))
  region = between(ellipse, arc(10.0, 0.0, 360.0, 960))
  grid = Grid.fill(region, 96, 48, Crowding { bottom: 200.0 })
  expect grid.nodes.all(row => turn_at_cut(row) <= 30.0)
  expect grid.folded_cells() == []
}

test "smoothing unfolds thin layers over a step" {
  crowding = Crowding { bottom: 100.0 }
  expect Grid.fill(step(), 60, 30, crowding, passes: 0).folded_cells().size == 118
  expect Grid.fill(step(), 60, 30, crowding).folded_cells() == []
}

// A smoothed grid has to keep its blend's skew, its turns, and its cells' heights on the walls.
fn expect_as_blended(smoothed: Grid, blended: Grid, walls: [Side]) {
  expect worst_skew(smoothed) <= worst_skew(blended) + 0.03

  lines = blended.nodes + lines_from(blended, :bottom)
  for i, line in smoothed.nodes + lines_from(smoothed, :bottom) {
    expect sharpest_turn(line) <= sharpest_turn(lines[i]) + 2.0
  }

  for wall in walls {
    before = heights(blended, wall)
    for i, height in heights(smoothed, wall) {
      expect (height - before[i]).abs() <= 0.1 * before[i]
    }
  }
}

type Degrees = Int where 0 <= it < 360
type LayerCount = Int where 4 <= it <= 12

// A grid between a unit arc and another with the same center.
data Bend {
  center: (i8, i8),
  radius: Pick,
  start: Degrees,
  sweep: Pick,
  layers: LayerCount,
  crowding: [Pick; 4],
  is_mirrored: Bool,
  is_transposed: Bool,
}

// The other arc starts and ends `slant` degrees further around than the unit one.
fn Bend.blended(self, cells: Int = 32, slant: (F64, F64) = (0.0, 0.0), growth: F64 = 1.0) -> Grid {
  (start, sweep) = (F64(@start), [360.0, 90.0, 20.0, 250.0][@sweep])
  center = point(F64(@center.0), F64(@center.1))
  unit = arc(1.0, start, start + sweep).map(at => center + at)
  radius = [40.0, 3.0, 1.05, 0.1][@radius]
  other = arc(radius, start + slant.0, start + sweep + slant.1).map(at => center + at)
  region = if @is_mirrored { mirrored(between(unit, other)) } else { between(unit, other) }

  ratios = [1.0, 5.0, 20.0, 200.0]
  (on_unit, on_other) = (ratios[@crowding[0]], ratios[@crowding[1]])
  (at_start, at_end) = (1.0 + growth * F64(@crowding[2]), 1.0 + growth * F64(@crowding[3]))
  if @is_transposed {
    crowding = Crowding { left: on_unit, right: on_other, bottom: at_start, top: at_end }
    Grid.fill(transposed(region), @layers, cells, crowding, passes: 0)
  } else {
    crowding = Crowding { bottom: on_unit, top: on_other, left: at_start, right: at_end }
    Grid.fill(region, cells, @layers, crowding, passes: 0)
  }
}

fn Bend.walls(self) -> [Side; 2] {
  if @is_transposed { [:left, :right] } else { [:bottom, :top] }
}

test "a grid between two arcs with one center stays as blended, however long it's smoothed" (
  bend: Bend,
) {
  blended = bend.blended()

  // The passes have to keep it too, since an arc that's coarsely drawn isn't recognized as one.
  var grid = Grid { ..blended, is_settled: false }
  for passes in [1, 9, 90] {
    grid.smooth(passes)
    expect_as_blended(grid, blended, bend.walls())
  }
}

type Slant = Int where -15 <= it <= 15

test "a bend with slanted ends or uneven cells stays as blended, unless that's folded" (
  bend: Bend,
  cells: FewCells,
  slant: (Slant, Slant),
  growth: u8,
) {
  // A closed arc can't end any further around than it starts.
  end_slant = if bend.sweep == 0 { slant.0 } else { slant.1 }
  blended = bend.blended(cells + 2, (F64(slant.0), F64(end_slant)), F64(growth))
  if blended.folded_cells() != [] { return }

  var grid = copy blended
  grid.smooth()
  expect_as_blended(grid, blended, bend.walls())
}

// The ellipse above may turn 18.5 degrees more at its cut than its blend does, and so may these.
test "an oval body gets no kink at its cut, and keeps thin cells even if it's off center" (
  squash: Pick,
  start: Degrees,
  offset: Pick,
  radius: Pick,
  layers: LayerCount,
  ratio: Pick,
) {
  oval = point(1, [0.5, 0.6, 0.8, 1.0][squash])
  body = arc(1.0, F64(start), F64(start + 360)).map(at => at * oval)
  cut = body[0].y.atan2(body[0].x).to_degrees()
  far = [10.0, 4.0, 20.0, 40.0][radius]
  region =
    between(body, arc(far, cut, cut + 360.0).map(at => at + point(0.1 * F64(offset) * far, 0)))
  blended = Grid.fill(region, 48, layers, Crowding { bottom: [200.0, 20.0, 5.0, 1.0][ratio] }, 0)
  var grid = copy blended
  grid.smooth()

  sharpest = blended.nodes.map(row => turn_at_cut(row)).max() else panic("a grid has rows")
  expect grid.nodes.all(row => turn_at_cut(row) <= sharpest + 18.5)

  // Smooth lines bunch at an oval's tips and spread along its flanks, by up to about 2 times here.
  before = heights(blended, :bottom)
  for i, height in heights(grid, :bottom) { expect before[i] / 3.0 <= height <= before[i] * 3.0 }
}

test "a grid between concentric arcs stays as blended if its ends slant, or its cells are few" {
  blended = each(
    Grid.fill(between(arc(1.0, 0.0, 90.0), arc(3.0, 0.0, 140.0)), 20, 10, passes: 0),
    Grid.fill(between(arc(0.5, 0.0, 360.0), arc(20.0, 45.0, 405.0)), 48, 24, passes: 0),
    Grid.fill(sector(1.0, 40.0, 360.0), 52, 2, Crowding { bottom: 1e4, left: 200.0 }, passes: 0),
  )

  var grid = copy blended
  grid.smooth()
  expect_as_blended(grid, blended, [:bottom, :top])
}

test "a grid between concentric arcs stays as blended if their points have been rounded" {
  elbow = between(arc(1.0, 0.0, 90.0), arc(3.0, 0.0, 140.0))

  // An arc that's made of two halves has a point twice, and the two may differ in their last bits.
  halves = arc(1.0, 0.0, 45.0) + arc(1.0, -315.0, -270.0)
  region = each(moved(elbow, at => at.map(x => x.round_to(4))), Region { ..elbow, bottom: halves })
  expect_as_blended(Grid.fill(region, 20, 10), Grid.fill(region, 20, 10, passes: 0), [
    :bottom,
    :top,
  ])
}

test "a grid between concentric arcs is still smoothed if it's folded, or an end has a kink" {
  twisted = between(arc(1.0, 0.0, 120.0), arc(2.0, 0.0, 200.0))
  folds = Grid.fill(twisted, 30, 10, passes: 0).folded_cells().size
  expect Grid.fill(twisted, 30, 10).folded_cells().size < folds

  kinked = Region { ..sector(1.0, 3.0, 90.0), left: polyline([(1, 0), (2, -0.5), (3, 0)]) }
  expect sharpest_turn(lines_from(Grid.fill(kinked, 20, 10, passes: 0), :bottom)[10]) > 15.0
  expect sharpest_turn(lines_from(Grid.fill(kinked, 20, 10), :bottom)[10]) < 5.0
}

test "a grid between concentric arcs is smoothed again once a join has moved its nodes" {
  blended = Grid.fill(sector(1.0, 3.0, 90.0), 20, 10)
  var nodes = copy blended.nodes
  nodes[5][0] += point(0, 0.05)
  var grid = blended.with_nodes(nodes)
  grid.smooth()
  expect grid.nodes[5][1] != blended.nodes[5][1]
}
