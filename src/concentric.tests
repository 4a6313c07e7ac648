// Smoothing mustn't spoil a grid between concentric arcs. Recognizing them is in arcs.tests.
import ./choices { Degrees, FewCells, LayerCount, Pick }
import ./geometry { point }
import ./grid { Grid, unrecognized }
import ./lines { heights, lines_from, sharpest_turn }
import ./region { Region, Side }
import ./shapes { arc, between, mirrored, moved, polyline, transposed }
import ./spacing { Crowding, fractions }

// The region between two arcs that start on the x axis. The inner one is the bottom.
fn sector(inner: F64, outer: F64, degrees: F64) -> Region {
  between(arc(inner, 0.0, degrees, 960), arc(outer, 0.0, degrees, 960))
}

fn worst_skew(grid: Grid) -> F64 {
  grid.skews().flat_map(row => row).max() else panic("a grid has cells")
}

// Fills a region between concentric arcs, which takes no passes, and then again with the passes
// that it would get if its arcs were too coarsely drawn to be recognized.
fn filled_both_ways(
  region: Region,
  columns: Int,
  rows: Int,
  crowding: Crowding = Crowding {},
  passes: Size = 50,
) -> Grid {
  if each(true, false) { return Grid.fill(region, columns, rows, crowding, passes) }

  var grid = unrecognized(Grid.fill(region, columns, rows, crowding, 0))
  grid.smooth(passes)
  grid
}

test "a smoothed ring has the radii that its crowding asks for" {
  ratio = each(1.0, 100.0)
  ring = between(arc(1.0, 360.0, 0.0), arc(2.0, 360.0, 0.0))
  grid = filled_both_ways(ring, 60, 8, Crowding { bottom: ratio }, passes: 100)
  for row, height in fractions(8, ratio, 1.0) {
    expect (grid.nodes[row][30].length() - 1.0 - height).abs() <= 0.02 * height + 1e-12
  }
}

test "the rings around a cylinder stay round, and its cells keep their height" {
  (ratio, low, high) = each((200.0, 0.0094, 0.0115), (1.0, 0.365, 0.447))
  cylinder = sector(0.5, 20.0, 360.0)
  grid = filled_both_ways(cylinder, 96, 48, Crowding { bottom: ratio }, each(50, 1000))
  expect worst_skew(grid) <= 0.051 and grid.folded_cells() == []
  expect grid.nodes.all(row => sharpest_turn(row) <= 5.75)
  expect heights(grid, :bottom).all(height => low <= height <= high)
}

test "an elbow keeps its right angles, in a mirror and whichever sides its arcs are" {
  elbow = sector(1.0, 3.0, 90.0)
  (region, columns, rows, wall) = each(
    (elbow, 20, 10, Side.bottom),
    (mirrored(elbow), 20, 10, Side.bottom),
    (transposed(elbow), 10, 20, Side.left),
  )

  grid = filled_both_ways(region, columns, rows, passes: each(50, 1000))
  expect worst_skew(grid) <= 0.055 and grid.folded_cells() == []
  expect heights(grid, wall).all(height => 0.18 <= height <= 0.22)
}

test "a wide elbow keeps its crowding" {
  grid =
    filled_both_ways(sector(1.0, 10.0, 90.0), 24, 24, Crowding { bottom: 20.0 }, each(50, 1000))
  expect worst_skew(grid) <= 0.051 and grid.folded_cells() == []
  expect heights(grid, :bottom).all(height => 0.0517 <= height <= 0.0633)
}

// A smoothed grid has to keep its blend's skew, its turns, and its cells' heights on the walls.
fn expect_as_blended(smoothed: Grid, blended: Grid, walls: [Side]) {
  expect worst_skew(smoothed) <= worst_skew(blended) + 0.03

  lines = blended.nodes + lines_from(blended, :bottom)
  for i, line in smoothed.nodes + lines_from(smoothed, :bottom) {
    expect sharpest_turn(line) <= sharpest_turn(lines[i]) + 2.0
  }

  for wall in walls {
    before = heights(blended, wall)
    for i, height in heights(smoothed, wall) {
      expect (height - before[i]).abs() <= 0.1 * before[i]
    }
  }
}

// A grid between a unit arc and another with the same center.
data Bend {
  center: (i8, i8),
  radius: Pick,
  start: Degrees,
  sweep: Pick,
  layers: LayerCount,
  crowding: [Pick; 4],
  is_mirrored: Bool,
  is_transposed: Bool,
}

// The other arc starts and ends `slant` degrees further around than the unit one.
fn Bend.blended(self, cells: Int = 32, slant: (F64, F64) = (0.0, 0.0), growth: F64 = 1.0) -> Grid {
  (start, sweep) = (F64(@start), [360.0, 90.0, 20.0, 250.0][@sweep])
  center = point(F64(@center.0), F64(@center.1))
  unit = arc(1.0, start, start + sweep).map(at => center + at)
  radius = [40.0, 3.0, 1.05, 0.1][@radius]
  other = arc(radius, start + slant.0, start + sweep + slant.1).map(at => center + at)
  region = if @is_mirrored { mirrored(between(unit, other)) } else { between(unit, other) }

  ratios = [1.0, 5.0, 20.0, 200.0]
  (on_unit, on_other) = (ratios[@crowding[0]], ratios[@crowding[1]])
  (at_start, at_end) = (1.0 + growth * F64(@crowding[2]), 1.0 + growth * F64(@crowding[3]))
  if @is_transposed {
    crowding = Crowding { left: on_unit, right: on_other, bottom: at_start, top: at_end }
    Grid.fill(transposed(region), @layers, cells, crowding, passes: 0)
  } else {
    crowding = Crowding { bottom: on_unit, top: on_other, left: at_start, right: at_end }
    Grid.fill(region, cells, @layers, crowding, passes: 0)
  }
}

fn Bend.walls(self) -> [Side; 2] {
  if @is_transposed { [:left, :right] } else { [:bottom, :top] }
}

test "a grid between two arcs with one center stays as blended, however long it's smoothed" (
  bend: Bend,
) {
  blended = bend.blended()

  // The passes have to keep it too, since an arc that's coarsely drawn isn't recognized as one.
  var grid = unrecognized(blended)
  for passes in [1, 9, 90] {
    grid.smooth(passes)
    expect_as_blended(grid, blended, bend.walls())
  }
}

type Slant = Int where -15 <= it <= 15

test "a bend with slanted ends or uneven cells stays as blended, unless that's folded" (
  bend: Bend,
  cells: FewCells,
  slant: (Slant, Slant),
  growth: u8,
) {
  // A closed arc can't end any further around than it starts.
  end_slant = if bend.sweep == 0 { slant.0 } else { slant.1 }
  blended = bend.blended(cells + 2, (F64(slant.0), F64(end_slant)), F64(growth))
  if blended.folded_cells() != [] { return }

  var grid = copy blended
  grid.smooth()
  expect_as_blended(grid, blended, bend.walls())
}

test "a grid between concentric arcs stays as blended if its ends slant, or its cells are few" {
  blended = each(
    Grid.fill(between(arc(1.0, 0.0, 90.0), arc(3.0, 0.0, 140.0)), 20, 10, passes: 0),
    Grid.fill(between(arc(0.5, 0.0, 360.0), arc(20.0, 45.0, 405.0)), 48, 24, passes: 0),
    Grid.fill(sector(1.0, 40.0, 360.0), 52, 2, Crowding { bottom: 1e4, left: 200.0 }, passes: 0),
  )

  var grid = copy blended
  grid.smooth()
  expect_as_blended(grid, blended, [:bottom, :top])
}

test "a grid between concentric arcs stays as blended if their points have been rounded" {
  elbow = between(arc(1.0, 0.0, 90.0), arc(3.0, 0.0, 140.0))

  // An arc that's made of two halves has a point twice, and the two may differ in their last bits.
  halves = arc(1.0, 0.0, 45.0) + arc(1.0, -315.0, -270.0)
  region = each(moved(elbow, at => at.map(x => x.round_to(4))), Region { ..elbow, bottom: halves })
  expect_as_blended(Grid.fill(region, 20, 10), Grid.fill(region, 20, 10, passes: 0), [
    :bottom,
    :top,
  ])
}

test "a grid between concentric arcs is still smoothed if it's folded, or an end has a kink" {
  twisted = between(arc(1.0, 0.0, 120.0), arc(2.0, 0.0, 200.0))
  folds = Grid.fill(twisted, 30, 10, passes: 0).folded_cells().size
  expect Grid.fill(twisted, 30, 10).folded_cells().size < folds

  kinked = Region { ..sector(1.0, 3.0, 90.0), left: polyline([(1, 0), (2, -0.5), (3, 0)]) }
  expect sharpest_turn(lines_from(Grid.fill(kinked, 20, 10, passes: 0), :bottom)[10]) > 15.0
  expect sharpest_turn(lines_from(Grid.fill(kinked, 20, 10), :bottom)[10]) < 5.0
}

test "a grid between concentric arcs is smoothed again once a join has moved its nodes" {
  blended = Grid.fill(sector(1.0, 3.0, 90.0), 20, 10)
  var nodes = copy blended.nodes
  nodes[5][0] += point(0, 0.05)
  var grid = blended.with_nodes(nodes)
  grid.smooth()
  expect grid.nodes[5][1] != blended.nodes[5][1]
}
