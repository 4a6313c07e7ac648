import ./choices { Extreme, FewCells, Pick }
import ./exact { is_exactly_folded }
import ./geometry { point }
import ./lines { area }
import ./shapes {
  arc, between, extreme_region, hairpin, mirrored, moved, quadrilateral, rectangle, step,
}

// The same blend, as it would be if its arcs were too coarsely drawn to be recognized.
pub fn unrecognized(blended: Grid) -> Grid { Grid { ..blended, is_left_as_blended: false } }

test "a rectangle gets evenly spaced rows and columns" {
  grid = Grid.fill(rectangle(1, 1, 4, 2), 2, 1)
  expect grid.nodes
    == [[point(1, 1), point(3, 1), point(5, 1)], [point(1, 3), point(3, 3), point(5, 3)]]
  expect grid.skews() == [[0.0, 0.0]] and grid.folded_cells() == []
}

test "a region may be a triangle" {
  grid = Grid.fill(quadrilateral(point(0, 0), point(3, 0), point(1, 2), point(1, 2)), 5, 7)
  expect grid.folded_cells() == [] and grid.nodes[7].all(node => node == point(1, 2))
}

test "the report names just the cells that fold" {
  // The bottom rises through the top at x = 3, which crosses the cells on each side of that.
  bottom = [point(0, 0), point(2.5, 0), point(3, 1.2), point(3.5, 0), point(6, 0)]
  grid = Grid.fill(between(bottom, [point(0, 1), point(6, 1)]), 6, 1)
  expect grid.folded_cells() == [Cell { column: 2, row: 0 }, Cell { column: 3, row: 0 }]
  expect grid.skews()[0].map(skew => skew == 1.0) == [false, false, true, true, false, false]
}

test "a region can overlap itself with no folds" {
  grid = Grid.fill(between(arc(1.0, 0.0, 400.0, 400), arc(2.0, 0.0, 400.0, 400)), 80, 10)
  expect grid.folded_cells() == []
  expect area(grid).abs().round_to(4) == 10.4587  // The whole ring has 9.4248.
}

test "counts and crowding that make no grid are refused" {
  square = rectangle(0, 0, 1, 1)
  expect Grid.fill(square, 0, 3) fails :no_cells(0, 3)
  expect Grid.fill(square, 3, -1) fails :no_cells(3, -1)
  expect Grid.fill(square, 1 << 24, 1 << 24) fails :too_many_nodes(_, _)
  expect Grid.fill(square, Int.max_value(), Int.max_value()) fails :too_many_nodes(_, _)

  top = each(0.5, -2.0, F64.nan(), F64.infinity())
  expect Grid.fill(square, 2, 2, Crowding { top }) fails :bad_crowding(:top)
}

test "curves that mix the largest and the smallest coordinates give finite nodes" (
  picks: [(Extreme, Extreme); 8],
  columns: FewCells,
  rows: FewCells,
  ratio: Pick,
) {
  region = extreme_region(picks)
  hard = [1.0, 1e5, 1e200, F64.max_value()][ratio]
  grid = Grid.fill(region, columns, rows, Crowding { left: hard, top: hard }, 3, tolerance: 0.0)
  expect grid.nodes.all(row => row.all(node => node.is_finite()))
  expect grid.skews().all(row => row.all(skew => 0.0 <= skew <= 1.0))
  expect grid.folded_cells() == exactly_folded_cells(grid, grid.is_clockwise)
}

fn exactly_folded_cells(grid: Grid, is_clockwise: Bool) -> List<Cell> {
  var folded = List<Cell>()
  for row in 0..grid.rows {
    for column in 0..grid.columns {
      var at = [(0, 0), (0, 1), (1, 1), (1, 0)].map(((i, j)) => grid.nodes[row + i][column + j])
      if is_clockwise { at.reverse() }
      if is_exactly_folded(at[0], at[1], at[2], at[3]) { folded.push(Cell { column, row }) }
    }
  }

  folded
}

test "the report is exact, and smoothing adds no folds, in thin layers far from the origin" {
  (shape, is_mirrored) = (each(step(), hairpin()), each(false, true))
  offset = each(0.0, 1e9, 1e15)
  region = moved(if is_mirrored { mirrored(shape) } else { shape }, at => {
    at.rotate(point(0.6, 0.8)) + point(offset, offset)
  })

  crowding = each(Crowding {}, Crowding { bottom: 1e15 }, Crowding { bottom: 1e200, left: 1e200 })
  (blended, smoothed) = (Grid.fill(region, 10, 4, crowding, 0), Grid.fill(region, 10, 4, crowding))
  (before, after) =
    (exactly_folded_cells(blended, is_mirrored), exactly_folded_cells(smoothed, is_mirrored))
  expect blended.folded_cells() == before and smoothed.folded_cells() == after
  expect after.size <= before.size
}
