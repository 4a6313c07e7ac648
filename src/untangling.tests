// How smoothing takes out folds, with coarser grids and with second tries.
import ./choices { Pick }
import ./geometry { point }
import ./grid { Cell, Grid }
import ./shapes {
  between, cavity, hairpin, mirrored, moved, polyline, quadrilateral, step, transposed,
}
import ./spacing { Crowding }
import ./walls { Walls }

test "smoothing unfolds a step and a hairpin, at any scale and in a mirror" {
  shape = each(step(), hairpin())
  (x, y) = each((1.0, 1.0), (-1.0, 1.0), (1e-50, 1e-50), (1e59, 1e59))
  region = moved(shape, at => at * point(x, y))
  expect Grid.fill(region, 20, 10, passes: 0).folded_cells().size >= 4
  expect Grid.fill(region, 20, 10).folded_cells() == []
}

test "smoothing unfolds thin layers over a step" {
  crowding = Crowding { bottom: 100.0 }
  expect Grid.fill(step(), 60, 30, crowding, passes: 0).folded_cells().size == 118
  expect Grid.fill(step(), 60, 30, crowding).folded_cells() == []
}

test "a fold that's many cells wide clears in a few passes" {
  region = each(step(), hairpin())
  (columns, rows, ratio) = each((101, 50, 1.0), (64, 33, 1000.0))
  expect Grid.fill(region, columns, rows, Crowding { bottom: ratio }, 0).folded_cells().size > 20
  expect Grid.fill(region, columns, rows, Crowding { bottom: ratio }, 20).folded_cells() == []
}

test "no fold lingers at the inner corner of a hairpin, wherever that is" {
  (start, corner) = (each(2.0, 2.2, 2.4), point(each(3.3, 3.5, 3.65), each(1.0, 1.2)))
  (columns, rows, ratio) = each((30, 11, 1.0), (26, 13, 100.0), (36, 14, 1000.0))
  inner = [point(start, corner.y), corner, point(corner.x, 2), point(0, 2)]
  grid = Grid.fill(between(hairpin().bottom, inner), columns, rows, Crowding { bottom: ratio }, 200)
  expect grid.folded_cells() == []
}

test "further smoothing clears the folds in a cavity's thin layers, in one call or several" {
  var grid = Grid.fill(cavity(1.0, 1.5, 1.7), 40, 20, Crowding { bottom: 100.0 })
  calls = each(1, 4)
  for _ in 0..calls { grid.smooth(200 / calls) }
  expect grid.folded_cells() == []
}

const thin_walls = Walls { bottom: 1e-5, top: 1e-5 }

test "a step between thin walls has no folds, whichever side is its left" {
  region = between(polyline([(0, 0), (0.7, 0), (0.7, 0.7), (3, 0.7)]), step().top)
  grid = Grid.fill(each(region, mirrored(region)), 40, 10, passes: 200, walls: thin_walls)
  expect grid.folded_cells() == []
}

test "a cavity between thin walls has no folds at 50 passes or at 100" {
  grid = Grid.fill(cavity(1.0, 2.2, 1.4), 80, 30, passes: each(50, 100), walls: thin_walls)
  expect grid.folded_cells() == []
}

// Taken in one go, 51 passes tangle this one, though 50 don't.
test "a hairpin has no more folds for being given more than 50 passes" {
  region = mirrored(between(hairpin().bottom, polyline([(2.4, 1), (3.6, 1), (3.6, 1.6), (0, 1.6)])))
  grid = Grid.fill(region, 40, 10, passes: each(50, 51, 100, 200), walls: thin_walls)
  expect grid.folded_cells() == []
}

test "further smoothing clears any cavity or rib, however thin its layers and however it lies" (
  from: Pick,
  width: Pick,
  depth: Pick,
  layers: Pick,
  is_mirrored: Bool,
  is_transposed: Bool,
) {
  left = 0.5 + 0.3 * F64(from)
  shape = cavity(left, left + 0.3 * F64(width + 1), [-0.7, 0.5, 1.2, 1.9][depth])
  region = if is_mirrored { mirrored(shape) } else { shape }
  (ratio, height) = [(100.0, none), (1000.0, none), (1.0, some(1e-3)), (1.0, some(1e-5))][layers]
  var grid = if is_transposed {
    Grid.fill(transposed(region), 12, 36, Crowding { left: ratio }, walls: Walls { left: height })
  } else {
    Grid.fill(region, 36, 12, Crowding { bottom: ratio }, walls: Walls { bottom: height })
  }

  if grid.folded_cells() != [] { grid.smooth(200) }
  expect grid.folded_cells() == []
}

test "a fold that no move can mend is still reported" {
  // The corner at (2, 2) points into the region, so the cell there is concave in any grid.
  dart = quadrilateral(point(0, 0), point(4.5, 0), point(2, 2), point(0, 4.5))
  expect Grid.fill(dart, 12, 12).folded_cells().has(Cell { column: 11, row: 11 })
}
