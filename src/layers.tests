import ./grid { Grid }
import ./lines { expect_walls_met, lines_from, missed, turn }
import ./region { Region, Side }
import ./shapes {
  airfoil, arc, between, hairpin, mirrored, moved, parallelogram, polyline, quadrilateral, rotated,
  step, transposed, u_bend,
}
import ./spacing { Crowding }
import ./walls { Walls }

test "smoothing stands each first edge square on its wall, whichever side that is" {
  flipped = Region { ..parallelogram(), bottom: parallelogram().top, top: parallelogram().bottom }
  (region, columns, rows, wall, walls) = each(
    (parallelogram(), 8, 16, Side.bottom, Walls { bottom: 0.01 }),
    (mirrored(parallelogram()), 8, 16, Side.bottom, Walls { bottom: 0.01 }),
    (flipped, 8, 16, Side.top, Walls { top: 0.01 }),
    (transposed(parallelogram()), 16, 8, Side.left, Walls { left: 0.01 }),
    (transposed(flipped), 16, 8, Side.right, Walls { right: 0.01 }),
  )

  grid = Grid.fill(region, columns, rows, passes: each(1, 50), walls: walls)
  expect_walls_met(grid)
  for line in lines_from(grid, wall)[1..8] {
    expect distance(line[1], line[0] + point(0, 0.01)) < 1e-12
  }
}

test "an airfoil's wall is met with very thin cells, narrow ones, or crowding along it" {
  (columns, rows, height, ratio) =
    each((64, 96, 1e-8, 1.0), (400, 40, 0.003, 1.0), (96, 48, 1e-4, 10.0))
  crowding = Crowding { left: ratio, right: ratio }
  expect_walls_met(Grid.fill(airfoil(), columns, rows, crowding, walls: Walls { bottom: height }))
}

test "a step's wall is met gradually, wherever its corners fall and at any scale" {
  (columns, scale) = each((60, 1.0), (56, 1.0), (70, 1.0), (60, 1e-50), (60, 1e59))
  region = moved(step(), at => at * scale)
  expect_walls_met(Grid.fill(region, columns, 32, walls: Walls { bottom: 0.001 * scale }))
}

test "both walls of a U-bend, or of an elbow with a slanted end, are met gradually" {
  elbow = between(arc(1.0, 0.0, 90.0), arc(3.0, 0.0, 140.0))
  walls = Walls { bottom: 0.001, top: 0.001 }
  expect_walls_met(Grid.fill(each(u_bend(), elbow), 80, 48, walls: walls))
}

type Tenths = Int where -5 <= it <= 5
type Thinness = Int where 0 <= it < 3

test "the walls of any gently waving channel are met gradually, however it's rotated" (
  waves: [Tenths; 4],
  slants: (Tenths, Tenths),
  thinness: Thinness,
  has_roof: Bool,
  degrees: u8,
) {
  curves = [0, 1].map(y => List.filled_by(101, i => {
    along = F64(i) / 100.0
    (slow, fast) = ((180.0 * along).to_radians().sin(), (540.0 * along).to_radians().sin())
    slant = F64(y) * (F64(slants.0) * (1.0 - along) + F64(slants.1) * along) / 10.0
    point(4.0 * along + slant, F64(y) + (F64(waves[y]) * slow + F64(waves[y + 2]) * fast) / 40.0)
  }))

  region = rotated(between(curves[0], curves[1]), F64(degrees).to_radians())
  height = [0.005, 0.002, 0.0005][thinness]
  walls = Walls { bottom: height, top: if has_roof { height } else { none } }
  expect_walls_met(Grid.fill(region, 30, 48, passes: 10, walls: walls))
}

test "a long channel that narrows gently has its walls met" {
  venturi =
    between(polyline([(0, 0), (100, 0.4), (200, 0)]), polyline([(0, 1), (100, 0.6), (200, 1)]))
  dip = between(polyline([(0, 0), (100, 0)]), polyline([(0, 1), (50, 0.5), (100, 1)]))
  (region, walls) =
    each((venturi, Walls { bottom: 0.001, top: 0.001 }), (dip, Walls { bottom: 0.001 }))
  grid = Grid.fill(region, 100, 32, walls: walls)
  expect grid.folded_cells() == [] and grid.misses().size == 0
}

fn bearing_gap(offset: F64, passes: Size = 50) -> Grid {
  shaft = arc(50.0, 0.0, 360.0, 720).map(at => at + point(offset, 0))
  walls = Walls { bottom: 0.0002, top: 0.0002 }
  Grid.fill(between(shaft, arc(50.05, 0.0, 360.0, 720)), 180, 20, passes: passes, walls: walls)
}

test "a bearing that's slightly off center has its walls met" {
  grid = bearing_gap(each(0.01, 0.001))
  expect grid.folded_cells() == [] and grid.misses().size == 0
}

test "a bearing that's centered is left as blended" {
  expect bearing_gap(0.0).nodes == bearing_gap(0.0, passes: 0).nodes
}

test "a wall's kink doesn't reach the rows that are far from it" {
  roof = polyline([(0, 0), (1, 0.5), (2, 0)])
  region = between(roof, roof.map(at => at + point(0, 2)))
  row = Grid.fill(region, 20, 20, walls: Walls { bottom: 0.01 }).nodes[15]
  expect turn(row[9], row[10], row[11]) < 10.0  // In the blend it's 53.
}

test "smoothing a little at a time gives the same grid as all at once" {
  walls = Walls { bottom: 0.01, top: 0.01 }
  var grid = Grid.fill(u_bend(), 30, 20, passes: 0, walls: walls)
  for _ in 0..20 { grid.smooth(1) }
  expect grid.nodes == Grid.fill(u_bend(), 30, 20, passes: 20, walls: walls).nodes
}

test "further smoothing adds no misses, even where the smoother grid would be harder to fit" {
  var grid = Grid.fill(hairpin(), 70, 20, walls: Walls { bottom: 0.001, top: 0.001 })
  expect grid.misses() == []
  grid.smooth()
  expect grid.misses() == [] and grid.folded_cells() == []
}

test "walls that meet squarely are all met gradually, even if their heights differ widely" {
  elbow = between(arc(1.0, 0.0, 90.0), arc(3.0, 0.0, 90.0))
  (columns, rows, walls) = each(
    (50, 50, Walls { bottom: 0.002, right: 0.002, top: 0.002, left: 0.002 }),
    (30, 80, Walls { bottom: 1e-6, left: 0.01 }),
    (80, 30, Walls { top: 0.01, right: 1e-6 }),
  )

  expect_walls_met(Grid.fill(elbow, columns, rows, walls: walls))
}

test "walls that meet at a slant are only missed near their corners" {
  region = quadrilateral(point(0, 0), point(1, 0), point(1.4, 1.3), point(0.2, 1))
  walls = Walls { bottom: 0.002, right: 0.002, top: 0.002, left: 0.002 }
  grid = Grid.fill(region, 40, 40, walls: walls)
  expect grid.folded_cells() == []

  // The node that's one in from a corner can't suit both walls. The sharpest corner costs two more.
  expect grid.misses().size <= 6
  expect grid.misses().all(miss => miss.position <= 3 or miss.position >= 37)
}

test "of two walls that meet at a slant, the lower is met, or at one height the bottom" {
  region = quadrilateral(point(0, 0), point(1, 0), point(1.3, 1), point(0.3, 1))
  level = Grid.fill(region, 30, 30, walls: Walls { bottom: 0.002, left: 0.002 })
  expect missed(level) == [(Side.left, 1)]

  lower_left = Grid.fill(region, 30, 30, walls: Walls { bottom: 0.002, left: 0.001 })
  expect missed(lower_left).has((Side.bottom, 1))
  expect lower_left.misses().all(miss => miss.side != :left)
  expect level.folded_cells() == [] and lower_left.folded_cells() == []
}

test "a wall that's too high for a sharp corner is missed there, and met elsewhere" {
  // The step's foot is 2/7 of the way along its wall.
  (region, columns, height, corner) = each((step(), 300, 0.02, 86), (parallelogram(), 100, 0.05, 0))
  grid = Grid.fill(region, columns, 20, walls: Walls { bottom: height })
  expect grid.folded_cells() == [] and grid.misses() != []
  expect grid.misses().all(miss => (miss.position - corner).abs() <= 12)
}

test "a fold that no move can mend doesn't keep the rest of a wall from being met" {
  dart = quadrilateral(point(0, 0), point(4.5, 0), point(2, 2), point(0, 4.5))
  grid = Grid.fill(dart, 30, 30, walls: Walls { bottom: 0.01, top: 0.01 })
  expect grid.folded_cells().size == 1
  expect grid.misses().all(miss => miss.side == :top and miss.position >= 26)
}
