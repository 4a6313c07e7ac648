import ./geometry { distance, point }
import ./shapes { arc, between, quadrilateral, rectangle }

test "a rectangle gets evenly spaced rows and columns" {
  grid = Grid.fill(rectangle(1, 1, 4, 2), 2, 1)
  expect grid.nodes
    == [[point(1, 1), point(3, 1), point(5, 1)], [point(1, 3), point(3, 3), point(5, 3)]]
  expect grid.skews() == [[0.0, 0.0]] and grid.folded_cells() == []
}

test "the cells at a crowded side are thinner by the ratio" {
  (crowding, thin_node) = each(
    (Crowding { left: 4.0 }, point(1, 2.5)),
    (Crowding { right: 4.0 }, point(4, 2.5)),
    (Crowding { bottom: 4.0 }, point(2.5, 1)),
    (Crowding { top: 4.0 }, point(2.5, 4)),
  )

  expect distance(Grid.fill(rectangle(0, 0, 5, 5), 2, 2, crowding).nodes[1][1], thin_node) < 1e-14
}

test "the blend between two arcs is a polar grid, whichever pair of sides they are" {
  bend = between(arc(1.0, 90.0, 0.0), arc(3.0, 90.0, 0.0))
  grid = Grid.fill(bend, 6, 4)
  turned = Region { left: bend.bottom, right: bend.top, bottom: bend.left, top: bend.right }
  mirror = Grid.fill(turned, 4, 6)
  for row in 0..=4 {
    for column in 0..=6 {
      polar = arc(1.0 + F64(row) / 2.0, 90.0, 0.0)[column * 60]
      expect distance(grid.nodes[row][column], polar) < 1e-12
      expect distance(mirror.nodes[column][row], polar) < 1e-12
    }
  }

  expect not grid.is_clockwise and mirror.is_clockwise
  expect grid.folded_cells() == [] and mirror.folded_cells() == []
}

test "a region may be a triangle" {
  grid = Grid.fill(quadrilateral(point(0, 0), point(3, 0), point(1, 2), point(1, 2)), 5, 7)
  expect grid.folded_cells() == [] and grid.nodes[7].all(node => node == point(1, 2))
}

test "the report names just the cells that fold" {
  // The bottom rises through the top at x = 3, which crosses the cells on each side of that.
  bottom = [point(0, 0), point(2.5, 0), point(3, 1.2), point(3.5, 0), point(6, 0)]
  grid = Grid.fill(between(bottom, [point(0, 1), point(6, 1)]), 6, 1)
  expect grid.folded_cells() == [Cell { column: 2, row: 0 }, Cell { column: 3, row: 0 }]
  expect grid.skews()[0].map(skew => skew == 1.0) == [false, false, true, true, false, false]
}

test "counts and crowding that make no grid are refused" {
  square = rectangle(0, 0, 1, 1)
  expect Grid.fill(square, 0, 3) fails :no_cells(0, 3)
  expect Grid.fill(square, 3, -1) fails :no_cells(3, -1)
  expect Grid.fill(square, 1 << 24, 1 << 24) fails :too_many_nodes(_, _)
  expect Grid.fill(square, Int.max_value(), Int.max_value()) fails :too_many_nodes(_, _)

  top = each(0.5, -2.0, F64.nan(), F64.infinity())
  expect Grid.fill(square, 2, 2, Crowding { top }) fails :bad_crowding(:top)
}
