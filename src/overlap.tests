import ./grid { Grid }
import ./lines { area }
import ./region { Region }
import ./shapes { arc, between, polyline }

test "each extra lap goes around the three probes that are inside, in either direction" {
  (laps, direction) = (each(1, 2, 3), each(1.0, -1.0))
  polygon = arc(1.0, 0.0, direction * 360.0 * F64(laps))
  expect overlaps(polygon, probes_beside(polygon, 1e-3)) == 3 * (laps - 1)
}

test "a polygon that's crossed or has no area covers nothing twice" {
  polygon = each(polyline([(0, 0), (1, 1), (1, 0), (0, 1)]), polyline([(0, 0), (1, 1)]))
  expect overlaps(polygon, probes_beside(polygon, 1e-3)) == 0
}

test "a grid goes around a diamond airfoil, whichever way that's listed" {
  diamond = polyline([(3, 0), (1, 0), (0.5, 0.1), (0, 0), (0.5, -0.1), (1, 0), (3, 0)])
  region = between(diamond, polyline([(3, -2), (-2, -2), (-2, 2), (3, 2)]))
  grid = Grid.fill(region, 60, 20, corner_angle: 10.0)
  expect grid.folded_cells() == [] and area(grid).abs().round_to(9) == 19.9

  backward = Region { ..region, bottom: diamond.reversed() }
  expect grid.nodes == Grid.fill(backward, 60, 20, corner_angle: 10.0).nodes
}

test "a grid goes around a square in a square" {
  inner = polyline([(0.1, 0), (0, -0.1), (-0.1, 0), (0, 0.1), (0.1, 0)])
  outer = polyline([(0.3, 0), (0, 0.3), (-0.3, 0), (0, -0.3), (0.3, 0)])
  grid = Grid.fill(between(inner, outer), 40, 10)
  expect grid.folded_cells() == [] and area(grid).abs().round_to(9) == 0.16
}

test "a grid goes around a cylinder with a splitter plate" {
  body = arc(0.5, 180.0, 0.0, 180) + polyline([(2.5, 0)]) + arc(0.5, 0.0, -180.0, 180)
  grid = Grid.fill(between(body, arc(5.0, -180.0, 180.0)), 120, 40, corner_angle: 30.0)
  expect area(grid).abs().round_to(2) == 77.72 and grid.folded_cells().size <= 1
}
