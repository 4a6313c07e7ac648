import ./choices { Pick }
import ./geometry { point }
import ./grid { Grid }
import ./lines { area }
import ./region { Region, default_tolerance, outline }
import ./shapes { arc, between, listed, moved, polyline, rotated, transposed }

test "each extra lap goes around the three probes that are inside, in either direction" {
  (laps, direction) = (each(1, 2, 3), each(1.0, -1.0))
  polygon = arc(1.0, 0.0, direction * 360.0 * F64(laps))
  expect extra_laps(polygon, probes_beside(polygon, 1e-3)) == 3 * (laps - 1)
}

test "a polygon that's crossed or has no area covers nothing twice" {
  polygon = each(polyline([(0, 0), (1, 1), (1, 0), (0, 1)]), polyline([(0, 0), (1, 1)]))
  expect extra_laps(polygon, probes_beside(polygon, 1e-3)) == 0
}

test "a grid goes around a diamond airfoil, whichever way that's listed" {
  diamond = polyline([(3, 0), (1, 0), (0.5, 0.1), (0, 0), (0.5, -0.1), (1, 0), (3, 0)])
  region = between(diamond, polyline([(3, -2), (-2, -2), (-2, 2), (3, 2)]))
  grid = Grid.fill(region, 60, 20, corner_angle: 10.0)
  expect grid.folded_cells() == [] and area(grid).abs().round_to(9) == 19.9

  backward = Region { ..region, bottom: diamond.reversed() }
  expect grid.nodes == Grid.fill(backward, 60, 20, corner_angle: 10.0).nodes
}

test "a grid goes around a square in a square" {
  inner = polyline([(0.1, 0), (0, -0.1), (-0.1, 0), (0, 0.1), (0.1, 0)])
  outer = polyline([(0.3, 0), (0, 0.3), (-0.3, 0), (0, -0.3), (0.3, 0)])
  grid = Grid.fill(between(inner, outer), 40, 10)
  expect grid.folded_cells() == [] and area(grid).abs().round_to(9) == 0.16
}

test "a grid goes around a cylinder with a splitter plate" {
  body = arc(0.5, 180.0, 0.0, 180) + polyline([(2.5, 0)]) + arc(0.5, 0.0, -180.0, 180)
  grid = Grid.fill(between(body, arc(5.0, -180.0, 180.0)), 120, 40, corner_angle: 30.0)
  expect area(grid).abs().round_to(2) == 77.72 and grid.folded_cells().size <= 1
}

type Corners = Int where 2 <= it <= 6

// A wake is drawn out and back, as part of the body's side or of the two cuts.
type Layout = c_grid | ring | ring_with_plate | body_in_cuts

// A body with its tail on the x axis, in a box. A quarter of the stars are regular polygons.
data Body { layout: Layout, corners: Corners, notch: Pick, size: Pick, wake: Pick, steps: Pick }

// Every side runs as it does in an outline that covers no ground twice.
fn Body.region(self) -> Region {
  // The cuts may cross by a millionth of the perimeter, so a body between them has to be thicker.
  sizes = polyline([(1, 1), (1, 0.1), (1, 1e-8), (1e-6, 1e-6)])
  size = sizes[if @layout is :body_in_cuts { @size % 2 } else { @size }]
  var star = arc(1.0, 0.0, -360.0, 2 * @corners).map(at => at * size)
  for i in 1..star.size by 2 { star[i] *= [1.0, 0.9, 0.5, 0.1][@notch] }
  star[2 * @corners] = star[0]

  (end, steps) = ([1.0, 2.0, 5.0, 300.0][@wake], [1, 2, 7, 200][@steps])
  wake = List.filled_by(steps, i => point(size.x + end * F64(i + 1) / F64(steps), 0))
  box = polyline([(1, -2), (-2, -2), (-2, 2), (1, 2)]).map(at => at * (size.x + end))
  around = [point(box[0].x, 0)] + box + [point(box[0].x, 0)]
  match @layout {
    :c_grid => between(wake.reversed() + star + wake, box)
    :ring => between(star, around)
    :ring_with_plate => {
      plate = wake.map(at => point(-1.5 * at.x, 0))
      halves = star[..=@corners] + plate + plate.reversed() + star[@corners..]
      between(halves, around)
    }
    :body_in_cuts => Region {
      bottom: [star[@corners]],
      right: star[@corners..] + wake,
      top: around,
      left: star[..=@corners].reversed() + wake,
    }
  }
}

test "a closed side runs the way that covers no ground twice, at any size or rotation" (
  body: Body,
  degrees: u8,
  scale: Pick,
  is_transposed: Bool,
) {
  right = moved(
    rotated(body.region(), F64(degrees).to_radians()),
    at => at * [1.0, 0.1, 1e55, 1e-200][scale],
  )
  (flips_body, flips_box) = (each(false, true), each(false, true))
  given = Region {
    ..right,
    bottom: listed(right.bottom, flips_body),
    top: listed(right.top, flips_box),
  }

  found = if is_transposed {
    transposed(outline(transposed(given), default_tolerance))
  } else {
    outline(given, default_tolerance)
  }

  // Two rings may both run backward, and then they follow the body.
  is_backward = flips_body and body.layout is :ring | :ring_with_plate
  expect found.top == listed(right.top, is_backward)
  expect body.layout is :body_in_cuts or found.bottom == listed(right.bottom, is_backward)
}
