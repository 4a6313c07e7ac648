// Finds where an outline covers the same ground twice, as it does if a closed side runs backward.
import ./geometry { Point, distance, point, points_along }
import ./inside { point_inside }
import ./turn { turn_at }

// A curve's direction is measured over this fraction of its length.
const span = 1e-6

// Rounding can leave a sliver along a plate that's this wide, as a fraction of its coordinates.
const rounding = 1e-15

// Returns a point inside a polygon, unless that's within `reach` of its edge, or within rounding.
pub fn probe_inside(polygon: [Point], reach: F64 = 0.0) -> Point? {
  probe = try point_inside(polygon)
  var margin = reach
  for at in polygon { margin = max(margin, rounding * at.max_abs_component()) }
  steps = [point(margin, 0), point(-margin, 0), point(0, margin), point(0, -margin)]
  if steps.all(step => times_around(polygon, probe + step) != 0) { probe } else { none }
}

// Returns points that are `reach` away from a curve, on both sides of it and at a few places.
pub fn probes_beside(line: [Point], reach: F64) -> List<Point> {
  var probes = List<Point>()
  for fraction in [0.25, 0.5, 0.75] {
    near = points_along(line, [fraction, fraction + span])
    if near[0] == near[1] { continue }
    aside = (near[1] - near[0]).perpendicular() / distance(near[0], near[1]) * reach
    probes.extend([near[0] + aside, near[0] - aside])
  }

  probes
}

// How many extra times a polygon goes around the probes, in all. It's 0 if it doesn't cross itself.
pub fn overlaps(polygon: [Point], probes: [Point]) -> Int {
  probes.sum(probe => max(times_around(polygon, probe).abs() - 1, 0))
}

// Counts the edges that pass to the right of a point going up, less those that pass going down.
fn times_around(polygon: [Point], at: Point) -> Int {
  last = polygon.last() else return 0
  var times = 0, was_above = at.y < last.y
  for i, to in polygon {
    if (at.y < to.y) == was_above { continue }
    was_above = not was_above
    turn = turn_at(if i == 0 { last } else { polygon[i - 1] }, to, at)
    if was_above and turn is :left { times += 1 }
    if not was_above and turn is :right { times -= 1 }
  }

  times
}
