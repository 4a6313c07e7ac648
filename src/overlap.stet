// Finds where an outline covers the same ground twice, as it does if a closed side runs backward.
import ./closed { loops_back }
import ./geometry { Point, distance, length, point, points_along }
import ./inside { point_inside }
import ./region { Region, Side, default_tolerance }
import ./turn { turn_at }

// A curve's direction is measured over this fraction of its length.
const span = 1e-6

// Rounding can leave a sliver along a plate that's this wide, as a fraction of its coordinates.
const rounding = 1e-15

// A ring's cuts may cross by this fraction of its perimeter, if they were once rounded to F32s.
const cut_rounding = 1e-7

// The places where an outline is tried for an overlap. Reversing a closed side only changes how
// often the ground inside it is covered. If that makes an overlap, the side lies inside or around
// another closed side or the ground between the open ones, so a probe in each of those finds it.
pub type Probes {
  in_closed_sides: List<Point>,
  between_open_sides: List<Point>,
  // These choose between ways that all overlap, as they do if a ring's cuts cross.
  beside_sides: List<Point>,
}

// How badly an outline overlaps itself. Less is better, and each field outranks those below it.
pub type Overlap {
  // A body that's covered twice is worst.
  extra_laps_of_bodies: Int,
  // Then any other overlap is worse than none.
  has_any_other: Bool,
  extra_laps_beside_sides: Int,
}

pub Overlap is Ordered

// `between` is the region's outline with the closed sides' loops left out.
pub fn Probes.new(region: Region, closed: [Side], between: Region) -> Probes {
  open_ground = probe_inside(between.polygon(), cut_rounding * region.perimeter())
  Probes {
    in_closed_sides: closed.filter_map(side => probe_inside(region.side(side))),
    between_open_sides: if open_ground is some(probe) { [probe] } else { [] },
    beside_sides: probes_beside_sides(region),
  }
}

pub fn Probes.overlap_of(self, sides: Region) -> Overlap {
  polygon = sides.polygon()
  beside = extra_laps(polygon, @beside_sides)
  Overlap {
    extra_laps_of_bodies: extra_laps(polygon, @in_closed_sides),
    has_any_other: beside > 0 or extra_laps(polygon, @between_open_sides) > 0,
    extra_laps_beside_sides: beside,
  }
}

// Points that are just beyond rounding from each side. Beside a ring's cut, that's the rounding of
// the whole ring. But a side that loops back may go around a body that's far smaller than that.
fn probes_beside_sides(region: Region) -> List<Point> {
  Side.all.flat_map(side => {
    line = region.side(side)
    size = if loops_back(line) { length(line) } else { region.perimeter() }
    probes_beside(line, default_tolerance * size)
  })
}

// Returns a point inside a polygon, unless that's within `reach` of its edge, or within rounding.
fn probe_inside(polygon: [Point], reach: F64 = 0.0) -> Point? {
  probe = try point_inside(polygon)
  var margin = reach
  for at in polygon { margin = max(margin, rounding * at.max_abs_component()) }
  steps = [point(margin, 0), point(-margin, 0), point(0, margin), point(0, -margin)]
  if steps.all(step => times_around(polygon, probe + step) != 0) { probe } else { none }
}

// Returns points that are `reach` away from a curve, on both sides of it and at a few places.
fn probes_beside(line: [Point], reach: F64) -> List<Point> {
  var probes = List<Point>()
  for fraction in [0.25, 0.5, 0.75] {
    near = points_along(line, [fraction, fraction + span])
    if near[0] == near[1] { continue }
    aside = (near[1] - near[0]).perpendicular() / distance(near[0], near[1]) * reach
    probes.extend([near[0] + aside, near[0] - aside])
  }

  probes
}

// How many extra times a polygon goes around the probes, in all. It's 0 if it doesn't cross itself.
fn extra_laps(polygon: [Point], probes: [Point]) -> Int {
  probes.sum(probe => max(times_around(polygon, probe).abs() - 1, 0))
}

// Counts the edges that pass to the right of a point going up, less those that pass going down.
fn times_around(polygon: [Point], at: Point) -> Int {
  last = polygon.last() else return 0
  var times = 0, was_above = at.y < last.y
  for i, to in polygon {
    if (at.y < to.y) == was_above { continue }
    was_above = not was_above
    turn = turn_at(if i == 0 { last } else { polygon[i - 1] }, to, at)
    if was_above and turn is :left { times += 1 }
    if not was_above and turn is :right { times -= 1 }
  }

  times
}
