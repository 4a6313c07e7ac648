// Recognizes a region that lies between concentric arcs, since its blend has no kinks to take out.
import ./geometry { Point, distance, length, mix, point }
import ./region { Region }
import ./walls { Walls }

// How far a side may point off its arc or line, as a slope. It allows a little over 1 degree,
// which is enough for an arc that's drawn in steps of 2.
const max_stray = 0.02

// Rounding can turn a short segment any way. So a stretch of a side may be off its course by this
// much more, as a fraction of the side's size. That's 1e-4 for each end, and a little to spare.
const max_rounding = 2.5e-4

// Short segments are taken together, in stretches of up to this fraction of the side's size, so
// that a finely drawn bend can't pass for rounding. On an arc, it's under 2 degrees.
const max_stretch = 0.03

// Whether two opposite sides of an outline are arcs with one center, and the others are straight.
pub fn is_between_arcs(sides: Region) -> Bool {
  Region { bottom, right, top, left } = sides
  (are_concentric(bottom, top) and is_straight(left) and is_straight(right))
    or (are_concentric(left, right) and is_straight(bottom) and is_straight(top))
}

// Whether an outline lies between concentric arcs, and its blend can suit any walls. It can if
// only the arcs are walls, and the other two sides are radial.
pub fn is_best_left_blended(sides: Region, walls: Walls) -> Bool {
  claim if walls.is_empty() { result == is_between_arcs(sides) }

  Region { bottom, right, top, left } = sides
  if walls.is_empty() { return is_between_arcs(sides) }
  if walls.left is none and walls.right is none { return is_polar(bottom, top, left, right) }
  walls.bottom is none and walls.top is none and is_polar(left, right, bottom, top)
}

fn is_polar(a: [Point], b: [Point], start: [Point], end: [Point]) -> Bool {
  common_centers(a, b).any(center => {
    (keeps_radius(a, center) and keeps_radius(b, center))
      and (is_radial(start, center) and is_radial(end, center))
  })
}

// Across a narrow gap, arcs that are off center by under a degree would still miss a wall's height.
// So this only allows for rounding, of the points and of the center.
fn keeps_radius(line: [Point], center: Point) -> Bool {
  radius = distance(line[0], center)
  line.all(at => (distance(at, center) - radius).abs() <= 3.0 * max_rounding * radius)
}

fn is_radial(line: [Point], center: Point) -> Bool {
  [line[0], line[line.size - 1]].all(end => follows(line, length(line), _ => end - center))
}

fn are_concentric(a: [Point], b: [Point]) -> Bool { not common_centers(a, b).is_empty() }

// The estimates of a center that both lines go around.
fn common_centers(a: [Point], b: [Point]) -> List<Point> {
  center = center_of(if length(a) >= length(b) { a } else { b }) else return []

  // A short arc shows the way to its center better than the distance, so try what both say too.
  [center, where_axes_cross(a, b)].filter(at => {
    at.is_finite() and goes_around(a, at) and goes_around(b, at)
  })
}

// The point that's as far from each line's start as from its end.
fn where_axes_cross(a: [Point], b: [Point]) -> Point {
  (a_end, b_end) = (a[a.size - 1], b[b.size - 1])
  (middle, axis, chord) = (mix(a[0], a_end, 0.5), (a_end - a[0]).perpendicular(), b_end - b[0])
  middle + axis * ((mix(b[0], b_end, 0.5) - middle).dot(chord) / axis.dot(chord))
}

// The center of a circle through three of a line's points, which are far apart so that their
// rounding matters little. There's none if the line is straight but for rounding.
fn center_of(line: [Point]) -> Point? {
  offsets = line.map(at => at - line[0])
  u = offsets.max_by(it => it.length_squared()) else panic("a side has points")
  v = offsets.max_by(it => it.cross(u).abs()) else panic("a side has points")
  if v.cross(u).abs() <= max_rounding * u.length_squared() { return none }
  line[0] + (v * u.length_squared() - u * v.length_squared()).perpendicular() / (2.0 * v.cross(u))
}

fn goes_around(line: [Point], center: Point) -> Bool {
  follows(line, min(distance(line[0], center), length(line)), at => (at - center).perpendicular())
}

fn is_straight(line: [Point]) -> Bool {
  chord = line[line.size - 1] - line[0]
  chord != point(0, 0) and follows(line, chord.length(), _ => chord)
}

// Whether each stretch of a line is nearly parallel to the direction that's given for its start.
fn follows(line: [Point], size: F64, direction_at: fn(Point) -> Point) -> Bool {
  var from = line[0]
  for i in 1..line.size {
    if distance(from, line[i]) > max_stretch * size { from = line[i - 1] }
    (step, direction) = (line[i] - from, direction_at(from))
    rounding = max_rounding * size * direction.length()
    if step.cross(direction).abs() > max_stray * step.dot(direction).abs() + rounding {
      return false
    }
  }

  true
}
