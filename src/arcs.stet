// Recognizes a region that lies between concentric arcs, since its blend has no kinks to take out.
import ./geometry { Point, length, point }
import ./region { Region }

// How far a segment may point off its arc or line, as a slope. It allows a little over 1 degree,
// which is enough for an arc that's drawn in steps of 2.
const max_stray = 0.02

// Whether two opposite sides of an outline are arcs with one center, and the others are straight.
pub fn is_between_arcs(sides: Region) -> Bool {
  Region { bottom, right, top, left } = sides
  (are_concentric(bottom, top) and is_straight(left) and is_straight(right))
    or (are_concentric(left, right) and is_straight(bottom) and is_straight(top))
}

fn are_concentric(a: [Point], b: [Point]) -> Bool {
  center = center_of(if length(a) >= length(b) { a } else { b })
  center.is_finite() and goes_around(a, center) and goes_around(b, center)
}

// The center of a circle through three of a line's points. It isn't finite if they're in a row.
fn center_of(line: [Point]) -> Point {
  u = line[line.size / 3] - line[0]
  v = line[2 * line.size / 3] - line[0]
  line[0] + (v * u.length_squared() - u * v.length_squared()).perpendicular() / (2.0 * v.cross(u))
}

fn goes_around(line: [Point], center: Point) -> Bool {
  follows(line, at => (at - center).perpendicular())
}

fn is_straight(line: [Point]) -> Bool {
  chord = line[line.size - 1] - line[0]
  chord != point(0, 0) and follows(line, _ => chord)
}

// Whether each segment is nearly parallel to the direction that's given for its start.
fn follows(line: [Point], direction_at: fn(Point) -> Point) -> Bool {
  for i in 1..line.size {
    (step, direction) = (line[i] - line[i - 1], direction_at(line[i - 1]))
    if step.cross(direction).abs() > max_stray * step.dot(direction).abs() { return false }
  }

  true
}
