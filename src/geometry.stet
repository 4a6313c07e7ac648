// Points, and the polylines that they make.
part proofs/bounds

import vectors

pub type Point = vectors.Vec2<F64>

// Areas are products of coordinates, and get summed and squared. This keeps them inside an F64.
pub const max_coordinate = 1e60

// A blend can reach outside its sides, but not this far.
pub const max_node_coordinate = 1e63

pub fn point(x: F64, y: F64) -> Point { Point { x, y } }

// This is false for NaN too.
pub fn is_within(at: Point, limit: F64) -> Bool {
  -limit <= at.x <= limit and -limit <= at.y <= limit
}

pub fn is_in_range(at: Point) -> Bool { is_within(at, max_coordinate) }

pub fn can_be_node(at: Point) -> Bool {
  claim if result { at.x.is_finite() and at.y.is_finite() }

  is_within(at, max_node_coordinate)
}

// A length is squared as it's worked out, so one that's shorter than this has to be magnified
// first.
const tiny = 1e-150
const magnification: F64 = 1.0.ldexp(600)

pub fn distance(a: Point, b: Point) -> F64 {
  step = b - a
  plain = step.length()
  if plain >= tiny { plain } else { (step * magnification).length() / magnification }
}

// The unit direction from one point to another, unless they're the same.
pub fn heading(from: Point, to: Point) -> Point? {
  if from == to { return none }
  step = (to - from) / (to - from).max_abs_component()
  step / step.length()
}

// Unlike a weighted sum, this is exact in any coordinate that the two points share.
pub fn mix(from: Point, to: Point, fraction: F64) -> Point { from + (to - from) * fraction }

pub fn length(line: [Point]) -> F64 {
  var total = 0.0
  for i in 1..line.size { total += distance(line[i - 1], line[i]) }
  total
}

pub fn reversed_if<T: Copy>(items: [T], is_reversed: Bool) -> List<T> {
  claim result.size == items.size
  claim every i, item in result {
    identical(item, items[if is_reversed { items.size - 1 - i } else { i }])
  }

  if is_reversed { items.reversed() } else { copy items }
}

// How far along a line each of its own points is.
pub fn fractions_of(line: [Point]) -> List<F64> {
  var sums: List<F64> = [0.0], total = 0.0
  for i in 1..line.size {
    total += distance(line[i - 1], line[i])
    sums.push(total)
  }

  sums.map(sum => sum / total)
}

// Returns the points that lie these fractions of the way along a polyline, by length. The fractions
// have to rise from 0 to 1.
pub fn points_along(line: [Point], fractions: [F64]) -> List<Point> {
  require line.size >= 1
  claim result.size == fractions.size
  claim every at in result { lies_on(at, line) }
  claim every i, fraction in fractions {
    (fraction != 0.0 or identical(result[i], line[0]))
      and (fraction != 1.0 or identical(result[i], line[line.size - 1]))
  }

  claim if every at in line { is_in_range(at) } {
    every at in result { is_within(at, 4e60) }
  }

  total = length(line)
  var points = List<Point>(), at = 0, passed = 0.0
  for fraction in fractions {
    goal = fraction * total
    while at + 1 < line.size and passed + distance(line[at], line[at + 1]) <= goal {
      decreases line.size - at

      passed += distance(line[at], line[at + 1])
      at += 1
    }

    points.push(
      if fraction == 0.0 {
        line[0]
      } else if fraction == 1.0 or at + 1 == line.size {
        line[line.size - 1]
      } else {
        point_on_segment(line[at], line[at + 1], goal - passed)
      }
    )
  }

  points
}

// The point that's this far along a segment.
fn point_on_segment(from: Point, to: Point, along: F64) -> Point {
  claim lies_between(result, from, to)
  claim if is_in_range(from) and is_in_range(to) { is_within(result, 4e60) }

  size = distance(from, to)
  if not 0.0 < along { return from }
  if not along < size { return to }
  fraction = along / size
  prove if is_in_range(from) and is_in_range(to) { is_within(mix(from, to, fraction), 4e60) } by {
    mix_is_within(from, to, fraction, max_coordinate)
  }

  mix(from, to, fraction)
}

// The area inside a polygon, which is negative if its points go clockwise.
pub fn signed_area(polygon: [Point]) -> F64 {
  // Measuring from one of its own points keeps the digits of a polygon that's far from the origin.
  var doubled = 0.0
  for i in 2..polygon.size {
    doubled += (polygon[i - 1] - polygon[0]).cross(polygon[i] - polygon[0])
  }

  doubled / 2.0
}

// 1 if a polygon's points go counterclockwise, and -1 if they go clockwise. It's neither if the
// polygon has no area.
pub fn winding(polygon: [Point]) -> F64 {
  // At a size of about 1, the area can't underflow.
  var size = 0.0
  for at in polygon { size = max(size, (at - polygon[0]).max_abs_component()) }
  signed_area(polygon.map(at => (at - polygon[0]) / size)).sign()
}

// The point is one of a polyline's own, or is part of the way from one of those to the next.
pub spec fn lies_on(at: Point, line: [Point]) -> Bool {
  opaque

  any i in 0..line.size { lies_between(at, line[i], line[min(i + 1, line.size - 1)]) }
}

pub proof fn own_point_lies_on(line: [Point], at: Int) {
  require 0 <= at < line.size
  claim lies_on(line[at], line)
}

// It's off the segment by no more than the rounding of this formula.
spec fn lies_between(at: Point, from: Point, to: Point) -> Bool {
  identical(at, from) or identical(at, to) or any t: F64 {
    0.0 <= t <= 1.0
      and identical(at.x, from.x + (to.x - from.x) * t)
      and identical(at.y, from.y + (to.y - from.y) * t)
  }
}
