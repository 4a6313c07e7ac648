// Points, and the polylines that they make.
import vectors

pub type Point = vectors.Vec2<F64>

// Areas are products of coordinates, and get summed and squared. This keeps them inside an F64.
pub const max_coordinate = 1e60

pub fn point(x: F64, y: F64) -> Point { Point { x, y } }

// This is false for NaN too.
pub fn is_in_range(at: Point) -> Bool {
  at.x.abs() <= max_coordinate and at.y.abs() <= max_coordinate
}

pub fn distance(a: Point, b: Point) -> F64 { (b - a).length() }

// Unlike a weighted sum, this is exact in any coordinate that the two points share.
pub fn mix(from: Point, to: Point, fraction: F64) -> Point { from + (to - from) * fraction }

pub fn length(line: [Point]) -> F64 {
  var total = 0.0
  for i in 1..line.size { total += distance(line[i - 1], line[i]) }
  total
}

// Returns the points that lie these fractions of the way along a polyline, by length. The fractions
// have to rise from 0 to 1.
pub fn points_along(line: [Point], fractions: [F64]) -> List<Point> {
  require line.size >= 1
  claim result.size == fractions.size

  total = length(line)
  var points = List<Point>(), at = 0, passed = 0.0
  for fraction in fractions {
    goal = fraction * total
    while at + 1 < line.size and passed + distance(line[at], line[at + 1]) <= goal {
      decreases line.size - at

      passed += distance(line[at], line[at + 1])
      at += 1
    }

    points.push(
      if at + 1 == line.size {
        line[at]
      } else {
        step = line[at + 1] - line[at]
        line[at] + step * ((goal - passed) / step.length())
      }
    )
  }

  points
}

// The area inside a polygon, which is negative if its points go clockwise.
pub fn signed_area(polygon: [Point]) -> F64 {
  // Measuring from one of its own points keeps the digits of a polygon that's far from the origin.
  var doubled = 0.0
  for i in 2..polygon.size {
    doubled += (polygon[i - 1] - polygon[0]).cross(polygon[i] - polygon[0])
  }

  doubled / 2.0
}
