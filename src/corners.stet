// Finds the points in the middle of a side where it turns sharply.
import ./geometry { Point, point }

// Lists the positions where a line turns by more than `angle` degrees. A point that's repeated is
// listed at the first of its run.
pub fn sharp_corners(line: [Point], angle: F64) -> List<Int> {
  var corners = List<Int>(), at = 0
  for after in 1..line.size {
    if line[after] == line[at] { continue }
    if at > 0 and degrees_turned(line[at - 1], line[at], line[after]) > angle { corners.push(at) }
    at = after
  }

  corners
}

// This is from 0 to 180, and is the same to the bit if the path is walked the other way.
fn degrees_turned(before: Point, corner: Point, after: Point) -> F64 {
  (into, out) = (near_unit_size(corner - before), near_unit_size(after - corner))
  into.cross(out).abs().atan2(into.dot(out)).to_degrees()
}

// At this size, products can't underflow. Unlike dividing by its length, scaling a step by a power
// of two doesn't round it, so a turn of just 45 degrees isn't taken for more.
fn near_unit_size(step: Point) -> Point {
  (_, exponent) = step.max_abs_component().frexp()
  point(step.x.ldexp(-exponent), step.y.ldexp(-exponent))
}
