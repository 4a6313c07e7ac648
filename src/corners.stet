// Finds the points in the middle of a side where it turns sharply.
part proofs/borders

import ./blend { Border }
import ./geometry { Point, point }
import ./region { Region }

// Lists the positions where a line turns by more than `angle` degrees. A point that's repeated is
// listed at the first of its run.
pub fn sharp_corners(line: [Point], angle: F64) -> List<Int> {
  claim every at in result { is_sharp_corner(line, at, angle) }
  claim every at in 0..line.size {
    if is_sharp_corner(line, at, angle) { result.has(at) }
  }

  var corners = List<Int>(), at = 0
  for after in 1..line.size {
    invariant 0 <= at < after
    invariant if at > 0 { line[at] != line[at - 1] }
    invariant every k in at + 1..after { line[k] == line[at] }
    invariant every done in 0..at {
      if is_sharp_corner(line, done, angle) { corners.has(done) }
    }

    if line[after] == line[at] { continue }
    if at > 0 and degrees_turned(line[at - 1], line[at], line[after]) > angle { corners.push(at) }
    at = after
  }

  corners
}

// This is from 0 to 180, and is the same to the bit if the path is walked the other way.
fn degrees_turned(before: Point, corner: Point, after: Point) -> F64 {
  (into, out) = (near_unit_size(corner - before), near_unit_size(after - corner))
  into.cross(out).abs().atan2(into.dot(out)).to_degrees()
}

// At this size, products can't underflow. Unlike dividing by its length, scaling a step by a power
// of two doesn't round it, so a turn of just 45 degrees isn't taken for more.
fn near_unit_size(step: Point) -> Point {
  (_, exponent) = step.max_abs_component().frexp()
  point(step.x.ldexp(-exponent), step.y.ldexp(-exponent))
}

// The point isn't an end or a repeat, and the line turns by more than the angle on its way to the
// next one that differs.
pub spec fn is_sharp_corner(line: [Point], at: Int, angle: F64) -> Bool {
  0 < at < line.size and line[at] != line[at - 1] and any after in at + 1..line.size {
    line[after] != line[at]
      and (every k in at + 1..after { line[k] == line[at] })
      and degrees_turned(line[at - 1], line[at], line[after]) > angle
  }
}

// Each of a line's sharp corners is one of the nodes, to the bit.
pub spec fn keeps_corners(nodes: [Point], line: [Point], angle: F64) -> Bool {
  every at in 0..line.size {
    if is_sharp_corner(line, at, angle) {
      any node in nodes { identical(node, line[at]) }
    }
  }
}

pub spec fn border_keeps_corners(border: Border, sides: Region, angle: F64) -> Bool {
  keeps_corners(border.bottom.nodes, sides.bottom, angle)
    and keeps_corners(border.right.nodes, sides.right, angle)
    and keeps_corners(border.top.nodes, sides.top, angle)
    and keeps_corners(border.left.nodes, sides.left, angle)
}

// Each sharp corner of each side is one of that side's nodes, to the bit.
pub spec fn has_corners_on_border(
  nodes: [List<Point>],
  columns: Int,
  rows: Int,
  sides: Region,
  angle: F64,
) -> Bool {
  (columns >= 0 and rows >= 0 and nodes.size == rows + 1)
    and (every row in nodes { row.size == columns + 1 })
    and keeps_corners(nodes[0], sides.bottom, angle)
    and keeps_corners(nodes[rows], sides.top, angle)
    and column_keeps_corners(nodes, 0, sides.left, angle)
    and column_keeps_corners(nodes, columns, sides.right, angle)
}

spec fn column_keeps_corners(nodes: [List<Point>], column: Int, line: [Point], angle: F64) -> Bool {
  every at in 0..line.size {
    if is_sharp_corner(line, at, angle) {
      any row in nodes { 0 <= column < row.size and identical(row[column], line[at]) }
    }
  }
}

pub spec fn has_corner_at(line: [Point], place: Point, angle: F64) -> Bool {
  any at in 0..line.size {
    is_sharp_corner(line, at, angle) and identical(line[at], place)
  }
}
