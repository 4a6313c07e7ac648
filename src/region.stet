// The four curves that a caller supplies, and how they're fitted together into a closed outline.
import ./errors { FillError }
import ./geometry { Point, distance, is_in_range, length, signed_area }

// These are places in the grid. On the page, a bottom side may be anywhere.
pub type Side = bottom | right | top | left

// Four polylines, each of which may run either way. A side may be a single point.
pub data Region { bottom: List<Point>, right: List<Point>, top: List<Point>, left: List<Point> }

// How far apart two points may be and still count as one, as a fraction of some length.
pub type Tolerance = F64 where 0.0 <= it < 1.0

// This allows for points that were once rounded to an F32.
pub const default_tolerance: Tolerance = 1e-6

pub fn Region.side(self, side: Side) -> [Point] {
  match side {
    :bottom => @bottom
    :right => @right
    :top => @top
    :left => @left
  }
}

// Returns the region with its bottom and top running from left to right, its left and right running
// from bottom to top, and its corners closed exactly.
pub fn outline(region: Region, tolerance: Tolerance) -> Region fails FillError {
  var perimeter = 0.0
  for side in Side.all {
    line = region.side(side)
    if line.is_empty() { fail :empty_side(side) }
    if line.find_where(at => not is_in_range(at)) is some(at) { fail :bad_point(side, at) }
    perimeter += length(line)
  }

  allowed = tolerance * perimeter
  var sides = turned_to_meet(region, allowed)
  if are_opposed_rings(sides.bottom, sides.top, allowed) { sides.top.reverse() }
  if are_opposed_rings(sides.left, sides.right, allowed) { sides.right.reverse() }
  with_closed_corners(sides)
}

// Whether an outline's bottom, right, top and left follow one another clockwise, with y upward.
pub fn is_clockwise(sides: Region) -> Bool {
  signed_area(sides.bottom + sides.right + sides.top.reversed() + sides.left.reversed()) < 0.0
}

data Gap { across: Side, upright: Side, size: F64 }

// Tries each of the 16 ways to turn the sides, beginning with the way that they were given.
fn turned_to_meet(region: Region, allowed: F64) -> Region fails FillError {
  var least = widest_gap(region)
  for choice in 0..16 {
    sides = Region {
      left: turned(region.left, (choice & 1) != 0),
      right: turned(region.right, (choice & 2) != 0),
      top: turned(region.top, (choice & 4) != 0),
      bottom: turned(region.bottom, (choice & 8) != 0),
    }

    gap = widest_gap(sides)
    if gap.size <= allowed { return sides }
    if gap.size < least.size { least = gap }
  }

  fail :open_corner(least.across, least.upright, least.size)
}

fn turned(line: [Point], is_reversed: Bool) -> List<Point> {
  if is_reversed { line.reversed() } else { copy line }
}

fn widest_gap(sides: Region) -> Gap {
  gaps = [
    Gap { across: :bottom, upright: :left, size: distance(start(sides.bottom), start(sides.left)) },
    Gap { across: :bottom, upright: :right, size: distance(end(sides.bottom), start(sides.right)) },
    Gap { across: :top, upright: :left, size: distance(start(sides.top), end(sides.left)) },
    Gap { across: :top, upright: :right, size: distance(end(sides.top), end(sides.right)) },
  ]

  gaps.max_by(gap => gap.size) else panic("there are four gaps")
}

// A ring's ends don't say which way it should run, but a grid between two rings is twisted unless
// they run the same way.
fn are_opposed_rings(a: [Point], b: [Point], allowed: F64) -> Bool {
  distance(start(a), end(a)) <= allowed
    and distance(start(b), end(b)) <= allowed
    and signed_area(a).sign() * signed_area(b).sign() < 0.0
}

// At each corner the shorter side keeps its end, so a side that's a single point stays one.
fn with_closed_corners(sides: Region) -> Region {
  Region { bottom, right, top, left } = sides
  bottom_left = if length(left) < length(bottom) { start(left) } else { start(bottom) }
  bottom_right = if length(right) < length(bottom) { start(right) } else { end(bottom) }
  top_left = if length(left) < length(top) { end(left) } else { start(top) }
  top_right = if length(right) < length(top) { end(right) } else { end(top) }
  Region {
    bottom: with_ends(bottom, bottom_left, bottom_right),
    right: with_ends(right, bottom_right, top_right),
    top: with_ends(top, top_left, top_right),
    left: with_ends(left, bottom_left, top_left),
  }
}

fn with_ends(line: [Point], first: Point, last: Point) -> List<Point> {
  var moved: List<Point> = [first]
  for i in 1..line.size - 1 { moved.push(line[i]) }
  moved.push(last)
  moved
}

fn start(line: [Point]) -> Point { line.first() else panic("an empty side has been refused") }
fn end(line: [Point]) -> Point { line.last() else panic("an empty side has been refused") }
