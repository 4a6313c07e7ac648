// The four curves that a caller supplies, and how they're fitted together into a closed outline.
part directions

import math
import ./closed { is_ring, meets_either_way }
import ./errors { FillError }
import ./geometry { Point, distance, is_in_range, length, point, reversed_if, winding }
import ./overlap { Probes }

// These are places in the grid. On the page, a bottom side may be anywhere.
pub type Side = bottom | right | top | left

// Four polylines, each of which may run either way. A side may be a single point.
pub data Region { bottom: List<Point>, right: List<Point>, top: List<Point>, left: List<Point> }

// How far apart two points may be and still count as one, as a fraction of some length.
pub type Tolerance = F64 where 0.0 <= it < 1.0

// This allows for points that were once rounded to an F32.
pub const default_tolerance: Tolerance = 1e-6

pub fn Region.side(self, side: Side) -> [Point] {
  match side {
    :bottom => @bottom
    :right => @right
    :top => @top
    :left => @left
  }
}

// Returns the region with its bottom and top running from left to right, its left and right running
// from bottom to top, and its corners closed exactly.
pub fn outline(region: Region, tolerance: Tolerance) -> Region fails FillError {
  claim if succeeds { has_points_in_range(region) and has_points_in_range(result) }
  claim if succeeds { is_outline_of(result, region, tolerance) }
  claim succeeds == can_be_outlined(region, tolerance)
  claim never fails :corner_without_node(_, _)
  claim if succeeds {
    aligned(region, tolerance) returns drawn and has_corners_from(result, drawn)
  }

  with_closed_corners(aligned(region, tolerance))
}

// Returns the region with its sides running as they do in its outline, but with no end moved.
pub fn aligned(region: Region, tolerance: Tolerance) -> Region fails FillError {
  claim succeeds == can_be_outlined(region, tolerance)
  claim never fails :corner_without_node(_, _)
  claim if succeeds {
    has_points_in_range(result) and has_same_curves(result, region)
  }

  claim if succeeds { has_corners_within(result, tolerance * region.perimeter()) }

  check_points(region)
  directed_to_meet(region, tolerance * region.perimeter())
}

fn check_points(region: Region) fails FillError {
  claim succeeds == has_points_in_range(region)

  for side in Side.all {
    line = region.side(side)
    if line.is_empty() { fail :empty_side(side) }
    if line.find_where(at => not is_in_range(at)) is some(at) { fail :bad_point(side, at) }
  }
}

internal fn Region.perimeter(self) -> F64 {
  length(@bottom) + length(@right) + length(@top) + length(@left)
}

// Whether an outline's bottom, right, top and left follow one another clockwise, with y upward.
pub fn is_clockwise(sides: Region) -> Bool { winding(sides.polygon()) < 0.0 }

internal fn Region.polygon(self) -> List<Point> {
  @bottom + @right + @top.reversed() + @left.reversed()
}

// At each corner the shorter side keeps its end, so a side that's a single point stays one.
fn with_closed_corners(sides: Region) -> Region {
  proved require has_points_in_range(sides)
  claim has_points_in_range(result) and has_closed_corners(result)
  claim has_corners_from(result, sides)

  Region { bottom, right, top, left } = sides
  bottom_left = if length(left) < length(bottom) { start(left) } else { start(bottom) }
  bottom_right = if length(right) < length(bottom) { start(right) } else { end(bottom) }
  top_left = if length(left) < length(top) { end(left) } else { start(top) }
  top_right = if length(right) < length(top) { end(right) } else { end(top) }
  Region {
    bottom: with_ends(bottom, bottom_left, bottom_right),
    right: with_ends(right, bottom_right, top_right),
    top: with_ends(top, top_left, top_right),
    left: with_ends(left, bottom_left, top_left),
  }
}

fn with_ends(line: [Point], first: Point, last: Point) -> List<Point> {
  claim has_same_middle(result, line)
  claim identical(first_of(result), first) and identical(last_of(result), last)

  var moved: List<Point> = [first]
  for i in 1..line.size - 1 { moved.push(line[i]) }
  moved.push(last)
  moved
}

fn ends_of(line: [Point]) -> List<Point> { [start(line), end(line)] }
fn start(line: [Point]) -> Point { line.first() else panic("an empty side has been refused") }
fn end(line: [Point]) -> Point { line.last() else panic("an empty side has been refused") }

// Each side has a point, and each point is a number within `max_coordinate` of 0.
pub spec fn has_points_in_range(region: Region) -> Bool {
  is_usable(region.bottom)
    and is_usable(region.right)
    and is_usable(region.top)
    and is_usable(region.left)
}

spec fn is_usable(line: [Point]) -> Bool {
  line.size >= 1 and every at in line { is_in_range(at) }
}

pub spec fn can_be_outlined(region: Region, tolerance: Tolerance) -> Bool {
  has_points_in_range(region) and can_meet(region, tolerance * region.perimeter())
}

// There's a way to run each side that brings the ends at every corner within `allowed`.
spec fn can_meet(region: Region, allowed: F64) -> Bool {
  any way in 0..16 { has_corners_within(region.directed(way), allowed) }
}

// The sides are the region's curves, each running one way or the other, with only their ends moved.
// They meet exactly, each corner is an end of one of its two curves, and no end has moved by more
// than the tolerance.
pub spec fn is_outline_of(sides: Region, region: Region, tolerance: Tolerance) -> Bool {
  allowed = tolerance * region.perimeter()
  has_closed_corners(sides) and any drawn: Region {
    has_same_curves(drawn, region)
      and has_corners_from(sides, drawn)
      and has_corners_within(drawn, allowed)
  }
}

spec fn has_same_curves(sides: Region, region: Region) -> Bool {
  is_same_curve(sides.bottom, region.bottom)
    and is_same_curve(sides.right, region.right)
    and is_same_curve(sides.top, region.top)
    and is_same_curve(sides.left, region.left)
}

spec fn is_same_curve(line: [Point], given: [Point]) -> Bool {
  line.size == given.size
    and ((every i, at in line { identical(at, given[i]) })
      or every i, at in line { identical(at, given[given.size - 1 - i]) })
}

// The two regions differ only at the corners, where `closed` has the end of one side or the other.
pub spec fn has_corners_from(closed: Region, sides: Region) -> Bool {
  has_same_middle(closed.bottom, sides.bottom)
    and has_same_middle(closed.right, sides.right)
    and has_same_middle(closed.top, sides.top)
    and has_same_middle(closed.left, sides.left)
    and is_either(first_of(closed.bottom), first_of(sides.bottom), first_of(sides.left))
    and is_either(last_of(closed.bottom), last_of(sides.bottom), first_of(sides.right))
    and is_either(first_of(closed.top), first_of(sides.top), last_of(sides.left))
    and is_either(last_of(closed.top), last_of(sides.top), last_of(sides.right))
}

// A side that's a single point gets two ends.
pub spec fn has_same_middle(line: [Point], given: [Point]) -> Bool {
  line.size == max(given.size, 2) and every i in 1..given.size - 1 { identical(line[i], given[i]) }
}

pub spec fn has_closed_corners(sides: Region) -> Bool {
  identical(first_of(sides.bottom), first_of(sides.left))
    and identical(last_of(sides.bottom), first_of(sides.right))
    and identical(first_of(sides.top), last_of(sides.left))
    and identical(last_of(sides.top), last_of(sides.right))
}

spec fn has_corners_within(sides: Region, allowed: F64) -> Bool {
  distance(first_of(sides.bottom), first_of(sides.left)) <= allowed
    and distance(last_of(sides.bottom), first_of(sides.right)) <= allowed
    and distance(first_of(sides.top), last_of(sides.left)) <= allowed
    and distance(last_of(sides.top), last_of(sides.right)) <= allowed
}

spec fn is_either(at: Point, a: Point, b: Point) -> Bool { identical(at, a) or identical(at, b) }
spec fn first_of(line: [Point]) -> Point { line.first() else point(0, 0) }
spec fn last_of(line: [Point]) -> Point { line.last() else point(0, 0) }
