// The four curves that a caller supplies, and how they're fitted together into a closed outline.
import math
import ./errors { FillError }
import ./geometry { Point, distance, is_in_range, length, point, winding }
import ./overlap { overlaps, probe_inside, probes_beside }

// These are places in the grid. On the page, a bottom side may be anywhere.
pub type Side = bottom | right | top | left

// Four polylines, each of which may run either way. A side may be a single point.
pub data Region { bottom: List<Point>, right: List<Point>, top: List<Point>, left: List<Point> }

// How far apart two points may be and still count as one, as a fraction of some length.
pub type Tolerance = F64 where 0.0 <= it < 1.0

// This allows for points that were once rounded to an F32.
pub const default_tolerance: Tolerance = 1e-6

// A ring's cuts may cross by this fraction of its perimeter, if they were once rounded to F32s.
const cut_rounding = 1e-7

pub fn Region.side(self, side: Side) -> [Point] {
  match side {
    :bottom => @bottom
    :right => @right
    :top => @top
    :left => @left
  }
}

// Returns the region with its bottom and top running from left to right, its left and right running
// from bottom to top, and its corners closed exactly.
pub fn outline(region: Region, tolerance: Tolerance) -> Region fails FillError {
  claim if succeeds { has_points_in_range(region) and has_points_in_range(result) }
  claim if succeeds { is_outline_of(result, region, tolerance) }
  claim succeeds == can_be_outlined(region, tolerance)
  claim never fails :corner_without_node(_, _)
  claim if succeeds {
    aligned(region, tolerance) returns drawn and has_corners_from(result, drawn)
  }

  with_closed_corners(aligned(region, tolerance))
}

// Returns the region with its sides running as they do in its outline, but with no end moved.
pub fn aligned(region: Region, tolerance: Tolerance) -> Region fails FillError {
  claim succeeds == can_be_outlined(region, tolerance)
  claim never fails :corner_without_node(_, _)
  claim if succeeds {
    has_points_in_range(result) and is_turned_from(result, region)
  }

  claim if succeeds { has_corners_within(result, tolerance * region.perimeter()) }

  check_points(region)
  turned_to_meet(region, tolerance * region.perimeter())
}

fn check_points(region: Region) fails FillError {
  claim succeeds == has_points_in_range(region)

  for side in Side.all {
    line = region.side(side)
    if line.is_empty() { fail :empty_side(side) }
    if line.find_where(at => not is_in_range(at)) is some(at) { fail :bad_point(side, at) }
  }
}

fn Region.perimeter(self) -> F64 {
  length(@bottom) + length(@right) + length(@top) + length(@left)
}

// Whether an outline's bottom, right, top and left follow one another clockwise, with y upward.
pub fn is_clockwise(sides: Region) -> Bool { winding(sides.polygon()) < 0.0 }

fn Region.polygon(self) -> List<Point> { @bottom + @right + @top.reversed() + @left.reversed() }

data Gap { across: Side, upright: Side, size: F64 }

// Tries each of the 16 ways to turn the sides. A side whose ends are close together meets either
// way, so of the ways that meet it takes the one that overlaps itself least, and then the closest
// fit.
fn turned_to_meet(region: Region, allowed: F64) -> Region fails FillError {
  proved require has_points_in_range(region)
  claim if succeeds {
    has_points_in_range(result) and is_turned_from(result, region)
  }

  claim if succeeds { has_corners_within(result, allowed) }
  claim succeeds == can_meet(region, allowed)

  ends = region.map(ends_of)
  ways = List.filled_by(16, way => way)
  meeting = ways.filter(way => meets(ends.turned(way), allowed))
  probes = region.probes(meeting)
  telling = region.map(telling_ends_of)
  best = meeting.min_by(way => {
    (probes.overlap_of(region.turned(way).polygon()), total_gap(telling.turned(way)))
  })

  if best is some(way) {
    prove meets(ends.turned(way), allowed)
    return region.turned(way)
  }

  gaps = ways.map(way => widest_gap(ends.turned(way)))
  least = gaps.min_by(gap => gap.size) else panic("there are 16 ways")
  fail :open_corner(least.across, least.upright, least.size)
}

// The places where an outline is tried for an overlap. Turning a closed side only changes how often
// the ground inside it is covered. If that makes an overlap, the side lies inside or around another
// closed side or the ground between the open ones, so a probe in each of those finds it.
data Probes {
  in_closed_sides: List<Point> = [],
  between_open_sides: List<Point> = [],
  // These choose between ways that all overlap, as they do if a ring's cuts cross.
  beside_sides: List<Point> = [],
}

// A side counts as closed if it runs both ways among those that meet, and isn't just a point.
fn Region.probes(self, meeting: [Int]) -> Probes {
  closed = Side.all.filter(side => {
    meeting.any(way => ((way ^ meeting[0]) & bit_for(side)) != 0) and length(@side(side)) > 0.0
  })

  if closed.is_empty() { return Probes {} }

  sides = @turned(meeting[0])
  [bottom, right, top, left] = Side.all.map(side => {
    if closed.has(side) { ends_of(sides.side(side)) } else { copy sides.side(side) }
  }) else panic("there are four sides")

  between = probe_inside(Region { bottom, right, top, left }.polygon(), cut_rounding * @perimeter())
  Probes {
    in_closed_sides: closed.filter_map(side => probe_inside(@side(side))),
    between_open_sides: if between is some(probe) { [probe] } else { [] },
    beside_sides: @probes_beside_sides(),
  }
}

// Less is better. A body that's covered twice is worst, and then any overlap is worse than none.
fn Probes.overlap_of(self, polygon: [Point]) -> (Int, Bool, Int) {
  beside = overlaps(polygon, @beside_sides)
  has_overlap = beside > 0 or overlaps(polygon, @between_open_sides) > 0
  (overlaps(polygon, @in_closed_sides), has_overlap, beside)
}

// Points that are just beyond rounding from each side. Beside a ring's cut, that's the rounding of
// the whole ring. But a side that loops back may go around a body that's far smaller than that.
fn Region.probes_beside_sides(self) -> List<Point> {
  Side.all.flat_map(side => {
    line = @side(side)
    loops_back = distance(start(line), end(line)) < length(line) / 2.0
    probes_beside(line, default_tolerance * if loops_back { length(line) } else { @perimeter() })
  })
}

// A way to turn the sides is a number, with a bit for each side that's reversed. A tie goes to the
// lowest, so the right is turned sooner than the left, and the top sooner than the bottom.
table bit_for(side: Side) -> Int {
  :right  => 1
  :left   => 2
  :top    => 4
  :bottom => 8
}

inline fn Region.map(self, f: fn([Point]) -> List<Point>) -> Region {
  Region { bottom: f(@bottom), right: f(@right), top: f(@top), left: f(@left) }
}

fn Region.turned(self, way: Int) -> Region {
  Region {
    bottom: turned(@bottom, (way & bit_for(:bottom)) != 0),
    right: turned(@right, (way & bit_for(:right)) != 0),
    top: turned(@top, (way & bit_for(:top)) != 0),
    left: turned(@left, (way & bit_for(:left)) != 0),
  }
}

fn turned(line: [Point], is_reversed: Bool) -> List<Point> {
  claim is_same_curve(result, line)
  claim identical(first_of(result), if is_reversed { last_of(line) } else { first_of(line) })
  claim identical(last_of(result), if is_reversed { first_of(line) } else { last_of(line) })

  if is_reversed { line.reversed() } else { copy line }
}

fn corner_gaps(sides: Region) -> [Gap; 4] {
  [
    Gap { across: :bottom, upright: :left, size: distance(start(sides.bottom), start(sides.left)) },
    Gap { across: :bottom, upright: :right, size: distance(end(sides.bottom), start(sides.right)) },
    Gap { across: :top, upright: :left, size: distance(start(sides.top), end(sides.left)) },
    Gap { across: :top, upright: :right, size: distance(end(sides.top), end(sides.right)) },
  ]
}

fn meets(sides: Region, allowed: F64) -> Bool {
  claim result == has_corners_within(sides, allowed)

  corner_gaps(sides).all(gap => gap.size <= allowed)
}

fn widest_gap(sides: Region) -> Gap {
  gaps = corner_gaps(sides)
  gaps.max_by(gap => gap.size) else panic("there are four gaps")
}

// The gaps are added in order of size, so that two ways with the same gaps tie exactly.
fn total_gap(sides: Region) -> F64 {
  sizes = corner_gaps(sides).map(gap => gap.size)
  math.sum_of(sizes.sorted_by(size => size), size => size)
}

// A ring's ends differ only by rounding, which mustn't decide the way that it runs.
fn telling_ends_of(line: [Point]) -> List<Point> {
  is_ring = distance(start(line), end(line)) <= default_tolerance * length(line)
  if is_ring { [start(line), start(line)] } else { ends_of(line) }
}

// At each corner the shorter side keeps its end, so a side that's a single point stays one.
fn with_closed_corners(sides: Region) -> Region {
  proved require has_points_in_range(sides)
  claim has_points_in_range(result) and has_closed_corners(result)
  claim has_corners_from(result, sides)

  Region { bottom, right, top, left } = sides
  bottom_left = if length(left) < length(bottom) { start(left) } else { start(bottom) }
  bottom_right = if length(right) < length(bottom) { start(right) } else { end(bottom) }
  top_left = if length(left) < length(top) { end(left) } else { start(top) }
  top_right = if length(right) < length(top) { end(right) } else { end(top) }
  Region {
    bottom: with_ends(bottom, bottom_left, bottom_right),
    right: with_ends(right, bottom_right, top_right),
    top: with_ends(top, top_left, top_right),
    left: with_ends(left, bottom_left, top_left),
  }
}

fn with_ends(line: [Point], first: Point, last: Point) -> List<Point> {
  claim has_same_middle(result, line)
  claim identical(first_of(result), first) and identical(last_of(result), last)

  var moved: List<Point> = [first]
  for i in 1..line.size - 1 { moved.push(line[i]) }
  moved.push(last)
  moved
}

fn ends_of(line: [Point]) -> List<Point> { [start(line), end(line)] }
fn start(line: [Point]) -> Point { line.first() else panic("an empty side has been refused") }
fn end(line: [Point]) -> Point { line.last() else panic("an empty side has been refused") }

// Each side has a point, and each point is a number within `max_coordinate` of 0.
pub spec fn has_points_in_range(region: Region) -> Bool {
  is_usable(region.bottom)
    and is_usable(region.right)
    and is_usable(region.top)
    and is_usable(region.left)
}

spec fn is_usable(line: [Point]) -> Bool {
  line.size >= 1 and every at in line { is_in_range(at) }
}

pub spec fn can_be_outlined(region: Region, tolerance: Tolerance) -> Bool {
  has_points_in_range(region) and can_meet(region, tolerance * region.perimeter())
}

// There's a way to run each side that brings the ends at every corner within `allowed`.
spec fn can_meet(region: Region, allowed: F64) -> Bool {
  any way in 0..16 { has_corners_within(region.turned(way), allowed) }
}

// The sides are the region's curves, each running one way or the other, with only their ends moved.
// They meet exactly, each corner is an end of one of its two curves, and no end has moved by more
// than the tolerance.
pub spec fn is_outline_of(sides: Region, region: Region, tolerance: Tolerance) -> Bool {
  allowed = tolerance * region.perimeter()
  has_closed_corners(sides) and any turned: Region {
    is_turned_from(turned, region)
      and has_corners_from(sides, turned)
      and has_corners_within(turned, allowed)
  }
}

spec fn is_turned_from(sides: Region, region: Region) -> Bool {
  is_same_curve(sides.bottom, region.bottom)
    and is_same_curve(sides.right, region.right)
    and is_same_curve(sides.top, region.top)
    and is_same_curve(sides.left, region.left)
}

spec fn is_same_curve(line: [Point], given: [Point]) -> Bool {
  line.size == given.size
    and ((every i, at in line { identical(at, given[i]) })
      or every i, at in line { identical(at, given[given.size - 1 - i]) })
}

// The two regions differ only at the corners, where `closed` has the end of one side or the other.
pub spec fn has_corners_from(closed: Region, sides: Region) -> Bool {
  has_same_middle(closed.bottom, sides.bottom)
    and has_same_middle(closed.right, sides.right)
    and has_same_middle(closed.top, sides.top)
    and has_same_middle(closed.left, sides.left)
    and is_either(first_of(closed.bottom), first_of(sides.bottom), first_of(sides.left))
    and is_either(last_of(closed.bottom), last_of(sides.bottom), first_of(sides.right))
    and is_either(first_of(closed.top), first_of(sides.top), last_of(sides.left))
    and is_either(last_of(closed.top), last_of(sides.top), last_of(sides.right))
}

// A side that's a single point gets two ends.
pub spec fn has_same_middle(line: [Point], given: [Point]) -> Bool {
  line.size == max(given.size, 2) and every i in 1..given.size - 1 { identical(line[i], given[i]) }
}

pub spec fn has_closed_corners(sides: Region) -> Bool {
  identical(first_of(sides.bottom), first_of(sides.left))
    and identical(last_of(sides.bottom), first_of(sides.right))
    and identical(first_of(sides.top), last_of(sides.left))
    and identical(last_of(sides.top), last_of(sides.right))
}

spec fn has_corners_within(sides: Region, allowed: F64) -> Bool {
  distance(first_of(sides.bottom), first_of(sides.left)) <= allowed
    and distance(last_of(sides.bottom), first_of(sides.right)) <= allowed
    and distance(first_of(sides.top), last_of(sides.left)) <= allowed
    and distance(last_of(sides.top), last_of(sides.right)) <= allowed
}

spec fn is_either(at: Point, a: Point, b: Point) -> Bool { identical(at, a) or identical(at, b) }
spec fn first_of(line: [Point]) -> Point { line.first() else point(0, 0) }
spec fn last_of(line: [Point]) -> Point { line.last() else point(0, 0) }
