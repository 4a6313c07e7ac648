// Decides which way each side runs, since a caller may list it either way.
part of region

// A way to run the sides is a number, with a bit for each side that's reversed. A tie goes to the
// lowest, so the right is reversed sooner than the left, and the top sooner than the bottom.
table bit_for(side: Side) -> Int {
  :right  => 1
  :left   => 2
  :top    => 4
  :bottom => 8
}

// Tries each of the 16 ways to run the sides, and takes the best of those that meet.
fn directed_to_meet(region: Region, allowed: F64) -> Region fails FillError {
  proved require has_points_in_range(region)
  claim if succeeds {
    has_points_in_range(result) and has_same_curves(result, region)
  }

  claim if succeeds { has_corners_within(result, allowed) }
  claim succeeds == can_meet(region, allowed)

  ends = region.map(ends_of)
  ways = List.filled_by(16, way => way)
  meeting = ways.filter(way => meets(ends.directed(way), allowed))
  if best_way(region, meeting) is some(way) {
    prove meets(ends.directed(way), allowed)
    return region.directed(way)
  }

  gaps = ways.map(way => widest_gap(ends.directed(way)))
  least = gaps.min_by(gap => gap.size) else panic("there are 16 ways")
  fail :open_corner(least.across, least.upright, least.size)
}

// A side whose ends are close together meets either way. So of the ways that meet, this takes the
// one that overlaps itself least, and then the closest fit.
fn best_way(region: Region, meeting: [Int]) -> Int? {
  claim (result is none) == meeting.is_empty()
  claim if result is some(way) { meeting.has(way) }

  closed = Side.all.filter(side => meets_either_way(region, side, meeting))

  // With none, the ways only differ in sides that are single points.
  if closed.is_empty() { return meeting.first() }

  probes = Probes(region, closed, between: region.directed(meeting[0]).without_loops(closed))
  ends = region.map(line => if is_ring(line) { [start(line), start(line)] } else { ends_of(line) })
  meeting.min_by(way => (probes.overlap_of(region.directed(way)), total_gap(ends.directed(way))))
}

// The same sides, with just the ends of those that are closed.
fn Region.without_loops(self, closed: [Side]) -> Region {
  [bottom, right, top, left] = Side.all.map(side => {
    if closed.has(side) { ends_of(@side(side)) } else { copy @side(side) }
  }) else panic("there are four sides")

  Region { bottom, right, top, left }
}

fn Region.directed(self, way: Int) -> Region {
  Region {
    bottom: reversed_if(@bottom, reverses(way, :bottom)),
    right: reversed_if(@right, reverses(way, :right)),
    top: reversed_if(@top, reverses(way, :top)),
    left: reversed_if(@left, reverses(way, :left)),
  }
}

pub fn reverses(way: Int, side: Side) -> Bool { (way & bit_for(side)) != 0 }

inline fn Region.map(self, f: fn([Point]) -> List<Point>) -> Region {
  Region { bottom: f(@bottom), right: f(@right), top: f(@top), left: f(@left) }
}

data Gap { across: Side, upright: Side, size: F64 }

fn corner_gaps(sides: Region) -> [Gap; 4] {
  [
    Gap { across: :bottom, upright: :left, size: distance(start(sides.bottom), start(sides.left)) },
    Gap { across: :bottom, upright: :right, size: distance(end(sides.bottom), start(sides.right)) },
    Gap { across: :top, upright: :left, size: distance(start(sides.top), end(sides.left)) },
    Gap { across: :top, upright: :right, size: distance(end(sides.top), end(sides.right)) },
  ]
}

fn meets(sides: Region, allowed: F64) -> Bool {
  claim result == has_corners_within(sides, allowed)

  corner_gaps(sides).all(gap => gap.size <= allowed)
}

fn widest_gap(sides: Region) -> Gap {
  gaps = corner_gaps(sides)
  gaps.max_by(gap => gap.size) else panic("there are four gaps")
}

// The gaps are added in order of size, so that two ways with the same gaps tie exactly.
fn total_gap(sides: Region) -> F64 {
  sizes = corner_gaps(sides).map(gap => gap.size)
  math.sum_of(sizes.sorted_by(size => size), size => size)
}
