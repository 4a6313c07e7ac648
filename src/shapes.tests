// Regions that several modules' tests use.
import math { pi }
import ./choices { Extreme, extreme_sizes }
import ./geometry { Point, point }
import ./region { Region }

// Part of a circle around the origin, between two angles in degrees.
pub fn arc(radius: F64, from: F64, to: F64, segments: Size = 360) -> List<Point> {
  List.filled_by(segments + 1, i => {
    unit_at((from + (to - from) * F64(i) / F64(segments)) * pi / 180.0) * radius
  })
}

// A region with straight sides. Its corners go around from the bottom left to the top left.
pub fn quadrilateral(a: Point, b: Point, c: Point, d: Point) -> Region {
  Region { bottom: [a, b], right: [b, c], top: [d, c], left: [a, d] }
}

pub fn rectangle(x: F64, y: F64, width: F64, height: F64) -> Region {
  quadrilateral(
    point(x, y),
    point(x + width, y),
    point(x + width, y + height),
    point(x, y + height),
  )
}

// The region between two curves, with straight lines between their ends.
pub fn between(bottom: [Point], top: [Point]) -> Region {
  Region {
    bottom,
    top,
    left: [bottom[0], top[0]],
    right: [bottom[bottom.size - 1], top[top.size - 1]],
  }
}

pub fn polyline(pairs: [(F64, F64)]) -> List<Point> { pairs.map(((x, y)) => point(x, y)) }

// A channel with a step in its floor. Blending folds the cells in front of the step.
pub fn step() -> Region {
  between(polyline([(0, 0), (1, 0), (1, 0.5), (3, 0.5)]), polyline([(0, 1), (3, 1)]))
}

// A channel like that, with a cavity in its floor. A negative depth makes a rib.
pub fn cavity(from: F64, to: F64, depth: F64) -> Region {
  floor = polyline([(0, 0), (from, 0), (from, -depth), (to, -depth), (to, 0), (3, 0)])
  between(floor, step().top)
}

// A region whose ends lean by 45 degrees.
pub fn parallelogram() -> Region {
  quadrilateral(point(0, 0), point(4, 0), point(5, 1), point(1, 1))
}

// A NACA 0012 airfoil with a closed trailing edge, in a circle that's cut from there.
pub fn airfoil() -> Region {
  surface = List.filled_by(401, i => {
    x = (1.0 + (pi * F64(i) / 200.0).cos()) / 2.0
    y = 0.6 * (0.2969 * x.sqrt() - x * (0.126 + x * (0.3516 - x * (0.2843 - x * 0.1036))))
    point(x, if i % 200 == 0 { 0.0 } else if i < 200 { -y } else { y })
  })

  between(surface, arc(10.0, 0.0, -360.0, 720).map(at => at + point(0.5, 0)))
}

pub fn u_bend() -> Region {
  curves = [1.0, 2.0].map(y => [point(-3, -y)] + arc(y, -90.0, 90.0) + [point(-3, y)])
  between(curves[0], curves[1])
}

// A hairpin with square corners and uneven arms, which blending folds in the bend.
pub fn hairpin() -> Region {
  between(polyline([(0, 0), (4, 0), (4, 3), (0, 3)]), polyline([(2, 1), (3, 1), (3, 2), (0, 2)]))
}

// Four polylines that meet at their corners, and are otherwise free to cross or have no length.
pub data Scribble { corners: [(i8, i8); 4], bends: [List<(i8, i8)>; 4] }

pub fn Scribble.region(self) -> Region {
  Region { bottom: @line(0, 1), right: @line(1, 2), top: @line(2, 3), left: @line(3, 0) }
}

fn Scribble.line(self, from: Int, to: Int) -> List<Point> {
  var pairs: List<(i8, i8)> = [@corners[from]]
  pairs.extend(@bends[from])
  pairs.push(@corners[to])
  pairs.map(((x, y)) => point(F64(x) / 3.0, F64(y) / 7.0))
}

// Four curves that meet, and mix the largest and the smallest coordinates.
pub fn extreme_region(picks: [(Extreme, Extreme); 8]) -> Region {
  at = picks.map(((x, y)) => point(extreme_sizes[x], extreme_sizes[y]))
  Region { bottom: at[0..3], right: at[2..5], top: at[4..7], left: [at[6], at[7], at[0]] }
}

pub fn listed(line: [Point], is_backward: Bool) -> List<Point> {
  if is_backward { line.reversed() } else { copy line }
}

// The test that calls this runs with the line listed each way.
pub fn either_way(line: [Point]) -> List<Point> { listed(line, each(false, true)) }

// The same for each of a region's sides.
pub fn every_way(region: Region) -> Region {
  Region {
    bottom: either_way(region.bottom),
    right: either_way(region.right),
    top: either_way(region.top),
    left: either_way(region.left),
  }
}

// The point that's 1 from the origin, at an angle from the x axis.
pub fn unit_at(radians: F64) -> Point { point(radians.cos(), radians.sin()) }

// The same region, rotated about the origin.
pub fn rotated(region: Region, radians: F64) -> Region {
  moved(region, at => at.rotate(unit_at(radians)))
}

pub fn moved(region: Region, place_for: fn(Point) -> Point) -> Region {
  Region {
    bottom: region.bottom.map(place_for),
    right: region.right.map(place_for),
    top: region.top.map(place_for),
    left: region.left.map(place_for),
  }
}

// The same region with its sides named a quarter turn further around.
pub fn renamed(region: Region) -> Region {
  Region { bottom: region.right, right: region.top, top: region.left, left: region.bottom }
}

// The same region with its left and right swapped, which reverses its winding.
pub fn mirrored(region: Region) -> Region {
  Region { ..region, left: region.right, right: region.left }
}

// The same region with its rows as its columns.
pub fn transposed(region: Region) -> Region {
  Region { bottom: region.left, right: region.top, top: region.right, left: region.bottom }
}
