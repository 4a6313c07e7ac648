// Regions that several modules' tests use.
import math { pi }
import ./geometry { Point, point }
import ./region { Region }

// Part of a circle around the origin, between two angles in degrees.
pub fn arc(radius: F64, from: F64, to: F64) -> List<Point> {
  List.filled_by(361, i => {
    angle = (from + (to - from) * F64(i) / 360.0) * pi / 180.0
    point(radius * angle.cos(), radius * angle.sin())
  })
}

// A region with straight sides. Its corners go around from the bottom left to the top left.
pub fn quadrilateral(a: Point, b: Point, c: Point, d: Point) -> Region {
  Region { bottom: [a, b], right: [b, c], top: [d, c], left: [a, d] }
}

pub fn rectangle(x: F64, y: F64, width: F64, height: F64) -> Region {
  quadrilateral(
    point(x, y),
    point(x + width, y),
    point(x + width, y + height),
    point(x, y + height),
  )
}

// The region between two curves, with straight lines between their ends.
pub fn between(bottom: [Point], top: [Point]) -> Region {
  Region {
    bottom,
    top,
    left: [bottom[0], top[0]],
    right: [bottom[bottom.size - 1], top[top.size - 1]],
  }
}
