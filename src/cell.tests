import random
import ./exact { is_exactly_folded }
import ./geometry { point }

fn unit_cell_with(c: Point) -> Quad { Quad { a: point(0, 0), b: point(1, 0), c, d: point(0, 1) } }

test "a rectangle has no skew, and corners of 45 degrees have a half" {
  expect Quad { a: point(0, 0), b: point(9, 0), c: point(9, 1), d: point(0, 1) }.skew() == 0.0
  expect Quad { a: point(0, 0), b: point(1, 0), c: point(2, 1), d: point(1, 1) }.skew() == 0.5
}

test "crossed, concave, inside-out and flat cells are folded" {
  quad = each(
    unit_cell_with(point(-1, 0.5)),
    unit_cell_with(point(0.4, 0.4)),
    Quad { a: point(0, 0), b: point(0, 1), c: point(1, 1), d: point(1, 0) },
    Quad { a: point(0, 0), b: point(1, 0), c: point(3, 0), d: point(2, 0) },
  )

  expect quad.is_folded() and quad.skew() == 1.0
}

test "a triangle isn't folded, but is as skewed as can be" {
  quad = unit_cell_with(each(point(0, 1), point(0.5, 0.5)))
  expect not quad.is_folded() and quad.skew() == 1.0
}

// A sound cell is convex, so either diagonal cuts it into two triangles that aren't inside out.
test "every cell on a 3 by 3 lattice is judged as its triangles are in whole numbers" {
  for code in 0..9 * 9 * 9 * 9 {
    at = [code % 9, code / 9 % 9, code / 81 % 9, code / 729].map(n => (n % 3, n / 3))
    areas = [(0, 1, 2), (0, 2, 3), (1, 2, 3), (1, 3, 0)].map(((p, q, r)) => {
      at[p].0 * (at[q].1 - at[r].1) + at[q].0 * (at[r].1 - at[p].1) + at[r].0 * (at[p].1 - at[q].1)
    })

    corners = at.map(((x, y)) => point(F64(x), F64(y)))
    quad = Quad { a: corners[0], b: corners[1], c: corners[2], d: corners[3] }
    expect quad.is_folded() == (areas.any(area => area < 0) or areas[0] + areas[1] == 0)
    expect 0.0 <= quad.skew() <= 1.0
  }
}

fn expect_judged_exactly(a: Point, b: Point, c: Point, d: Point) {
  for quad in [Quad { a, b, c, d }, Quad { a: d, b: c, c: b, d: a }] {
    expect quad.is_folded() == is_exactly_folded(quad.a, quad.b, quad.c, quad.d)
    expect 0.0 <= quad.skew() <= 1.0
  }
}

// Rounding gets many of these wrong (Kettner and others, 2008).
test "a corner that's a few bits from flat is judged exactly, at any scale" {
  scale = each(1.0, 1.0.ldexp(190), 1.0.ldexp(-525), 1.0.ldexp(-1000))
  for i in 40..56 {
    for j in 40..56 {
      start = point(0.5 + F64(i).ldexp(-53), 0.5 + F64(j).ldexp(-53))
      at = [start, point(12, 12), point(24, 24), point(0, 24)].map(it => it * scale)
      expect_judged_exactly(at[0], at[1], at[2], at[3])
    }
  }
}

test "a cell is judged exactly, however thin, small or far from the origin it is" {
  var rng = random.new(8)
  size = each(1.0, 1e40, 1e-160, 1e-300)
  thickness = each(1.0, 1e-8, 1e-15, 1e-16, 1e-200, 0.0)
  offset = each(0.0, 1e3, 1e12, 1e16)
  for _ in 0..40 {
    along = if rng.below(4) == 0 { point(1, 0) } else { point(rng.float() - 0.5, rng.float()) }
    origin = point(rng.float() - 0.5, rng.float() - 0.5) * offset

    // A corner may stray far enough to cross an edge, so that some of these fold.
    at = [point(0, 0), point(1, 0), point(1, 1), point(0, 1)].map(corner => {
      (x, y) = (corner.x + 1.3 * rng.float(), corner.y + 1.3 * rng.float())
      (origin + along * x + along.perpendicular() * (y * thickness)) * size
    })

    expect_judged_exactly(at[0], at[1], at[2], at[3])
  }
}

test "a sound cell's skew is its worst angle's, whichever corner that's at" {
  var rng = random.new(3)
  for _ in 0..200 {
    at = [point(0, 0), point(3, 0), point(3, 1), point(0, 1)].map(corner => {
      corner + point(rng.float(), 0.4 * rng.float())
    })

    var worst = 0.0
    for i, corner in at {
      (out, back) = (at[(i + 1) % 4] - corner, at[(i + 3) % 4] - corner)
      degrees = (out.dot(back) / (out.length() * back.length())).acos().to_degrees()
      worst = max(worst, (degrees - 90.0).abs() / 90.0)
    }

    expect (Quad { a: at[0], b: at[1], c: at[2], d: at[3] }.skew() - worst).abs() < 1e-12
  }
}

test "a cell keeps its skew, even if its area is too small for an F64" {
  size = each(1e-200, F64.from_bits(1))
  at = [point(0, 0), point(1, 0), point(2, 1), point(1, 1)].map(it => it * size)
  quad = Quad { a: at[0], b: at[1], c: at[2], d: at[3] }
  expect not quad.is_folded() and quad.skew() == 0.5
}
