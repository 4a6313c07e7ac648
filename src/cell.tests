import ./geometry { point }

fn unit_cell_with(c: Point) -> Quad { Quad { a: point(0, 0), b: point(1, 0), c, d: point(0, 1) } }

test "a rectangle has no skew, and corners of 45 degrees have a half" {
  expect Quad { a: point(0, 0), b: point(9, 0), c: point(9, 1), d: point(0, 1) }.skew() == 0.0
  expect Quad { a: point(0, 0), b: point(1, 0), c: point(2, 1), d: point(1, 1) }.skew() == 0.5
}

test "crossed, concave, inside-out and flat cells are folded" {
  quad = each(
    unit_cell_with(point(-1, 0.5)),
    unit_cell_with(point(0.4, 0.4)),
    Quad { a: point(0, 0), b: point(0, 1), c: point(1, 1), d: point(1, 0) },
    Quad { a: point(0, 0), b: point(1, 0), c: point(3, 0), d: point(2, 0) },
  )

  expect quad.is_folded() and quad.skew() == 1.0
}

test "a triangle isn't folded, but is as skewed as can be" {
  quad = unit_cell_with(each(point(0, 1), point(0.5, 0.5)))
  expect not quad.is_folded() and quad.skew() == 1.0
}

// A sound cell is convex, so either diagonal cuts it into two triangles that aren't inside out.
test "every cell on a 3 by 3 lattice is judged as its triangles are in whole numbers" {
  for code in 0..9 * 9 * 9 * 9 {
    at = [code % 9, code / 9 % 9, code / 81 % 9, code / 729].map(n => (n % 3, n / 3))
    areas = [(0, 1, 2), (0, 2, 3), (1, 2, 3), (1, 3, 0)].map(((p, q, r)) => {
      at[p].0 * (at[q].1 - at[r].1) + at[q].0 * (at[r].1 - at[p].1) + at[r].0 * (at[p].1 - at[q].1)
    })

    corners = at.map(((x, y)) => point(F64(x), F64(y)))
    quad = Quad { a: corners[0], b: corners[1], c: corners[2], d: corners[3] }
    expect quad.is_folded() == (areas.any(area => area < 0) or areas[0] + areas[1] == 0)
    expect 0.0 <= quad.skew() <= 1.0
  }
}
