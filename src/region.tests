import ./choices { Pick }
import ./geometry { point }
import ./shapes { arc, between, either_way, every_way, moved, rectangle, transposed }

test "each side may run either way" {
  given = between(arc(1.0, 90.0, 0.0), arc(2.0, 90.0, 0.0))
  expect outline(every_way(given), default_tolerance) == given
}

test "a side that's shorter than the tolerance isn't twisted, whichever way it runs" {
  (given, tolerance) = each(
    (rectangle(0, 0, 1e6, 1), default_tolerance),
    (rectangle(0, 0, 1, 60), Tolerance(0.01)),
    (rectangle(0, 0, 1, 1), Tolerance(0.5)),
  )

  expect outline(given.directed(each(0..16)), tolerance) == given
}

test "two short sides that bulge opposite ways aren't taken for rings" {
  given = Region {
    ..rectangle(0, 0, 1e6, 1),
    left: [point(0, 0), point(-0.5, 0.5), point(0, 1)],
    right: [point(1e6, 0), point(1e6 + 0.5, 0.5), point(1e6, 1)],
  }

  expect outline(given, default_tolerance) == given
}

test "rings keep the way that they were given, even if their cuts fit the other way better" {
  given = between(arc(1.0, 0.0, 360.0), arc(each(2.0, 1.000001), 0.0, 360.0))
  swapped = Region { ..given, left: either_way(given.right), right: given.left }
  sides = outline(swapped, default_tolerance)
  expect sides.bottom[90] == given.bottom[90] and sides.top[90] == given.top[90]
  expect sides.left == given.right
}

test "a ring on top is reversed to follow the ring on the bottom" {
  given = between(arc(1.0, 0.0, 360.0), arc(each(2.0, 1e4), 0.0, 360.0))
  sides = outline(Region { ..given, top: either_way(given.top) }, default_tolerance)
  expect sides.bottom[90] == given.bottom[90] and sides.top[90] == given.top[90]
}

test "a ring on the right is reversed to follow the ring on the left" {
  left = arc(1.0, 0.0, 360.0)
  right = arc(2.0, 360.0, 0.0)
  cut = [point(1, 0), point(2, 0)]
  sides = outline(Region { bottom: cut, top: cut, left, right }, default_tolerance)
  expect sides.left[90] == left[90] and sides.right[90] == right[270]
}

test "a closed body may run either way, in a block whose far side is open" {
  given = between(arc(1.0, 0.0, 360.0), arc(5.0, 40.0, 320.0))
  expect outline(given.directed(each(0..16)), default_tolerance) == given
}

test "a ring with a slit that's narrower than the tolerance may run either way" {
  given = between(arc(1.0, 0.0, 355.0), arc(1.1, 0.0, 355.0))
  expect outline(given.directed(each(0..16)), 0.01) == given
}

test "two rings may run either way, if there's a vane between their cuts" {
  (hub, casing) = (arc(1.0, 0.0, 360.0), arc(3.0, 0.0, 360.0))
  given = Region {
    bottom: hub,
    right: [hub[360], point(2, -0.3), casing[360]],
    top: casing,
    left: [hub[0], point(2, 0.3), casing[0]],
  }

  expect outline(given.directed(each(0..16)), default_tolerance) == given
}

test "two rings run the same way, even if their cuts were drawn apart and cross each other" {
  given = Region {
    ..between(arc(1.0, 0.0, 360.0), arc(3.0, 0.0, 360.0)),
    left: [point(1, 0), point(1.5, 0.001), point(2.5, -0.001), point(3, 0)],
  }

  sides = outline(given.directed(each(0..16)), 0.01)
  expect sides.bottom[90].y * sides.top[90].y > 0.0
}

test "a thin ring keeps the way that it was given, if it overlaps itself by an F32's rounding" {
  given = between(arc(1.0, 0.0, 360.00001), arc(each(1.1, 1.001), 0.0, 360.00001))
  expect outline(given, default_tolerance) == given
}

test "rings run the same way around a body that's very thin or very small" {
  size = each(point(1, 1e-5), point(1e-9, 1e-9))
  given = between(arc(1.0, 0.0, 360.0).map(at => at * size), arc(2.0, 0.0, 360.0))
  expect outline(Region { ..given, top: given.top.reversed() }, default_tolerance) == given
}

test "a bulb with a narrow neck isn't taken for a hole" {
  bulb = arc(1.0, 1.0, 359.0)
  far = bulb.map(at => point(10.0 - at.x, at.y))
  given = Region { ..between(bulb, far), top: each(far, [far[0], far[360]]) }
  expect outline(given.directed(each(0..16)), 0.01) == given
}

// The space between two ovals, less a slit that may have no width at either end or in its middle.
data Collar { start: u8, squash: Pick, radius: Pick, slit: [Pick; 3], has_one_start: Bool }

fn Collar.region(self) -> Region {
  (from, radius) = (F64(@start), [1.1, 3.0, 1000.0, 0.2][@radius])
  [inner, middle, outer] = @slit.map(pick => [0.0, 0.01, 2.0, 40.0][pick]) else panic("three")
  var region = between(
    arc(1.0, from + inner, from + 360.0 - inner, 60),
    arc(radius, from + outer, from + 360.0 - outer, 60),
  )

  bends = arc((1.0 + radius) / 2.0, from + middle, from + 360.0 - middle, 1)
  region.left.insert(1, bends[0])
  region.right.insert(1, bends[1])
  if @has_one_start and inner == 0.0 { region.right[0] = region.left[0] }
  moved(region, at => at * point(1, [1.0, 0.5, 0.1, -1.0][@squash]))
}

fn middles(region: Region) -> List<List<Point>> {
  Side.all.map(side => copy region.side(side)[1..region.side(side).size - 1])
}

test "each side runs the right way, however it's given and however nearly it closes" (
  collar: Collar,
  is_transposed: Bool,
  tolerance: Pick,
) {
  (right, rings) = if is_transposed {
    (transposed(collar.region()), bit_for(:left) | bit_for(:right))
  } else {
    (collar.region(), bit_for(:bottom) | bit_for(:top))
  }

  // With no slit at all, the rings can both run backward, and they follow the bottom or the left.
  leader = bit_for(if is_transposed { :left } else { :bottom })
  for way in 0..16 {
    is_backward = collar.slit == [0, 0, 0] and (way & leader) != 0
    found = outline(right.directed(way), Tolerance([1e-12, 1e-6, 1e-3, 0.02][tolerance]))
    expect middles(found) == middles(right.directed(if is_backward { rings } else { 0 }))
  }
}

test "a ring isn't reversed if that would move its ends by more than the tolerance" {
  // As it's given, the top's ends are 0.15 from the cuts'. The other way around, they're 0.35.
  given = Region {
    bottom: arc(1.0, 0.0, 360.0),
    right: [point(1, 0), point(3, 0.25)],
    top: [point(3, -0.1)] + arc(3.0, 355.0, 5.0) + [point(3, 0.1)],
    left: [point(1, 0), point(3, -0.25)],
  }

  // So it's the bottom that has to follow the top.
  sides = outline(given, 0.2 / given.perimeter())
  expect sides.top[1] == given.top[1] and sides.bottom[90] == given.bottom[270]
}

test "a gap within the tolerance is closed, and a wider one is refused by name" {
  region = Region { ..rectangle(0, 0, 4, 1), right: [point(4, 0), point(4, 1.25)] }
  expect outline(region, 0.03).top == [point(0, 1), point(4, 1.25)]
  _ = outline(region, 0.02) catch e {
    expect "{e}" == "the top and right sides don't meet: their ends are 0.25 apart"
  }

  expect outline(region, 0.02) fails :open_corner(:top, :right, _)
}

test "at each corner, the shorter side keeps its end, if that's within the tolerance" {
  (width, height) = each((4.0, 1.0), (1.0, 4.0))
  exact = rectangle(0, 0, width, height)

  // The longer sides are both 0.1 too high, and the perimeter is 10.
  shifted = moved(exact, at => at + point(0, 0.1))
  given = if width > height {
    Region { ..exact, bottom: shifted.bottom, top: shifted.top }
  } else {
    Region { ..exact, left: shifted.left, right: shifted.right }
  }

  expect outline(given, 0.0101) == exact
  expect outline(given, 0.0099) fails :open_corner(_, _, _)
}

test "a side that's a single point stays one" {
  tip = point(0, 1)
  region = Region {
    bottom: [point(-1, 0), point(1, 0)],
    right: [point(1, 0), point(1e-9, 1)],
    top: [tip],
    left: [point(-1, 0), point(2e-9, 1)],
  }

  expect outline(region, default_tolerance).top == [tip, tip]
}

test "an empty side and a point that isn't usable are refused by name" {
  square = rectangle(0, 0, 1, 1)
  expect outline(Region { ..square, left: [] }, 0.0) fails :empty_side(:left)

  bad = each(F64.nan(), F64.infinity(), -1e61)
  top = [point(0, 1), each(point(bad, 1), point(0.5, bad)), point(1, 1)]
  expect outline(Region { ..square, top }, 0.0) fails :bad_point(:top, 1)
}

test "an outline's winding is known, even far from the origin" {
  expect not is_clockwise(rectangle(1e12, 1e12, 1, 1))
  expect is_clockwise(rectangle(1e12, 1e12, 1, -1))
}
