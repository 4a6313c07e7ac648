import random
import ./choices { Pick }
import ./geometry { mix }
import ./region { Side }
import ./shapes {
  arc, between, mirrored, moved, polyline, rectangle, rotated, step, transposed, unit_at,
}

fn is_recognized(region: Region) -> Bool {
  is_between_arcs(each(region, mirrored(region), transposed(region)))
}

test "concentric arcs are recognized in steps of 2 degrees, at any scale and off the origin" {
  scale = each(1.0, 1e-50, 1e55)
  inner = arc(1.0, 0.0, 360.0, 180).map(at => (at + point(7, -3)) * scale)
  outer = arc(5.0, 30.0, 390.0, 180).map(at => (at + point(7, -3)) * scale)
  expect is_recognized(each(between(inner, outer), between(outer, inner)))
}

test "a region with a kink, or with arcs that have no common center, isn't recognized" {
  (inner, outer) = (arc(1.0, 0.0, 90.0), arc(3.0, 0.0, 90.0))
  var dented = copy inner
  dented[200] = dented[200] * 0.999
  region = each(
    between(dented, outer),
    between(inner, arc(3.0, 0.0, 90.0, 9)),
    between(arc(1.0, 0.0, 90.0, 30), outer),  // Its steps are of 3 degrees.
    between(inner, outer.map(at => at + point(0.2, 0))),
    Region { ..between(inner, outer), left: polyline([(1, 0), (2, 0.1), (3, 0)]) },
    Region { ..between(inner, outer), right: polyline([(0, 1), (0.1, 2), (0, 3)]) },
    between(polyline([(0, 0), (1, 1), (2, 2)]), polyline([(0, 1), (1, 2.5), (2, 3)])),
    rectangle(0, 0, 2, 1),
    step(),
  )

  expect not is_recognized(region)
}

// How a region between a unit arc and a larger one was drawn and saved.
data Drawing { start: u8, sweep: Pick, radius: Pick, slant: Pick, steps: [Pick; 4], seed: u8 }

fn Drawing.exact(self) -> Region {
  (from, sweep) = (F64(@start), [360.0, 90.0, 6.0, 250.0][@sweep])
  slant = [0.0, 2.0, -15.0, 45.0][@slant]
  inner = drawn_arc(1.0, from, sweep, @steps[0])
  outer = drawn_arc([3.0, 1.05, 40.0, 1000.0][@radius], from + slant, sweep, @steps[1])
  Region { bottom, right, top, left } = between(inner, outer)
  Region { bottom, right: divided(right, @steps[2]), top, left: divided(left, @steps[3]) }
}

// The last choice has most of its points in its first hundredth of a degree.
fn drawn_arc(radius: F64, from: F64, sweep: F64, steps: Pick) -> List<Point> {
  segments = (sweep / [2.0, 1.0, 0.1, 2.0][steps]).to_int_clamped(1, 3600)
  if steps < 3 { return arc(radius, from, from + sweep, segments) }
  arc(radius, from, from + 0.01, 900) + arc(radius, from + 0.01, from + sweep, segments)
}

fn divided(line: [Point], steps: Pick) -> List<Point> {
  count = [1, 3, 40, 1000][steps]
  var points: List<Point> = [line[0]]
  for i in 1..line.size {
    for k in 1..=count { points.push(mix(line[i - 1], line[i], F64(k) / F64(count))) }
  }

  points
}

// Moves each point as far as README.md allows, in any direction.
fn Drawing.rounded(self, region: Region) -> Region {
  var size = 1.0, rng = random.new(@seed)
  for side in Side.all { size = min(size, length(region.side(side))) }
  moved(region, at => at + unit_at((360.0 * rng.float()).to_radians()) * 1e-4 * size)
}

test "concentric arcs are recognized, however finely they're drawn and rounded" (drawing: Drawing) {
  expect is_recognized(each(drawing.exact(), drawing.rounded(drawing.exact())))
}

test "arcs are recognized if they're short and far apart, or two points are rounded opposite ways" {
  drawing = each(
    Drawing { start: 0, sweep: 2, radius: 0, slant: 3, steps: [0, 0, 0, 0], seed: 2 },
    Drawing { start: 197, sweep: 0, radius: 0, slant: 0, steps: [3, 0, 0, 0], seed: 207 },
  )

  expect is_recognized(drawing.rounded(drawing.exact()))
}

test "a kink of 6 degrees is never taken for rounding, however finely it's drawn" (
  drawing: Drawing,
  steps: Pick,
) {
  region = drawing.exact()
  (from, to) = (region.left[0], region.left[region.left.size - 1])
  bend = mix(from, to, 0.5) + (to - from).perpendicular() * 3.0.to_radians().tan() / 2.0
  expect not is_recognized(Region { ..region, left: divided([from, bend, to], steps) })
}

test "a step isn't taken for an arc, opposite a side that's straight but for rounding" (
  steps: Pick,
  degrees: u8,
) {
  floor = divided(step().bottom, steps)
  region = between(floor, divided(polyline([(-1, 1), (4, 1)]), 2))
  expect not is_recognized(rotated(region, F64(degrees).to_radians()))
}

test "straight sides aren't taken for arcs, however they're rotated" (steps: Pick, degrees: u8) {
  (floor, roof) = (polyline([(0, 0), (4, 0)]), polyline([(1, 1), (3, 1)]))
  region = between(divided(floor, steps), divided(roof, steps))
  expect not is_recognized(rotated(region, F64(degrees).to_radians()))
}

test "arcs that are walls are left as blended if their ends are radial, however they're drawn" (
  drawing: Drawing,
) {
  radial = Drawing { ..drawing, slant: 0 }
  region = each(radial.exact(), radial.rounded(radial.exact()))
  expect is_best_left_blended(region, each(Walls { bottom: 0.001 }, Walls { top: 0.001 }))
  expect is_best_left_blended(transposed(region), Walls { left: 0.001, right: 0.001 })
}

test "arcs aren't left as blended if an end slants or is a wall, or the gap between them varies" {
  (inner, wall) = (arc(1.0, 0.0, 90.0), Walls { bottom: 0.001 })
  (region, walls) = each(
    (between(inner, arc(3.0, 0.0, 93.0)), wall),
    (between(arc(40.0, 0.0, 110.0), inner), wall),  // It slants by half a degree at the outer arc.
    (between(inner, arc(3.0, 0.0, 90.0)), Walls { left: 0.001 }),
    (between(inner, arc(3.0, 0.0, 90.0)), Walls { ..wall, right: 0.001 }),
    (between(arc(1.0, 0.0, 360.0), arc(1.02, 0.0, 360.0).map(at => at + point(0.005, 0))), wall),
  )

  expect is_between_arcs(region) and not is_best_left_blended(region, walls)
}
