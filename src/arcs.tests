import ./shapes { arc, between, mirrored, polyline, rectangle, step, transposed }

fn is_recognized(region: Region) -> Bool {
  is_between_arcs(each(region, mirrored(region), transposed(region)))
}

test "concentric arcs are recognized in steps of 2 degrees, at any scale and off the origin" {
  scale = each(1.0, 1e-50, 1e55)
  inner = arc(1.0, 0.0, 360.0, 180).map(at => (at + point(7, -3)) * scale)
  outer = arc(5.0, 30.0, 390.0, 180).map(at => (at + point(7, -3)) * scale)
  expect is_recognized(each(between(inner, outer), between(outer, inner)))
}

test "a region with a kink, or with arcs that have no common center, isn't recognized" {
  (inner, outer) = (arc(1.0, 0.0, 90.0), arc(3.0, 0.0, 90.0))
  var dented = copy inner
  dented[200] = dented[200] * 0.999
  region = each(
    between(dented, outer),
    between(inner, arc(3.0, 0.0, 90.0, 9)),
    between(arc(1.0, 0.0, 90.0, 30), outer),  // Its steps are of 3 degrees.
    between(inner, outer.map(at => at + point(0.2, 0))),
    Region { ..between(inner, outer), left: polyline([(1, 0), (2, 0.1), (3, 0)]) },
    Region { ..between(inner, outer), right: polyline([(0, 1), (0.1, 2), (0, 3)]) },
    between(polyline([(0, 0), (1, 1), (2, 2)]), polyline([(0, 1), (1, 2.5), (2, 3)])),
    rectangle(0, 0, 2, 1),
    step(),
  )

  expect not is_recognized(region)
}
