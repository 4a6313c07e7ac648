import ./shapes { arc, polyline }

test "each extra lap goes around the three probes that are inside, in either direction" {
  (laps, direction) = (each(1, 2, 3), each(1.0, -1.0))
  polygon = arc(1.0, 0.0, direction * 360.0 * F64(laps))
  expect overlaps(polygon, probes_beside(polygon, 1e-3)) == 3 * (laps - 1)
}

test "a polygon that's crossed or has no area covers nothing twice" {
  polygon = each(polyline([(0, 0), (1, 1), (1, 0), (0, 1)]), polyline([(0, 0), (1, 1)]))
  expect overlaps(polygon, probes_beside(polygon, 1e-3)) == 0
}
