import ./shapes { polyline, step }

test "a corner is sharp if the line turns either way by more than the angle, at any scale" {
  scale = each(1.0, 1e59, 1e-300, F64.from_bits(2))
  line = step().bottom.map(at => at * scale)
  expect sharp_corners(line, each(1e-9, 30.0, 89.999)) == [1, 2]
  expect sharp_corners(line, each(90.0, 100.0)) == []
}

test "a turn of just the angle isn't sharp, however the line slants" (x: i8, y: i8) {
  if x == 0 and y == 0 { return }
  into = point(F64(x), F64(y))
  across = into.perpendicular()
  for (out, degrees) in [(into + across, 45.0), (across * 3.0, 90.0), (-across - into, 135.0)] {
    line = [-into, point(0, 0), out]
    expect sharp_corners(line, degrees) == [] and sharp_corners(line, degrees - 1e-9) == [1]
  }
}

test "a point that's repeated counts once, and one that repeats an end isn't a corner" {
  line = polyline([(0, 0), (0, 0), (1, 0), (1, 0), (1, 0), (1, 1), (1, 1), (1, 2), (1, 2)])
  expect sharp_corners(line, 30.0) == [2]
  expect sharp_corners([point(3, 4); 3][..each(1, 2, 3)], 30.0) == []
}

test "a plate has a corner at its tip, and one at its foot on the way out and the way back" {
  line = polyline([(0, 0), (1, 0), (1, 1), (1, 0), (2, 0)])
  expect sharp_corners(line, 30.0) == [1, 2, 3] and sharp_corners(line, 179.999) == [2]
}

test "a turn is the same whichever way the line runs" (pairs: [(i8, i8); 3]) {
  at = pairs.map(((x, y)) => point(F64(x) / 3.0, F64(y) / 7.0))
  if at[0] == at[1] or at[1] == at[2] { return }
  expect degrees_turned(at[0], at[1], at[2]) == degrees_turned(at[2], at[1], at[0])
}
