test "points are spaced by length, whatever the polyline's own points are" {
  line = [point(0, 0), point(1, 0), point(1, 0), point(4, 0), point(4, 4)]
  expect points_along(line, [0.0, 0.25, 0.5, 0.75, 1.0])
    == [point(0, 0), point(2, 0), point(4, 0), point(4, 2), point(4, 4)]
}

test "a polyline with no length gives its one place every time" {
  expect points_along([point(3, 4); 3][..each(1, 3)], [0.0, 0.5, 1.0]) == [point(3, 4); 3]
}

test "the first and last points are exactly the polyline's ends" (
  first: (i8, i8),
  rest: List<(i8, i8)>,
) {
  line = ([first] + rest).map(((x, y)) => point(F64(x) / 7.0, F64(y) / 3.0))
  expect points_along(line, [0.0, 1.0]) == [line[0], line[line.size - 1]]
}
