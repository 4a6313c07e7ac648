import ./exact { area }
import ./geometry { point }

// At the last scale, the cross product's terms are halfway between two of the smallest F64s.
test "a turn is exact at each of three points that are nearly in a row" {
  scale = each(point(1, 1), point(-1e55, 1e-55), point(1.0.ldexp(-537), 1.0.ldexp(-536)))
  for i in 40..56 {
    for j in 40..56 {
      start = point(0.5 + F64(i).ldexp(-53), 0.5 + F64(j).ldexp(-53))
      (a, b, c) = (start * scale, point(12, 12) * scale, point(24, 24) * scale)
      expected = [Turn.right, :straight, :left][area(a, b, c).sign() + 1]
      expect [turn_at(a, b, c), turn_at(b, c, a), turn_at(c, a, b)] == [expected; 3]
    }
  }
}
