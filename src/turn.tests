import random
import ./exact { area }
import ./geometry { point }

// At the last scale, the cross product's terms are just too small to keep all their digits.
test "a turn is exact at each of three points that are nearly in a row" {
  var rng = random.new(5)
  scale = each(point(1, 1), point(-1e55, 1e-55), point(1.0.ldexp(-518), 1.0.ldexp(-518)))
  for _ in 0..2000 {
    start = point(0.5 + F64(rng.below(64)).ldexp(-53), 0.5 + F64(rng.below(64)).ldexp(-53))
    (a, b, c) = (start * scale, scale * (12.0 + rng.float()), scale * (24.0 + rng.float()))
    expected = [Turn.right, :straight, :left][area(a, b, c).sign() + 1]
    expect [turn_at(a, b, c), turn_at(b, c, a), turn_at(c, a, b)] == [expected; 3]
  }
}

// About one such corner in a thousand has terms that underflow rounds into the wrong order.
test "a turn is exact where underflow rounds its terms apart" {
  start = point(0.5 + 10.0.ldexp(-53), 0.5 + 24.0.ldexp(-53))
  at = [point(24.839, 24.839), start, point(12.603, 12.603)].map(it => it * 1.0.ldexp(-518))
  expect area(at[0], at[1], at[2]).sign() == 1 and turn_at(at[0], at[1], at[2]) == :left
}
