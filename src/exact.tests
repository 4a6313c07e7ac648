// Judges cells in whole numbers with no rounding, for tests to compare the real code with.
import big { Integer }
import ./geometry { Point }

// A sound cell is convex, so either diagonal cuts it into two triangles that aren't inside out.
pub fn is_exactly_folded(a: Point, b: Point, c: Point, d: Point) -> Bool {
  areas = [area(a, b, c), area(a, c, d), area(b, c, d), area(b, d, a)]
  areas.any(it => it.sign() < 0) or areas[0].add(areas[1]).is_zero()
}

// This is in proportion to a triangle's signed area.
pub fn area(p: Point, q: Point, r: Point) -> Integer {
  whole(p.x)
    .mul(whole(q.y).sub(whole(r.y)))
    .add(whole(q.x).mul(whole(r.y).sub(whole(p.y))))
    .add(whole(r.x).mul(whole(p.y).sub(whole(q.y))))
}

// How many times the smallest F64 goes into this one.
fn whole(x: F64) -> Integer {
  (exponent, fraction) = (Int((x.bits() >> 52) & 0x7ff), Int(x.bits() & 0xf_ffff_ffff_ffff))
  size = if exponent == 0 {
    Integer.from_int(fraction)
  } else {
    Integer.from_int(fraction + (1 << 52)).shl(exponent - 1)
  }

  if x < 0.0 { size.neg() } else { size }
}

expect whole(F64.from_bits(3)) == Integer.from_int(3)
expect whole(-1.5) == Integer.from_int(-3).shl(1073)
