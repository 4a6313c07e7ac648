// Which way a path turns at a corner. The answer is exact, however thin or small the corner is.
import big { Integer }
import ./geometry { Point, heading }

pub type Turn = left | straight | right

// Rounding moves a cross product by under 3.4e-16 of its terms' sizes (Shewchuk, 1997).
const max_error = 1e-15

// The points have to be finite.
pub inline fn turn_at(before: Point, corner: Point, after: Point) -> Turn {
  (out, back) = (after - corner, before - corner)
  (plus, minus) = (out.x * back.y, out.y * back.x)

  // The second term covers products that are too small to keep all their digits.
  doubt = max_error * (plus.abs() + minus.abs()) + F64.smallest_normal()
  if plus - minus > doubt { return :left }
  if minus - plus > doubt { return :right }
  close_turn_at(before, corner, after)
}

// The unit direction that halves the angle on a path's left at a corner. There's none if an edge
// has no length, or if the path turns straight back, since that angle could be 0 or 360 degrees.
pub fn bisector(before: Point, corner: Point, after: Point) -> Point? {
  (back, out) = (try heading(corner, before), try heading(corner, after))

  // The edges' difference is lost in rounding at a sharp corner, and their sum at a flat one.
  if back.dot(out) < 0.0 { return (out - back).perpendicular().normalize() }
  match turn_at(before, corner, after) {
    :left => (back + out).normalize()
    :straight => none
    :right => (-(back + out)).normalize()
  }
}

fn close_turn_at(before: Point, corner: Point, after: Point) -> Turn {
  // A difference always has the right sign. That settles an edge with no length or along an axis,
  // which a hard crowded grid has many of.
  (out, back) = (after - corner, before - corner)
  (plus, minus) = (out.x.sign() * back.y.sign(), out.y.sign() * back.x.sign())
  if plus > minus { return :left }
  if plus < minus { return :right }
  if plus == 0.0 { return :straight }

  (out_x, back_x) = whole_differences(after.x, before.x, corner.x)
  (out_y, back_y) = whole_differences(after.y, before.y, corner.y)
  order = out_x.mul(back_y).compare(out_y.mul(back_x))
  if order > 0 { :left } else if order < 0 { :right } else { :straight }
}

// Returns `a - from` and `b - from`, both times a power of two that makes them whole numbers.
fn whole_differences(a: F64, b: F64, from: F64) -> (Integer, Integer) {
  least = min(a.frexp().1, min(b.frexp().1, from.frexp().1))
  start = whole(from, least)
  (whole(a, least).sub(start), whole(b, least).sub(start))
}

fn whole(x: F64, least_exponent: Int) -> Integer {
  (fraction, exponent) = x.frexp()
  digits = fraction.ldexp(53).to_int() else panic("a node is finite")
  Integer.from_int(digits).shl(exponent - least_exponent)
}
