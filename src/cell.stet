// The shape of one cell.
import math { pi }
import ./geometry { Point }

// A cell's corners, in the order that's counterclockwise if the cell is sound.
pub data Quad { a: Point, b: Point, c: Point, d: Point }

// A cell is folded if a corner turns the wrong way, or if none turns at all and so it has no area.
pub fn Quad.is_folded(self) -> Bool {
  turns = [turn(@d, @a, @b), turn(@a, @b, @c), turn(@b, @c, @d), turn(@c, @d, @a)]
  not (turns.all(it => it >= 0.0) and turns.any(it => it > 0.0))
}

// The equiangle skew: how far the worst corner is from a right angle, as a fraction of one.
pub fn Quad.skew(self) -> F64 {
  if @is_folded() { return 1.0 }
  max(max(lean(@d, @a, @b), lean(@a, @b, @c)), max(lean(@b, @c, @d), lean(@c, @d, @a)))
}

fn turn(before: Point, corner: Point, after: Point) -> F64 {
  (after - corner).cross(before - corner)
}

fn lean(before: Point, corner: Point, after: Point) -> F64 {
  rise = turn(before, corner, after)
  if rise <= 0.0 { return 1.0 }  // The corner is flat, or one of its edges has no length.
  (after - corner).dot(before - corner).abs().atan2(rise) / (pi / 2.0)
}
