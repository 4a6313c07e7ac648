// The shape of one cell.
import math { pi }
import ./geometry { Point }
import ./turn { turn_at }

// A cell's corners, in the order that's counterclockwise if the cell is sound.
pub data Quad { a: Point, b: Point, c: Point, d: Point }

// A cell is folded if a corner turns the wrong way, or if none turns at all and so it has no area.
pub fn Quad.is_folded(self) -> Bool {
  turns = [turn_at(@d, @a, @b), turn_at(@a, @b, @c), turn_at(@b, @c, @d), turn_at(@c, @d, @a)]
  turns.any(it => it is :right) or turns.all(it => it is :straight)
}

// The equiangle skew: how far the worst corner is from a right angle, as a fraction of one.
pub fn Quad.skew(self) -> F64 {
  if @is_folded() { return 1.0 }
  max(max(lean(@d, @a, @b), lean(@a, @b, @c)), max(lean(@b, @c, @d), lean(@c, @d, @a)))
}

fn lean(before: Point, corner: Point, after: Point) -> F64 {
  (out, back) = (direction(after - corner), direction(before - corner))
  rise = out.cross(back)
  if not rise > 0.0 { return 1.0 }  // The corner is flat, or one of its edges has no length.
  out.dot(back).abs().atan2(rise) / (pi / 2.0)
}

// Scales an edge to about 1, so that products of it can't underflow. One with no length gives NaN.
fn direction(edge: Point) -> Point { edge / edge.max_abs_component() }
