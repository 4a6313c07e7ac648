// The ways that a call is refused.
import ./geometry { max_coordinate }
import ./region { Side }

pub type FillError =
  | empty_side(Side)
  | bad_point(Side, Int)          // The side, and the position of the point in it.
  | open_corner(Side, Side, F64)  // The two sides, and the distance between their ends.

pub FillError is Shown {
  fn text(self) -> Text {
    match self {
      :empty_side(side) => "the {side.name} side has no points"
      :bad_point(side, at) =>
        "point {at} of the {side.name} side isn't a number within {max_coordinate} of 0"
      :open_corner(a, b, gap) =>
        "the {a.name} and {b.name} sides don't meet: their ends are {gap} apart"
    }
  }
}
