// The ways that a call is refused.
import ./geometry { max_coordinate }
import ./region { Side }

pub type FillError =
  | no_cells(Int, Int)        // The columns and rows that were asked for.
  | too_many_nodes(Int, Int)  // The same.
  | bad_crowding(Side)
  | empty_side(Side)
  | bad_point(Side, Int)          // The side, and the position of the point in it.
  | open_corner(Side, Side, F64)  // The two sides, and the distance between their ends.

pub FillError is Shown {
  fn text(self) -> Text {
    match self {
      :no_cells(columns, rows) => "a grid of {columns} columns by {rows} rows has no cells"
      :too_many_nodes(columns, rows) =>
        "a grid of {columns} columns by {rows} rows can't fit in memory"
      :bad_crowding(side) =>
        "the crowding toward the {side.name} side isn't a finite number of 1 or more"
      :empty_side(side) => "the {side.name} side has no points"
      :bad_point(side, at) =>
        "point {at} of the {side.name} side isn't a number within {max_coordinate} of 0"
      :open_corner(a, b, gap) =>
        "the {a.name} and {b.name} sides don't meet: their ends are {gap} apart"
    }
  }
}
