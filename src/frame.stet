// Checks what a caller asks for, and places the border's nodes. Nothing is refused after that.
import ./blend { Border }
import ./corners { border_keeps_corners, has_corner_at }
import ./errors { FillError }
import ./geometry { Point }
import ./pins { pinned_border }
import ./region {
  Region, Side, Tolerance, aligned, can_be_outlined, has_closed_corners, is_outline_of, outline,
}
import ./spacing { Crowding, Spacing, is_usable }
import ./walls { Walls, are_usable_walls }

// No list can hold more items than this.
const max_nodes = 1 << 48

// All that a grid is blended from.
pub type Frame {
  pub readonly columns: Size,
  pub readonly rows: Size,
  // The region's outline, and the nodes on it.
  pub readonly sides: Region,
  pub readonly border: Border,
  pub readonly walls: Walls,
}
  claim @columns >= 1 and @rows >= 1 and @border.has_counts(@columns, @rows)
  claim has_closed_corners(@sides) and @border.follows(@sides)

pub fn Frame.new(
  region: Region,
  columns: Int,
  rows: Int,
  crowding: Crowding,
  tolerance: Tolerance,
  walls: Walls,
  corner_angle: F64?,
) -> Frame fails FillError {
  claim (succeeds or fails :corner_without_node(_, _))
    == is_usable_input(region, columns, rows, crowding, tolerance, walls, corner_angle)
  claim if fails :corner_without_node(side, at) {
    is_corner_of(region, tolerance, corner_angle, side, at)
  }

  claim if succeeds and corner_angle is some(angle) {
    aligned(region, tolerance) returns drawn and border_keeps_corners(result.border, drawn, angle)
  }

  claim if succeeds {
    result.columns == columns and result.rows == rows and identical(result.walls, walls)
  }

  claim if succeeds {
    outline(region, tolerance) returns sides and identical(result.sides, sides)
  }

  claim if succeeds { is_outline_of(result.sides, region, tolerance) }

  check_numbers(columns, rows, crowding, corner_angle)
  sides = outline(region, tolerance)
  walls.check(sides, columns, rows, crowding)

  (across, up) = (Spacing(:bottom, columns, crowding, walls), Spacing(:left, rows, crowding, walls))
  var border = Border.along(sides, across, up)
  if corner_angle is some(angle) {
    border = pinned_border(border, sides, aligned(region, tolerance), across, up, angle)
  }

  Frame { columns, rows, sides, border, walls }
}

fn check_numbers(columns: Int, rows: Int, crowding: Crowding, corner_angle: F64?) fails FillError {
  claim succeeds == are_usable_numbers(columns, rows, crowding, corner_angle)
  claim never fails :corner_without_node(_, _)

  if columns < 1 or rows < 1 { fail :no_cells(columns, rows) }
  if (i128(columns) + 1) * (i128(rows) + 1) > max_nodes { fail :too_many_nodes(columns, rows) }
  for side in Side.all {
    if not 1.0 <= crowding.toward(side) <= F64.max_value() { fail :bad_crowding(side) }
  }

  if corner_angle is some(angle) and not 0.0 < angle < 180.0 { fail :bad_corner_angle }
}

// This is the input that's filled, unless a sharp corner has no node to take.
pub spec fn is_usable_input(
  region: Region,
  columns: Int,
  rows: Int,
  crowding: Crowding,
  tolerance: Tolerance,
  walls: Walls,
  corner_angle: F64?,
) -> Bool {
  are_usable_numbers(columns, rows, crowding, corner_angle)
    and can_be_outlined(region, tolerance)
    and outline(region, tolerance) returns sides
    and are_usable_walls(walls, sides, columns, rows, crowding)
}

spec fn are_usable_numbers(
  columns: Int,
  rows: Int,
  crowding: Crowding,
  corner_angle: F64?,
) -> Bool {
  (columns >= 1 and rows >= 1 and (columns + 1) * (rows + 1) <= 1 << 48)
    and is_usable(crowding)
    and (corner_angle is none or (corner_angle is some(angle) and 0.0 < angle < 180.0))
}

// There's an angle, and the point is one of that side's sharp corners.
pub spec fn is_corner_of(
  region: Region,
  tolerance: Tolerance,
  corner_angle: F64?,
  side: Side,
  at: Point,
) -> Bool {
  corner_angle is some(angle)
    and aligned(region, tolerance) returns drawn
    and has_corner_at(drawn.side(side), at, angle)
}
