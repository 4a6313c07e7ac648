// The sides whose first cells are to have a given height, and what a region needs to have them.
import ./errors { FillError }
import ./geometry { length }
import ./region { Region, Side }
import ./spacing { Crowding }

// The height of the first cell off each side that's a wall, in the region's units.
pub data Walls { bottom: F64? = none, right: F64? = none, top: F64? = none, left: F64? = none }

// A side that's exactly long enough may measure this much less, as 0.3 is less than 3 * 0.1.
const rounding = 1e-12

pub fn Walls.height(self, side: Side) -> F64? {
  match side {
    :bottom => @bottom
    :right => @right
    :top => @top
    :left => @left
  }
}

pub fn Walls.is_empty(self) -> Bool {
  @bottom is none and @right is none and @top is none and @left is none
}

pub data Wall { side: Side, height: F64 }

internal fn Walls.lowest_first(self) -> List<Wall> {
  walls = Side.all.filter_map(side => @height(side).map(height => Wall { side, height }))
  walls.sorted_by(wall => wall.height)
}

pub table opposite(side: Side) -> Side {
  :bottom => :top
  :right  => :left
  :top    => :bottom
  :left   => :right
}

// The sides that meet this one, at its start and at its end.
pub table neighbors(side: Side) -> (Side, Side) {
  :bottom or :top => (:left, :right)
  :left or :right => (:bottom, :top)
}

// The sides have to be an outline.
internal fn Walls.check(self, sides: Region, columns: Int, rows: Int, crowding: Crowding)
    fails FillError {
  claim succeeds == are_usable_walls(self, sides, columns, rows, crowding)
  claim never fails :corner_without_node(_, _)

  check_wall(:bottom, @bottom, sides, rows, crowding)
  check_wall(:right, @right, sides, columns, crowding)
  check_wall(:top, @top, sides, rows, crowding)
  check_wall(:left, @left, sides, columns, crowding)
}

// `cells` is how many lead away from the wall.
fn check_wall(wall: Side, asked: F64?, sides: Region, cells: Int, crowding: Crowding)
    fails FillError {
  claim succeeds == is_usable_wall(wall, asked, sides, cells, crowding)

  height = asked else return
  if not 0.0 < height <= F64.max_value() { fail :bad_wall_height(wall) }
  if length(sides.side(wall)) == 0.0 { fail :wall_without_length(wall) }
  if cells < 3 { fail :too_few_cells_from_wall(wall, cells) }

  (start, end) = neighbors(wall)
  for side in [start, end] {
    if not has_room(length(sides.side(side)), cells, height) { fail :wall_too_high(wall, side) }
  }

  for side in [wall, opposite(wall)] {
    if crowding.toward(side) != 1.0 { fail :crowded_wall(wall, side) }
  }
}

fn has_room(length: F64, cells: Int, height: F64) -> Bool {
  length >= F64(cells) * height * (1.0 - rounding)
}

pub spec fn are_usable_walls(
  walls: Walls,
  sides: Region,
  columns: Int,
  rows: Int,
  crowding: Crowding,
) -> Bool {
  is_usable_wall(:bottom, walls.bottom, sides, rows, crowding)
    and is_usable_wall(:right, walls.right, sides, columns, crowding)
    and is_usable_wall(:top, walls.top, sides, rows, crowding)
    and is_usable_wall(:left, walls.left, sides, columns, crowding)
}

spec fn is_usable_wall(
  wall: Side,
  asked: F64?,
  sides: Region,
  cells: Int,
  crowding: Crowding,
) -> Bool {
  height = asked else return true
  (height.is_finite() and height > 0.0 and length(sides.side(wall)) != 0.0 and cells >= 3)
    and if wall is :bottom | :top {
      (crowding.bottom == 1.0 and crowding.top == 1.0)
        and has_room(length(sides.left), cells, height)
        and has_room(length(sides.right), cells, height)
    } else {
      (crowding.left == 1.0 and crowding.right == 1.0)
        and has_room(length(sides.bottom), cells, height)
        and has_room(length(sides.top), cells, height)
    }
}
