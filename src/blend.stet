// A grid's first nodes, which are blended from its four sides by transfinite interpolation.
import ./geometry {
  Point, can_be_node, is_within, lies_on, mix, mix_is_within, points_along, sum_is_within,
}
import ./region { Region, has_closed_corners, has_points_in_range }

// How far along each side its nodes are. Opposite sides only differ where they meet a wall.
pub data Fractions { bottom: List<F64>, right: List<F64>, top: List<F64>, left: List<F64> }

// Where each column falls, on the whole, between the left and the right.
pub fn Fractions.across(self) -> List<F64> { halfway(@bottom, @top) }

// Where each row falls, on the whole, between the bottom and the top.
pub fn Fractions.up(self) -> List<F64> { halfway(@left, @right) }

fn halfway(ours: [F64], theirs: [F64]) -> List<F64> {
  require ours.size == theirs.size
  claim result.size == ours.size
  claim if goes_from_0_to_1(ours) and goes_from_0_to_1(theirs) {
    every fraction in result { 0.0 <= fraction <= 1.0 }
  }

  List.filled_by(ours.size, i => fraction_from(ours[i], theirs[i], 0.5))
}

// The fraction that's part of the way from one to another. It's exact if they're the same.
fn fraction_from(ours: F64, theirs: F64, part: F64) -> F64 {
  claim if 0.0 <= ours <= 1.0 and 0.0 <= theirs <= 1.0 and 0.0 <= part <= 1.0 {
    0.0 <= result <= 1.0
  }

  // Going down from the greater one keeps rounding from passing 0 or 1.
  (high, low, down) = if ours >= theirs { (ours, theirs, part) } else { (theirs, ours, 1.0 - part) }
  prove if 0.0 <= low <= high <= 1.0 { 0.0 <= high - low <= high - 0.0 <= high }
  prove if 0.0 <= low <= high <= 1.0 and 0.0 <= down <= 1.0 {
    0.0 <= (high - low) * down <= high - low
  }

  high - (high - low) * down
}

// Returns a row of nodes for each of the left side's fractions, with a node for each of the
// bottom's. The sides have to be an outline.
pub fn blend(sides: Region, along: Fractions) -> List<List<Point>> {
  require along.bottom.size == along.top.size >= 2, along.left.size == along.right.size >= 2
  require goes_from_0_to_1(along.bottom), goes_from_0_to_1(along.top)
  require goes_from_0_to_1(along.left), goes_from_0_to_1(along.right)
  proved require has_points_in_range(sides), has_closed_corners(sides)
  claim result.size == along.left.size
  claim every row in result { row.size == along.bottom.size }
  claim every row in result {
    every node in row { can_be_node(node) }
  }

  claim has_border_on(result, along.bottom.size - 1, along.left.size - 1, sides)

  bottom = points_along(sides.bottom, along.bottom)
  top = points_along(sides.top, along.top)
  left = points_along(sides.left, along.left)
  right = points_along(sides.right, along.right)
  bottom_bulge = bulge(bottom, along.bottom)
  top_bulge = bulge(top, along.top)
  (across, up) = (along.across(), along.up())

  // The formula would give the border too, but only to within rounding.
  nodes = List.filled_by(up.size, row => List.filled_by(across.size, column => {
    if row == 0 { return bottom[column] }
    if row == up.size - 1 { return top[column] }
    if column == 0 { return left[row] }
    if column == across.size - 1 { return right[row] }
    inner_node(
      left[row],
      right[row],
      fraction_from(along.bottom[column], along.top[column], up[row]),
      bottom_bulge[column],
      top_bulge[column],
      fraction_from(along.left[row], along.right[row], across[column]),
    )
  }))

  // A corner is taken from the bottom or the top, and it's the same point on the other side.
  spec (columns, rows) = (across.size - 1, up.size - 1)
  prove nodes.size == rows + 1 and every row in nodes { row.size == columns + 1 }
  prove bottom.size == columns + 1
    and top.size == columns + 1
    and left.size == rows + 1
    and right.size == rows + 1
  prove identical(left[0], bottom[0]) and identical(right[0], bottom[columns])
  prove identical(left[rows], top[0]) and identical(right[rows], top[columns])
  prove every k in 0..=columns { identical(nodes[0][k], bottom[k]) }
  prove every k in 0..=columns { identical(nodes[rows][k], top[k]) }
  prove every k in 0..=rows { identical(nodes[k][0], left[k]) }
  prove every k in 0..=rows { identical(nodes[k][columns], right[k]) }

  nodes
}

// A node that's on the straight line from its row's ends, but for its share of each bulge.
fn inner_node(
  left: Point,
  right: Point,
  across: F64,
  below: Point,
  above: Point,
  up: F64,
) -> Point {
  proved require is_within(left, 4e60), is_within(right, 4e60), 0.0 <= across <= 1.0
  proved require is_within(below, 4e61), is_within(above, 4e61), 0.0 <= up <= 1.0
  claim can_be_node(result)

  (straight, offset) = (mix(left, right, across), mix(below, above, up))
  proof mix_is_within(left, right, across, 4e60)
  proof mix_is_within(below, above, up, 4e61)
  proof sum_is_within(straight, offset, 2e62, 1e63)
  straight + offset
}

fn goes_from_0_to_1(fractions: [F64]) -> Bool {
  fractions.first() == 0.0 and fractions.last() == 1.0 and fractions.all(it => 0.0 <= it <= 1.0)
}

// How far each of a side's nodes is from where it would be if the side were straight.
fn bulge(side: [Point], fractions: [F64]) -> List<Point> {
  require side.size == fractions.size
  proved require every at in side { is_within(at, 4e60) }
  proved require every fraction in fractions { 0.0 <= fraction <= 1.0 }
  claim result.size == side.size
  claim every offset in result { is_within(offset, 4e61) }

  List.filled_by(side.size, i => {
    straight = mix(side[0], side[side.size - 1], fractions[i])
    proof mix_is_within(side[0], side[side.size - 1], fractions[i], 4e60)
    proof sum_is_within(side[i], straight, 2e61, 4e61)
    side[i] - straight
  })
}

// Each side's nodes lie on its curve, and the four corner nodes are the curves' ends.
pub spec fn has_border_on(nodes: [List<Point>], columns: Int, rows: Int, sides: Region) -> Bool {
  (columns >= 0 and rows >= 0 and nodes.size == rows + 1)
    and (every row in nodes { row.size == columns + 1 })
    and (every k in 0..=columns {
      is_placed_on(nodes[0][k], sides.bottom, k == 0, k == columns)
    })
    and (every k in 0..=columns {
      is_placed_on(nodes[rows][k], sides.top, k == 0, k == columns)
    })
    and (every k in 0..=rows { is_placed_on(nodes[k][0], sides.left, k == 0, k == rows) })
    and every k in 0..=rows {
      is_placed_on(nodes[k][columns], sides.right, k == 0, k == rows)
    }
}

spec fn is_placed_on(node: Point, curve: [Point], is_first: Bool, is_last: Bool) -> Bool {
  curve.size >= 1
    and lies_on(node, curve)
    and (not is_first or identical(node, curve[0]))
    and (not is_last or identical(node, curve[curve.size - 1]))
}
