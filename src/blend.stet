// A grid's first nodes, which are blended from its four sides by transfinite interpolation.
import ./geometry { Point, can_be_node, is_within, mix, mix_is_within, points_along, sum_is_within }
import ./region { Region, has_points_in_range }

// Returns a row of nodes for each fraction in `up`, with a node for each fraction in `across`. The
// sides have to be an outline.
pub fn blend(sides: Region, across: [F64], up: [F64]) -> List<List<Point>> {
  require across.size >= 2, up.size >= 2
  require across.all(it => 0.0 <= it <= 1.0), up.all(it => 0.0 <= it <= 1.0)
  proved require has_points_in_range(sides)
  claim result.size == up.size
  claim every row in result { row.size == across.size }
  claim every row in result {
    every node in row { can_be_node(node) }
  }

  bottom = points_along(sides.bottom, across)
  top = points_along(sides.top, across)
  left = points_along(sides.left, up)
  right = points_along(sides.right, up)
  bottom_bulge = bulge(bottom, across)
  top_bulge = bulge(top, across)

  // The formula would give the border too, but only to within rounding.
  List.filled_by(up.size, row => List.filled_by(across.size, column => {
    if row == 0 { return bottom[column] }
    if row == up.size - 1 { return top[column] }
    if column == 0 { return left[row] }
    if column == across.size - 1 { return right[row] }
    straight = mix(left[row], right[row], across[column])
    offset = mix(bottom_bulge[column], top_bulge[column], up[row])
    proof mix_is_within(left[row], right[row], across[column], 4e60)
    proof mix_is_within(bottom_bulge[column], top_bulge[column], up[row], 4e61)
    proof sum_is_within(straight, offset, 2e62, 1e63)
    straight + offset
  }))
}

// How far each of a side's nodes is from where it would be if the side were straight.
fn bulge(side: [Point], fractions: [F64]) -> List<Point> {
  require side.size == fractions.size
  proved require every at in side { is_within(at, 4e60) }
  proved require every fraction in fractions { 0.0 <= fraction <= 1.0 }
  claim result.size == side.size
  claim every offset in result { is_within(offset, 4e61) }

  List.filled_by(side.size, i => {
    straight = mix(side[0], side[side.size - 1], fractions[i])
    proof mix_is_within(side[0], side[side.size - 1], fractions[i], 4e60)
    proof sum_is_within(side[i], straight, 2e61, 4e61)
    side[i] - straight
  })
}
