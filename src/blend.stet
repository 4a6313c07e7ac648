// A grid's first nodes, which are blended from its four sides by transfinite interpolation.
import ./geometry { Point, mix, points_along }
import ./region { Region }

// Returns a row of nodes for each fraction in `up`, with a node for each fraction in `across`. The
// sides have to be an outline.
pub fn blend(sides: Region, across: [F64], up: [F64]) -> List<List<Point>> {
  require across.size >= 2, up.size >= 2
  claim result.size == up.size
  claim every row in result { row.size == across.size }

  bottom = points_along(sides.bottom, across)
  top = points_along(sides.top, across)
  left = points_along(sides.left, up)
  right = points_along(sides.right, up)
  bottom_bulge = bulge(bottom, across)
  top_bulge = bulge(top, across)

  // The formula would give the border too, but only to within rounding.
  List.filled_by(up.size, row => List.filled_by(across.size, column => {
    if row == 0 { return bottom[column] }
    if row == up.size - 1 { return top[column] }
    if column == 0 { return left[row] }
    if column == across.size - 1 { return right[row] }
    mix(left[row], right[row], across[column])
      + mix(bottom_bulge[column], top_bulge[column], up[row])
  }))
}

// How far each of a side's nodes is from where it would be if the side were straight.
fn bulge(side: [Point], fractions: [F64]) -> List<Point> {
  require side.size == fractions.size
  claim result.size == side.size

  List.filled_by(side.size, i => side[i] - mix(side[0], side[side.size - 1], fractions[i]))
}
