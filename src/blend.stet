// A grid's first nodes, which are blended from its four sides by transfinite interpolation.
import ./geometry {
  Point, can_be_node, is_in_range, is_within, lies_on, mix, mix_is_within, points_along,
  sum_is_within,
}
import ./region { Region, has_closed_corners }
import ./spacing { Spacing }

// A side's nodes, and how far along it each of them is.
pub data Edge { nodes: List<Point>, fractions: List<F64> }

pub data Border { bottom: Edge, right: Edge, top: Edge, left: Edge }

pub fn Edge.along(line: [Point], take fractions: List<F64>) -> Edge {
  require line.size >= 1, goes_from_0_to_1(fractions)
  claim identical(result.fractions, fractions)
  claim if every at in line { is_in_range(at) } { result.follows(line) }

  Edge { nodes: points_along(line, fractions), fractions }
}

// Spaces nodes along each side of an outline. Opposite sides have the same spacing.
pub fn Border.along(sides: Region, across: Spacing, up: Spacing) -> Border {
  Border {
    bottom: Edge.along(sides.bottom, across.fractions_along(sides.bottom)),
    right: Edge.along(sides.right, up.fractions_along(sides.right)),
    top: Edge.along(sides.top, across.fractions_along(sides.top)),
    left: Edge.along(sides.left, up.fractions_along(sides.left)),
  }
}

// Where each column falls, on the whole, between the left and the right.
pub fn Border.across(self) -> List<F64> { halfway(@bottom.fractions, @top.fractions) }

// Where each row falls, on the whole, between the bottom and the top.
pub fn Border.up(self) -> List<F64> { halfway(@left.fractions, @right.fractions) }

fn halfway(ours: [F64], theirs: [F64]) -> List<F64> {
  require ours.size == theirs.size
  claim result.size == ours.size
  claim if goes_from_0_to_1(ours) and goes_from_0_to_1(theirs) {
    every fraction in result { 0.0 <= fraction <= 1.0 }
  }

  List.filled_by(ours.size, i => fraction_from(ours[i], theirs[i], 0.5))
}

// The fraction that's part of the way from one to another. It's exact if they're the same.
fn fraction_from(ours: F64, theirs: F64, part: F64) -> F64 {
  claim if 0.0 <= ours <= 1.0 and 0.0 <= theirs <= 1.0 and 0.0 <= part <= 1.0 {
    0.0 <= result <= 1.0
  }

  // Going down from the greater one keeps rounding from passing 0 or 1.
  (high, low, down) = if ours >= theirs { (ours, theirs, part) } else { (theirs, ours, 1.0 - part) }
  prove if 0.0 <= low <= high <= 1.0 and 0.0 <= down <= 1.0 {
    0.0 <= (high - low) * down <= high - low
  }

  high - (high - low) * down
}

// Returns a row for each of the left side's nodes, with a node for each of the bottom's.
pub fn blend(border: Border) -> List<List<Point>> {
  require border.bottom.nodes.size == border.top.nodes.size >= 2
  require border.left.nodes.size == border.right.nodes.size >= 2
  require goes_from_0_to_1(border.bottom.fractions), goes_from_0_to_1(border.top.fractions)
  require goes_from_0_to_1(border.left.fractions), goes_from_0_to_1(border.right.fractions)
  proved require border.can_be_blended()
  claim every row in result {
    every node in row { can_be_node(node) }
  }

  claim border.surrounds(result)

  Border { bottom, right, top, left } = border
  bottom_bulge = bulge(bottom.nodes, bottom.fractions)
  top_bulge = bulge(top.nodes, top.fractions)
  (across, up) = (border.across(), border.up())

  // The formula would give the border too, but only to within rounding.
  nodes = List.filled_by(up.size, row => {
    if row == 0 { return copy bottom.nodes }
    if row == up.size - 1 { return copy top.nodes }
    List.filled_by(across.size, column => {
      if column == 0 { return left.nodes[row] }
      if column == across.size - 1 { return right.nodes[row] }
      inner_node(
        left.nodes[row],
        right.nodes[row],
        fraction_from(bottom.fractions[column], top.fractions[column], up[row]),
        bottom_bulge[column],
        top_bulge[column],
        fraction_from(left.fractions[row], right.fractions[row], across[column]),
      )
    })
  })

  // A corner is taken from the bottom or the top, and it's the same point on the other side.
  spec (columns, rows) = (across.size - 1, up.size - 1)
  prove nodes.size == rows + 1 and every row in nodes { row.size == columns + 1 }
  prove bottom.nodes.size == columns + 1 and left.nodes.size == rows + 1
  prove identical(left.nodes[0], bottom.nodes[0])
  prove identical(right.nodes[0], bottom.nodes[columns])
  prove identical(left.nodes[rows], top.nodes[0])
  prove identical(right.nodes[rows], top.nodes[columns])
  prove every k in 0..=columns { identical(nodes[0][k], bottom.nodes[k]) }
  prove every k in 0..=columns { identical(nodes[rows][k], top.nodes[k]) }
  prove every k in 1..rows { identical(nodes[k][0], left.nodes[k]) }
  prove every k in 1..rows { identical(nodes[k][columns], right.nodes[k]) }
  prove identical(nodes[0][0], left.nodes[0]) and identical(nodes[rows][0], left.nodes[rows])
  prove identical(nodes[0][columns], right.nodes[0])
  prove identical(nodes[rows][columns], right.nodes[rows])

  nodes
}

// A node that's on the straight line from its row's ends, but for its share of each bulge.
fn inner_node(
  left: Point,
  right: Point,
  across: F64,
  below: Point,
  above: Point,
  up: F64,
) -> Point {
  proved require is_within(left, 4e60), is_within(right, 4e60), 0.0 <= across <= 1.0
  proved require is_within(below, 4e61), is_within(above, 4e61), 0.0 <= up <= 1.0
  claim can_be_node(result)

  (straight, offset) = (mix(left, right, across), mix(below, above, up))
  proof mix_is_within(left, right, across, 4e60)
  proof mix_is_within(below, above, up, 4e61)
  proof sum_is_within(straight, offset, 2e62, 1e63)
  straight + offset
}

fn goes_from_0_to_1(fractions: [F64]) -> Bool {
  fractions.first() == 0.0 and fractions.last() == 1.0 and fractions.all(it => 0.0 <= it <= 1.0)
}

// How far each of a side's nodes is from where it would be if the side were straight.
fn bulge(side: [Point], fractions: [F64]) -> List<Point> {
  require side.size == fractions.size
  proved require every at in side { is_within(at, 4e60) }
  proved require every fraction in fractions { 0.0 <= fraction <= 1.0 }
  claim result.size == side.size
  claim every offset in result { is_within(offset, 4e61) }

  List.filled_by(side.size, i => {
    straight = mix(side[0], side[side.size - 1], fractions[i])
    proof mix_is_within(side[0], side[side.size - 1], fractions[i], 4e60)
    proof sum_is_within(side[i], straight, 2e61, 4e61)
    side[i] - straight
  })
}

// The nodes lie on the curve, and the first and the last are its ends.
pub spec fn Edge.follows(self, curve: [Point]) -> Bool {
  @is_bounded()
    and every k, node in @nodes { is_placed_on(node, curve, k == 0, k == @nodes.size - 1) }
}

pub spec fn Border.follows(self, sides: Region) -> Bool {
  (@bottom.follows(sides.bottom) and @right.follows(sides.right))
    and (@top.follows(sides.top) and @left.follows(sides.left))
}

pub spec fn Border.has_counts(self, columns: Int, rows: Int) -> Bool {
  (@bottom.nodes.size == columns + 1 and @top.nodes.size == columns + 1)
    and (@left.nodes.size == rows + 1 and @right.nodes.size == rows + 1)
}

spec fn Edge.is_bounded(self) -> Bool {
  @nodes.size == @fractions.size and every node in @nodes { is_within(node, 4e60) }
}

spec fn Border.can_be_blended(self) -> Bool {
  (@bottom.is_bounded() and @right.is_bounded() and @top.is_bounded() and @left.is_bounded())
    and has_closed_corners(Region {
      bottom: @bottom.nodes,
      right: @right.nodes,
      top: @top.nodes,
      left: @left.nodes,
    })
}

// The table's outer rows and columns are the border's nodes, to the bit.
pub spec fn Border.surrounds(self, nodes: [List<Point>]) -> Bool {
  (columns, rows) = (@bottom.nodes.size - 1, @left.nodes.size - 1)
  (columns >= 0 and @top.nodes.size == columns + 1 and rows >= 0 and @right.nodes.size == rows + 1)
    and (nodes.size == rows + 1 and every row in nodes { row.size == columns + 1 })
    and (every k in 0..=columns { identical(nodes[0][k], @bottom.nodes[k]) })
    and (every k in 0..=columns { identical(nodes[rows][k], @top.nodes[k]) })
    and (every k in 0..=rows { identical(nodes[k][0], @left.nodes[k]) })
    and every k in 0..=rows { identical(nodes[k][columns], @right.nodes[k]) }
}

// Each side's nodes lie on its curve, and the four corner nodes are the curves' ends.
pub spec fn has_border_on(nodes: [List<Point>], columns: Int, rows: Int, sides: Region) -> Bool {
  (columns >= 0 and rows >= 0 and nodes.size == rows + 1)
    and (every row in nodes { row.size == columns + 1 })
    and (every k in 0..=columns {
      is_placed_on(nodes[0][k], sides.bottom, k == 0, k == columns)
    })
    and (every k in 0..=columns {
      is_placed_on(nodes[rows][k], sides.top, k == 0, k == columns)
    })
    and (every k in 0..=rows { is_placed_on(nodes[k][0], sides.left, k == 0, k == rows) })
    and every k in 0..=rows {
      is_placed_on(nodes[k][columns], sides.right, k == 0, k == rows)
    }
}

spec fn is_placed_on(node: Point, curve: [Point], is_first: Bool, is_last: Bool) -> Bool {
  curve.size >= 1
    and lies_on(node, curve)
    and (not is_first or identical(node, curve[0]))
    and (not is_last or identical(node, curve[curve.size - 1]))
}
