// Where one node should go to make the four cells around it less distorted.
//
// This minimizes Winslow's measure, summed over each corner of a cell that the node can change. A
// corner scores its stretch over its area, so the score is least when the corner has its ideal
// shape, and grows without limit as it flattens. That's what keeps sound cells from folding.
import ./geometry { Point, point }

// Going past a node's best place makes a whole grid settle in fewer passes. It has to be under 2.
const overshoot = 1.7
const max_halvings = 6

// A gain of less than this fraction of the score is lost in rounding.
const least_gain = 1e-13

// A cell as it's seen from the node: the edges that leave the node, and the two that end opposite.
pub data Quarter {
  along_row: Point,
  along_column: Point,
  far_row: Point,
  far_column: Point,
  // An edge is ideally this share of the whole row or column that it lies on.
  width: F64,
  height: F64,
  // How long those lines ideally are, for each of the four edges.
  row_length: F64,
  column_length: F64,
  far_row_length: F64,
  far_column_length: F64,
  // 1 if a sound cell's `along_column` is counterclockwise from its `along_row`, or else -1.
  winding: F64,
}

// When the node moves by d, a corner's stretch gains `stretch_slope.dot(d) + stiffness * d.dot(d)`,
// and its area gains `area_slope.dot(d)`. The defaults make a corner that scores nothing.
data Corner {
  stretch: F64 = 0.0,
  stretch_slope: Point = point(0, 0),
  stiffness: F64 = 0.0,
  area: F64 = 1.0,
  area_slope: Point = point(0, 0),
  ideal_area: F64 = 1.0,
}

// Returns a place with a lower score, or none if the node should stay where it is.
pub fn better_place(node: Point, quarters: [Quarter; 4]) -> Point? {
  var corners = [Corner {}; 12]
  for i, quarter in quarters {
    corners[3 * i] = quarter.corner(0)
    corners[3 * i + 1] = quarter.corner(1)
    corners[3 * i + 2] = quarter.corner(2)
  }

  slack = slack_for(corners)
  (score, gradient, newton_step) = survey(corners, slack)

  // Cells that are too thin to measure give NaN, which passes neither of the tests below.
  if not -gradient.dot(newton_step) > least_gain * score { return none }

  var step = newton_step * overshoot
  for _ in 0..max_halvings {
    // Far from the origin, the place is rounded, so score the move that's really made.
    place = node + step
    if score_after(corners, slack, place - node) < score { return place }
    step = step / 2.0
  }

  none
}

// Corner 0 is at the node, 1 is next along its row, and 2 is next along its column.
inline fn Quarter.corner(self, which: Int) -> Corner {
  (row_edge, row_pull) = if which == 2 { (@far_row, 0.0) } else { (@along_row, 1.0) }
  (column_edge, column_pull) = if which == 1 { (@far_column, 0.0) } else { (@along_column, 1.0) }
  row_length = if which == 2 { @far_row_length } else { @row_length }
  column_length = if which == 1 { @far_column_length } else { @column_length }

  // A side that's a single point leaves corners with no area, which no move can mend.
  if (which == 2 and row_edge == point(0, 0)) or (which == 1 and column_edge == point(0, 0)) {
    return Corner { area: @winding * @along_row.cross(@along_column), ideal_area: @width * @height }
  }

  // The weights' ratio sets the corner's ideal shape. Their product sets how much it counts, and
  // leaves the lengths out, so that the large cells far from a body don't outweigh those on it.
  row_weight = @height * @height * (column_length / row_length)
  column_weight = @width * @width * (row_length / column_length)
  Corner {
    stretch: row_weight * row_edge.length_squared() + column_weight * column_edge.length_squared(),
    stretch_slope: -2.0
      * (row_weight * row_pull * row_edge + column_weight * column_pull * column_edge),
    stiffness: row_weight * row_pull + column_weight * column_pull,
    area: @winding * row_edge.cross(column_edge),
    area_slope: @winding * (row_pull * column_edge - column_pull * row_edge).perpendicular(),
    ideal_area: @width * @height,
  }
}

// A corner that's already folded has no score, so then all the areas are softened, by an amount
// that follows the worst of them (Escobar and others, 2003). This is 0 if every corner is sound.
fn slack_for(corners: [Corner; 12]) -> F64 {
  if corners.all(corner => corner.area > 0.0) { return 0.0 }

  var worst = 0.0, total = 0.0
  for corner in corners {
    share = corner.area / corner.ideal_area
    worst = max(worst, -share)
    total += share.abs()
  }

  // With much more than this, a fold costs so little that it can settle at a sharp corner.
  0.9 * worst + 1e-4 * total
}

// With no slack, this is the area's absolute value. Its mean with the area is the softened area.
inline fn Corner.magnitude(self, area: F64, slack: F64) -> F64 {
  if slack == 0.0 { return area.abs() }
  floor = slack * @ideal_area
  (area * area + floor * floor).sqrt()
}

fn score_after(corners: [Corner; 12], slack: F64, move: Point) -> F64 {
  var score = 0.0
  for corner in corners {
    stretch = corner.stretch + corner.stretch_slope.dot(move) + corner.stiffness * move.dot(move)
    area = corner.area + corner.area_slope.dot(move)
    score += stretch / (area + corner.magnitude(area, slack))
  }

  score
}

// Returns the score, its gradient, and the step that Newton's method takes from them. The Hessian
// leaves out the curvature of the softening, so that the step always leads downhill.
fn survey(corners: [Corner; 12], slack: F64) -> (F64, Point, Point) {
  var score = 0.0, gradient = point(0, 0), xx = 0.0, xy = 0.0, yy = 0.0
  for corner in corners {
    magnitude = corner.magnitude(corner.area, slack)
    weight = 1.0 / (corner.area + magnitude)
    growth = corner.area_slope * (1.0 / magnitude)
    slope = corner.stretch_slope - growth * corner.stretch
    score += weight * corner.stretch
    gradient += weight * slope
    xx += 2.0 * weight * (corner.stiffness - slope.x * growth.x)
    yy += 2.0 * weight * (corner.stiffness - slope.y * growth.y)
    xy -= weight * (slope.x * growth.y + slope.y * growth.x)
  }

  step = point(xy * gradient.y - yy * gradient.x, xy * gradient.x - xx * gradient.y)
  (score, gradient, step / (xx * yy - xy * xy))
}
