// Moves the nearest border node onto each sharp corner, and fits the other cells in between.
import ./blend { Border, Edge }
import ./corners { sharp_corners }
import ./errors { FillError }
import ./geometry { Point, distance }
import ./region { Region, Side }
import ./walls { Walls, neighbors }

// A node, and the position in its side of the corner that it's moved onto.
data Pin { node: Int, corner: Int }

// The border is spaced along `sides`, an outline. Turns are measured on the sides as they were
// `drawn`, since closing a gap moves an end, and that could make a corner of a repeated point.
pub fn pinned_border(
  border: Border,
  sides: Region,
  drawn: Region,
  angle: F64,
  walls: Walls,
) -> Border fails FillError {
  Border {
    bottom: pinned(border.bottom, :bottom, sides.bottom, sharp_corners(drawn.bottom, angle), walls),
    right: pinned(border.right, :right, sides.right, sharp_corners(drawn.right, angle), walls),
    top: pinned(border.top, :top, sides.top, sharp_corners(drawn.top, angle), walls),
    left: pinned(border.left, :left, sides.left, sharp_corners(drawn.left, angle), walls),
  }
}

fn pinned(edge: Edge, side: Side, line: [Point], corners: [Int], walls: Walls) -> Edge
    fails FillError {
  if corners.is_empty() { return edge }

  along = fractions_of(line)
  var anchors = staying(edge.fractions, side, walls), pins = List<Pin>()
  for corner in corners {
    node = nearest_node(edge.fractions, along[corner])
    if anchors[node] is not none { fail :corner_without_node(side, line[corner]) }
    anchors[node] = along[corner]
    pins.push(Pin { node, corner })
  }

  // A fraction only finds its corner to within rounding.
  var moved = Edge.along(line, stretched(edge.fractions, anchors))
  for pin in pins { moved.nodes[pin.node] = line[pin.corner] }
  moved
}

// How far along a line each of its own points is.
fn fractions_of(line: [Point]) -> List<F64> {
  var sums: List<F64> = [0.0], total = 0.0
  for i in 1..line.size {
    total += distance(line[i - 1], line[i])
    sums.push(total)
  }

  sums.map(sum => sum / total)
}

// The fractions of the nodes that have to stay, and none for the others.
fn staying(fractions: [F64], side: Side, walls: Walls) -> List<F64?> {
  (start, end) = neighbors(side)
  first = if walls.height(start) is none { 0 } else { 1 }
  last = fractions.size - if walls.height(end) is none { 1 } else { 2 }
  List.filled_by(fractions.size, k => if first < k < last { none } else { some(fractions[k]) })
}

fn nearest_node(fractions: [F64], goal: F64) -> Int {
  low = fractions[1..fractions.size - 1].partition_point(it => it < goal)
  if fractions[low + 1] - goal < goal - fractions[low] { low + 1 } else { low }
}

// Puts each node that has an anchor there, and scales the cells between two of them by one factor.
fn stretched(fractions: [F64], anchors: [F64?]) -> List<F64> {
  var moved: List<F64> = [0.0]
  for next in 1..fractions.size {
    to = anchors[next] else continue
    last = moved.size - 1
    (from, span) = (moved[last], fractions[next] - fractions[last])
    for fraction in fractions[last + 1..next] {
      // Extreme crowding can put nodes on top of each other at an end, and then they stay there.
      share = if span > 0.0 { (fraction - fractions[last]) / span } else { fraction }
      moved.push(min(from + (to - from) * share, to))
    }

    moved.push(to)
  }

  moved
}
