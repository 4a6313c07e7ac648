// Moves the nearest border node onto each sharp corner, and fits the other cells in between.
import ./blend { Border, Edge }
import ./corners { sharp_corners }
import ./errors { FillError }
import ./geometry { Point, distance, point }
import ./region { Region, Side }
import ./walls { Walls, neighbors }

// Two nodes are as near if they differ by less than both of these shares, of the side and of the
// cell between them. The first allows for the rounding in the length of a million segments.
const side_rounding = 1e-10
const cell_rounding = 1e-3

// A node, and the position in its side of the corner that it's moved onto.
data Pin { node: Int, corner: Int }

// The border is spaced along `sides`, an outline. Turns are measured on the sides as they were
// `drawn`, since closing a gap moves an end, and that could make a corner of a repeated point.
pub fn pinned_border(
  border: Border,
  sides: Region,
  drawn: Region,
  angle: F64,
  walls: Walls,
) -> Border fails FillError {
  Border {
    bottom: pinned(border.bottom, :bottom, sides.bottom, sharp_corners(drawn.bottom, angle), walls),
    right: pinned(border.right, :right, sides.right, sharp_corners(drawn.right, angle), walls),
    top: pinned(border.top, :top, sides.top, sharp_corners(drawn.top, angle), walls),
    left: pinned(border.left, :left, sides.left, sharp_corners(drawn.left, angle), walls),
  }
}

fn pinned(edge: Edge, side: Side, line: [Point], corners: [Int], walls: Walls) -> Edge
    fails FillError {
  if corners.is_empty() { return edge }

  along = fractions_of(line)
  var anchors = staying(edge.fractions, side, walls), pins = List<Pin>()

  // Each corner takes the first node that it can, which leaves the most for those that follow. Two
  // blocks that share this side have to choose alike, so both start from the same end.
  is_backward = runs_backward(edge.nodes)
  for corner in in_order(corners, is_backward) {
    nearest = in_order(nearest_nodes(edge.fractions, along[corner]), is_backward)
    node = nearest.first_where(it => anchors[it] is none)
      else fail :corner_without_node(side, line[corner])
    anchors[node] = along[corner]
    pins.push(Pin { node, corner })
  }

  pins.sort_by(pin => pin.node)
  on_corners(Edge.along(line, stretched(edge.fractions, anchors)), line, pins)
}

// A fraction only finds a corner to within rounding, so this puts its node exactly there. Any
// neighbors that are within rounding of it go there too, since they could be on its wrong side.
fn on_corners(take edge: Edge, line: [Point], pins: [Pin]) -> Edge {
  for i, pin in pins {
    before = if i > 0 { pins[i - 1].node } else { 0 }
    after = if i + 1 < pins.size { pins[i + 1].node } else { edge.nodes.size - 1 }
    goal = edge.fractions[pin.node]
    for k in before + 1..after {
      if k == pin.node or (edge.fractions[k] - goal).abs() <= 2.0 * F64.epsilon() * goal {
        edge.nodes[k] = line[pin.corner]
      }
    }
  }

  edge
}

// How far along a line each of its own points is.
fn fractions_of(line: [Point]) -> List<F64> {
  var sums: List<F64> = [0.0], total = 0.0
  for i in 1..line.size {
    total += distance(line[i - 1], line[i])
    sums.push(total)
  }

  sums.map(sum => sum / total)
}

// The fractions of the nodes that have to stay, and none for the others.
fn staying(fractions: [F64], side: Side, walls: Walls) -> List<F64?> {
  (start, end) = neighbors(side)
  first = if walls.height(start) is none { 0 } else { 1 }
  last = fractions.size - if walls.height(end) is none { 1 } else { 2 }
  List.filled_by(fractions.size, k => if first < k < last { none } else { some(fractions[k]) })
}

// The node that's nearest some fraction of the way along, or the two that are as near.
fn nearest_nodes(fractions: [F64], goal: F64) -> List<Int> {
  low = fractions[1..fractions.size - 1].partition_point(it => it < goal)
  (back, ahead) = (goal - fractions[low], fractions[low + 1] - goal)
  if (back - ahead).abs() <= min(side_rounding, cell_rounding * (back + ahead)) {
    return [low, low + 1]
  }

  if ahead < back { [low + 1] } else { [low] }
}

// Picks out one of the two ways that a side can run, even if it's closed. It compares the side's
// halves in a direction that no drawing favors, so that rounding doesn't decide.
fn runs_backward(nodes: [Point]) -> Bool {
  var offset = point(0, 0)
  for k in 0..nodes.size / 2 { offset += nodes[nodes.size - 1 - k] - nodes[k] }
  offset.dot(point(1.0.cos(), 1.0.sin())) < 0.0
}

fn in_order(positions: [Int], is_backward: Bool) -> List<Int> {
  if is_backward { positions.reversed() } else { copy positions }
}

// Puts each node that has an anchor there, and scales the cells between two of them by one factor.
fn stretched(fractions: [F64], anchors: [F64?]) -> List<F64> {
  var moved: List<F64> = [0.0]
  for next in 1..fractions.size {
    to = anchors[next] else continue
    last = moved.size - 1
    (from, span) = (moved[last], fractions[next] - fractions[last])
    for fraction in fractions[last + 1..next] {
      // Extreme crowding can put nodes on top of each other at an end, and then they stay there.
      share = if span > 0.0 { (fraction - fractions[last]) / span } else { fraction }
      moved.push(min(from + (to - from) * share, to))
    }

    moved.push(to)
  }

  moved
}
