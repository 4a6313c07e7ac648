// Moves the nearest border node onto each sharp corner, and fits the other cells in between.
import ./blend { Border, Edge }
import ./corners { has_corner_at, is_sharp_corner, keeps_corners, sharp_corners }
import ./errors { FillError }
import ./geometry { Point, fractions_of, is_in_range, own_point_lies_on }
import ./region { Region, Side, has_corners_from, has_points_in_range, has_same_middle }
import ./ruler { Ruler }
import ./spacing { Crowding }
import ./walls { Walls, neighbors }

// A node, and the position in its side of the corner that it's moved onto.
data Pin { node: Int, corner: Int }

// The border is spaced along `sides`, an outline. Corners are found and given their nodes on the
// sides as they were `drawn`. Closing a gap moves an end, which could make a corner of a repeated
// point, or give one another node than it has in a block that shares the side.
pub fn pinned_border(
  border: Border,
  sides: Region,
  drawn: Region,
  angle: F64,
  walls: Walls,
  crowding: Crowding,
) -> Border fails FillError {
  proved require has_points_in_range(sides), has_corners_from(sides, drawn), border.follows(sides)
  claim if succeeds { result.follows(sides) }
  claim if succeeds {
    is_pinned(result.bottom, border.bottom, drawn.bottom, angle)
      and is_pinned(result.right, border.right, drawn.right, angle)
      and is_pinned(result.top, border.top, drawn.top, angle)
      and is_pinned(result.left, border.left, drawn.left, angle)
  }

  claim if fails {
    fails :corner_without_node(side, at) and has_corner_at(drawn.side(side), at, angle)
  }

  Border {
    bottom: pinned(border.bottom, :bottom, sides.bottom, drawn.bottom, angle, walls, crowding),
    right: pinned(border.right, :right, sides.right, drawn.right, angle, walls, crowding),
    top: pinned(border.top, :top, sides.top, drawn.top, angle, walls, crowding),
    left: pinned(border.left, :left, sides.left, drawn.left, angle, walls, crowding),
  }
}

fn pinned(
  edge: Edge,
  side: Side,
  line: [Point],
  drawn: [Point],
  angle: F64,
  walls: Walls,
  crowding: Crowding,
) -> Edge fails FillError {
  proved require every at in line { is_in_range(at) }
  proved require has_same_middle(line, drawn), edge.follows(line)
  claim if succeeds {
    result.follows(line) and is_pinned(result, edge, drawn, angle)
  }

  claim if fails {
    fails :corner_without_node(named, at) and named == side and has_corner_at(drawn, at, angle)
  }

  corners = sharp_corners(drawn, angle)
  if corners.is_empty() { return edge }

  ruler = Ruler(drawn, side, edge.fractions.size - 1, walls, crowding)
  along = fractions_of(line)
  (first, last) = innermost_staying(edge.fractions.size - 1, side, walls)
  var anchors = List.filled_by(edge.fractions.size, k => {
    if first < k < last { none } else { some(edge.fractions[k]) }
  })

  var pins = List<Pin>()

  // Each corner takes the first node that it can, which leaves the most for those that follow. Two
  // blocks that share this side have to choose alike, so both start from the same end.
  is_backward = ruler.is_backward
  ordered = in_order(corners, is_backward)
  for i, corner in ordered {
    invariant anchors.size == edge.nodes.size and pins.size == i
    invariant if anchors.size > 0 {
      anchors[0] is not none and anchors[anchors.size - 1] is not none
    }

    invariant every j, pin in pins {
      pin.corner == ordered[j] and 0 < pin.node < anchors.size - 1 and anchors[pin.node] is not none
    }

    invariant have_own_nodes(pins)

    nearest = ruler.nearest_nodes(corner)
    ahead =
      in_order(nearest, is_backward).filter(it => i == 0 or (it < pins[i - 1].node) == is_backward)
    node = ahead.first_where(it => anchors[it] is none)
      else fail :corner_without_node(side, line[corner])

    // Closing a wide gap can bring a corner inside a wall's first cell, whose node has to stay.
    if not edge.fractions[first] <= along[corner] <= edge.fractions[last] {
      fail :corner_without_node(side, line[corner])
    }

    anchors[node] = along[corner]
    pins.push(Pin { node, corner })
  }

  // A fraction only finds its corner to within rounding.
  var moved = Edge.along(line, stretched(edge.fractions, anchors))
  gather_neighbors(edit moved, line, pins.sorted_by(pin => pin.node))
  for i, pin in pins {
    invariant moved.follows(line) and moved.nodes.size == edge.nodes.size
    invariant every j in 0..i { identical(moved.nodes[pins[j].node], line[pins[j].corner]) }

    // A corner is one of the side's own points, so the node stays on its curve.
    proof own_point_lies_on(line, pin.corner)
    moved.nodes[pin.node] = line[pin.corner]
  }

  moved
}

// Puts any nodes that are within rounding of a corner on it, since they could be on its wrong side.
fn gather_neighbors(edit edge: Edge, line: [Point], pins: [Pin]) {
  proved require every at in line { is_in_range(at) }
  proved require every pin in pins {
    0 < pin.node < edge.nodes.size and 0 <= pin.corner < line.size
  }

  proved require edge.follows(line)
  claim edge.follows(line) and edge.nodes.size == (old edge).nodes.size

  for i, pin in pins {
    before = if i > 0 { pins[i - 1].node } else { 0 }
    after = if i + 1 < pins.size { pins[i + 1].node } else { edge.nodes.size - 1 }
    goal = edge.fractions[pin.node]
    for k in before + 1..after {
      if (edge.fractions[k] - goal).abs() <= 2.0 * F64.epsilon() * goal {
        edge.nodes[k] = line[pin.corner]
      }
    }
  }
}

// The two nodes that have to stay, with only those between them free to move.
fn innermost_staying(cells: Int, side: Side, walls: Walls) -> (Int, Int) {
  (start, end) = neighbors(side)
  first = if walls.height(start) is none { 0 } else { 1 }
  last = if walls.height(end) is none { cells } else { cells - 1 }
  (first, last)
}

fn in_order(positions: [Int], is_backward: Bool) -> List<Int> {
  claim every position: Int { result.has(position) == positions.has(position) }

  if is_backward { positions.reversed() } else { copy positions }
}

// Puts each node that has an anchor there, and scales the cells between two of them by one factor.
fn stretched(fractions: [F64], anchors: [F64?]) -> List<F64> {
  require anchors.size == fractions.size >= 1, anchors[anchors.size - 1] is not none
  claim result.size == fractions.size

  var moved: List<F64> = [0.0]
  for next in 1..fractions.size {
    invariant 1 <= moved.size <= next
    invariant if anchors[next - 1] is not none { moved.size == next }

    to = anchors[next] else continue
    last = moved.size - 1
    (from, span) = (moved[last], fractions[next] - fractions[last])
    for fraction in fractions[last + 1..next] {
      // Extreme crowding can put nodes on top of each other at an end, and then they stay there.
      share = if span > 0.0 { (fraction - fractions[last]) / span } else { fraction }
      moved.push(min(from + (to - from) * share, to))
    }

    moved.push(to)
  }

  moved
}

// The edge has a node on each of a line's sharp corners. If there are none, it's as it was spaced.
pub spec fn is_pinned(edge: Edge, spaced: Edge, line: [Point], angle: F64) -> Bool {
  edge.nodes.size == spaced.nodes.size
    and keeps_corners(edge.nodes, line, angle)
    and (identical(edge, spaced) or any at in 0..line.size { is_sharp_corner(line, at, angle) })
}

spec fn have_own_nodes(pins: [Pin]) -> Bool {
  every i in 0..pins.size {
    every j in 0..i { pins[i].node != pins[j].node }
  }
}
