// Moves the nearest border node onto each sharp corner, and fits the other cells in between.
import ./blend { Border, Edge }
import ./corners { has_corner_at, is_sharp_corner, keeps_corners, sharp_corners }
import ./errors { FillError }
import ./geometry { Point, fractions_of, is_in_range, own_point_lies_on, reversed_if }
import ./region { Region, Side, has_corners_from, has_points_in_range, has_same_middle }
import ./ruler { Ruler }
import ./spacing { Spacing }

// A side, as it's `drawn` and as the `line` that it is in the outline, where its nodes go. Corners
// are found and given their nodes on the side as it's drawn. Closing a gap moves an end, which
// could make a corner of a repeated point, or give one another node than it has in a block that
// shares the side.
data Curve { side: Side, drawn: [Point], line: [Point], spacing: Spacing }

// A node and the corner that it moves onto, which is a position among its side's points and a
// fraction of the way along them.
data Pin { node: Int, corner: Int, fraction: F64 }

// Pins a border that's been spaced along `sides`, which is the outline of the sides as `drawn`.
pub fn pinned_border(
  border: Border,
  sides: Region,
  drawn: Region,
  across: Spacing,
  up: Spacing,
  angle: F64,
) -> Border fails FillError {
  proved require has_points_in_range(sides), has_corners_from(sides, drawn), border.follows(sides)
  proved require border.has_counts(across.cells, up.cells)
  claim if succeeds { result.follows(sides) }
  claim if succeeds {
    is_pinned(result.bottom, border.bottom, drawn.bottom, angle)
      and is_pinned(result.right, border.right, drawn.right, angle)
      and is_pinned(result.top, border.top, drawn.top, angle)
      and is_pinned(result.left, border.left, drawn.left, angle)
  }

  claim if fails {
    fails :corner_without_node(side, at) and has_corner_at(drawn.side(side), at, angle)
  }

  Border {
    bottom: pinned(border.bottom, Curve(:bottom, drawn, sides, across), angle),
    right: pinned(border.right, Curve(:right, drawn, sides, up), angle),
    top: pinned(border.top, Curve(:top, drawn, sides, across), angle),
    left: pinned(border.left, Curve(:left, drawn, sides, up), angle),
  }
}

fn Curve.new(side: Side, drawn: Region, sides: Region, spacing: Spacing) -> Curve {
  Curve { side, drawn: drawn.side(side), line: sides.side(side), spacing }
}

fn pinned(edge: Edge, curve: Curve, angle: F64) -> Edge fails FillError {
  proved require every at in curve.line { is_in_range(at) }
  proved require has_same_middle(curve.line, curve.drawn), edge.follows(curve.line)
  proved require edge.nodes.size == curve.spacing.cells + 1
  claim if succeeds {
    result.follows(curve.line) and is_pinned(result, edge, curve.drawn, angle)
  }

  claim if fails {
    fails :corner_without_node(side, at)
      and side == curve.side
      and has_corner_at(curve.drawn, at, angle)
  }

  corners = sharp_corners(curve.drawn, angle)
  if corners.is_empty() { return edge }
  prove is_sharp_corner(curve.drawn, corners[0], angle)

  pins = choose_pins(curve, corners, edge.fractions)
  anchors = anchors_for(pins, edge.fractions, curve.spacing)
  var moved = Edge.along(curve.line, stretched(edge.fractions, anchors))
  gather_neighbors(edit moved, curve.line, pins)
  snap_to_corners(edit moved, curve.line, pins)
  moved
}

// Gives each corner its nearest node, or refuses one whose node isn't free to move. `spaced` is
// where the nodes are. The pins are in order along the side.
fn choose_pins(curve: Curve, corners: [Int], spaced: [F64]) -> List<Pin> fails FillError {
  proved require every corner in corners { 0 <= corner < curve.line.size }
  claim if succeeds { are_in_order(result, curve.spacing.cells) }
  claim if succeeds {
    (every pin in result { corners.has(pin.corner) }) and every corner in corners {
      any pin in result { pin.corner == corner }
    }
  }

  claim if fails {
    fails :corner_without_node(side, at)
      and side == curve.side
      and any corner in corners { identical(at, curve.line[corner]) }
  }

  ruler = Ruler(curve.drawn, curve.spacing)
  is_backward = ruler.breaks_ties_backward()
  along = fractions_of(curve.line)
  (first, last) = curve.spacing.innermost_fixed_nodes()

  // Each corner takes the first node that it can, which leaves the most for those that follow. The
  // nodes that are still free lie between `low` and `high`.
  var pins = List<Pin>(), low = first, high = last
  ordered = reversed_if(corners, is_backward)
  for i, corner in ordered {
    invariant first <= low and high <= last and pins.size == i
    invariant every j, pin in pins {
      pin.corner == ordered[j]
        and first < pin.node < last
        and (if is_backward { high <= pin.node } else { pin.node <= low })
        and every k in 0..j {
          (pins[k].node < pin.node) != is_backward and pins[k].node != pin.node
        }
    }

    nearest = reversed_if(ruler.nearest_nodes(corner), is_backward)
    node = nearest.first_where(it => low < it < high)
      else fail :corner_without_node(curve.side, curve.line[corner])

    // Closing a wide gap can bring a corner inside a wall's first cell, whose node has to stay.
    if not spaced[first] <= along[corner] <= spaced[last] {
      fail :corner_without_node(curve.side, curve.line[corner])
    }

    pins.push(Pin { node, corner, fraction: along[corner] })
    if is_backward { high = node } else { low = node }
  }

  reversed_if(pins, is_backward)
}

// Where each node that's fixed or pinned has to be. The others have none.
fn anchors_for(pins: [Pin], spaced: [F64], spacing: Spacing) -> List<F64?> {
  claim result.size == spaced.size

  (first, last) = spacing.innermost_fixed_nodes()
  var anchors =
    List.filled_by(spaced.size, k => if first < k < last { none } else { some(spaced[k]) })
  for pin in pins { anchors[pin.node] = pin.fraction }
  anchors
}

// Puts each node that has an anchor there, and scales the cells between two of them by one factor.
fn stretched(fractions: [F64], anchors: [F64?]) -> List<F64> {
  require anchors.size == fractions.size >= 1, anchors[anchors.size - 1] is not none
  claim result.size == fractions.size

  var moved: List<F64> = [0.0]
  for next in 1..fractions.size {
    invariant 1 <= moved.size <= next
    invariant if anchors[next - 1] is not none { moved.size == next }

    to = anchors[next] else continue
    last = moved.size - 1
    (from, span) = (moved[last], fractions[next] - fractions[last])
    for fraction in fractions[last + 1..next] {
      // Extreme crowding can put nodes on top of each other at an end, and then they stay there.
      share = if span > 0.0 { (fraction - fractions[last]) / span } else { fraction }
      moved.push(min(from + (to - from) * share, to))
    }

    moved.push(to)
  }

  moved
}

// Puts any nodes that are within rounding of a corner on it, since they could be on its wrong side.
fn gather_neighbors(edit edge: Edge, line: [Point], pins: [Pin]) {
  proved require every at in line { is_in_range(at) }
  proved require every pin in pins {
    0 < pin.node < edge.nodes.size and 0 <= pin.corner < line.size
  }

  proved require edge.follows(line)
  claim edge.follows(line) and edge.nodes.size == (old edge).nodes.size

  for i, pin in pins {
    before = if i > 0 { pins[i - 1].node } else { 0 }
    after = if i + 1 < pins.size { pins[i + 1].node } else { edge.nodes.size - 1 }
    goal = edge.fractions[pin.node]
    for k in before + 1..after {
      if (edge.fractions[k] - goal).abs() <= 2.0 * F64.epsilon() * goal {
        edge.nodes[k] = line[pin.corner]
      }
    }
  }
}

// Puts each pinned node exactly on its corner, since a fraction only finds that to within rounding.
fn snap_to_corners(edit edge: Edge, line: [Point], pins: [Pin]) {
  proved require every at in line { is_in_range(at) }
  proved require are_in_order(pins, edge.nodes.size - 1), edge.follows(line)
  claim edge.follows(line) and edge.nodes.size == (old edge).nodes.size
  claim every pin in pins { identical(edge.nodes[pin.node], line[pin.corner]) }

  for pin in pins {
    edge.nodes[pin.node] = line[pin.corner]

    // A corner is one of the side's own points, so the node stays on its curve.
    proof own_point_lies_on(line, pin.corner)
  }
}

// The edge has a node on each of a line's sharp corners. If there are none, it's as it was spaced.
pub spec fn is_pinned(edge: Edge, spaced: Edge, line: [Point], angle: F64) -> Bool {
  edge.nodes.size == spaced.nodes.size
    and keeps_corners(edge.nodes, line, angle)
    and (identical(edge, spaced) or any at in 0..line.size { is_sharp_corner(line, at, angle) })
}

// Each pin has an inner node of its own, which comes after those of the pins before it.
spec fn are_in_order(pins: [Pin], cells: Int) -> Bool {
  every i, pin in pins {
    0 < pin.node < cells and every j in 0..i { pins[j].node < pin.node }
  }
}
