// Says which nodes are nearest a side's corners, so that blocks which share the side agree.
//
// A tie between two nodes can be tipped by any rounding. So a ruler is made from just the side as
// it was drawn and its spacing, and measures from the same end whichever way a block runs along it.
import ./geometry { Point, fractions_of, point, points_along, reversed_if }
import ./spacing { Spacing }

// Two nodes are as near if they differ by less than both of these shares, of the side and of the
// cell between them. The first allows for the rounding in the length of a million segments.
const side_rounding = 1e-10
const cell_rounding = 1e-3

pub type Ruler {
  // Whether it measures from the side's far end.
  is_reversed: Bool,
  // The side's points, from that end, and how far along them each point and each node is.
  line: List<Point>,
  points: List<F64>,
  nodes: List<F64>,
}

pub fn Ruler.new(drawn: [Point], spacing: Spacing) -> Ruler {
  is_reversed = sorts_after_its_reverse(drawn)
  line = reversed_if(drawn, is_reversed)
  nodes = (if is_reversed { spacing.reversed() } else { spacing }).fractions_along(line)
  Ruler { is_reversed, points: fractions_of(line), nodes, line }
}

// Whether corners take their nodes from the side's far end, which settles those that are tied.
//
// The end that the ruler measures from won't do for this. It's chosen by comparing points exactly,
// which suits blocks with the very same points, but copies that differ by rounding may get opposite
// ends. Nor could the ruler measure from this end, which is found by sums that rounding can tip:
// the same points only give the same sums because the ruler has put them in one order first.
pub fn Ruler.breaks_ties_backward(self) -> Bool {
  runs_backward(points_along(@line, @nodes)) != @is_reversed
}

// The node that's nearest the side's point at some position, or the two that are as near, in order.
pub fn Ruler.nearest_nodes(self, at: Int) -> List<Int> {
  if not @is_reversed { return nearest_to(@points[at], @nodes) }
  nearest_to(@points[@points.size - 1 - at], @nodes).reversed().map(node => @nodes.size - 1 - node)
}

fn nearest_to(goal: F64, fractions: [F64]) -> List<Int> {
  low = fractions[1..fractions.size - 1].partition_point(it => it < goal)
  (from, to) = (fractions[low], fractions[low + 1])
  rounding = min(side_rounding, cell_rounding * (to - from))
  if ((goal - from) - (to - goal)).abs() <= rounding { return [low, low + 1] }
  if to - goal < goal - from { [low + 1] } else { [low] }
}

fn sorts_after_its_reverse(line: [Point]) -> Bool {
  for i, at in line {
    other = line[line.size - 1 - i]
    if at != other { return (other.x, other.y) < (at.x, at.y) }
  }

  false
}

// Picks out one of the two ways that a side can run, even if it's closed. It compares the side's
// halves in a direction that few drawings favor, so that copies which differ by rounding agree too.
fn runs_backward(nodes: [Point]) -> Bool {
  var offset = point(0, 0)
  for k in 0..nodes.size / 2 { offset += nodes[nodes.size - 1 - k] - nodes[k] }
  offset.dot(point(1.0.cos(), 1.0.sin())) < 0.0
}
