// Blocks that share a side have to put its corners on the same nodes.
import math
import ./blocks { expect_joined_backward, joined }
import ./choices { Cells, Pick }
import ./corners { sharp_corners }
import ./grid { Grid }
import ./refusals { refusal }
import ./region { Region }
import ./shapes { between, listed, polyline, rectangle, rotated, transposed, unit_at }
import ./spacing { Crowding }
import ./walls { Walls, neighbors }

fn block(
  region: Region,
  rows: Int,
  bottom: F64? = none,
  top: F64? = none,
  columns: Int = 2,
  passes: Size = 0,
) -> Grid {
  Grid.fill(region, columns, rows, passes: passes, walls: Walls { bottom, top }, corner_angle: 30.0)
}

test "blocks that run opposite ways along a side join, even if its corner is between two nodes" {
  steps = each(1, 7, 50_000)
  shared = List.filled_by(2 * steps + 1, i => {
    y = F64(i - steps) / F64(steps)
    point(0.1 + 0.7 * y.abs(), 0.3 + y)
  })

  (first, last) = (shared[0], shared[2 * steps])
  west = transposed(between([point(-3, first.y), point(-3, last.y)], shared))
  east = transposed(between(shared.reversed(), [point(3, last.y), point(3, first.y)]))
  (rows, wall) = (each(5, 6, 11), each(none, some(0.001)))
  expect_joined_backward(block(west, rows, wall, wall), block(east, rows, wall, wall), 1e-10)
}

test "rings that run opposite ways join, even if their corners are between two nodes" {
  square = polyline([(1, 0), (1, 1), (-1, 1), (-1, -1), (1, -1), (1, 0)])
  west = transposed(between(square.map(at => at * 0.1), square.map(at => at * 0.3)))
  east = transposed(between(west.right.reversed(), square.reversed()))
  rows = each(12, 20, 28)
  expect_joined_backward(block(west, rows), block(east, rows), 1e-10)
}

// The two copies lean opposite ways, so their rulers measure from opposite ends.
test "copies of a side that differ by rounding break a tie alike" {
  west = transposed(between(polyline([(-1, 0), (-1, 4)]), polyline([(0, 0), (1, 2), (1e-15, 4)])))
  east = transposed(between(polyline([(0, 0), (1, 2), (-1e-15, 4)]), polyline([(3, 0), (3, 4)])))
  expect joined(block(west, 5), :right, block(east, 5), :left).nodes.has(point(1, 2))
}

test "closing a gap in one block doesn't break a tie, so the side still joins" {
  shared = polyline([(0, 0), (1, 2), (0, 4)])
  west = transposed(between(polyline([(-1, 0), (-1, 4)]), shared))
  gapped = Region { ..west, bottom: [point(-1, 0), point(0, each(1e-7, -1e-7))] }
  east = transposed(between(shared, polyline([(3, 0), (3, 4)])))
  expect joined(block(gapped, 5), :right, block(east, 5), :left).nodes.has(shared[1])
}

test "blocks with the very same side join, if just one of them closes a gap at its end" {
  shared: List<(F64, F64)> = [(0, 0), (1, 2), (0, 3.9999999)]
  west = Region { ..rectangle(-1, 0, 1, 4), right: polyline(shared) }
  east = Region { ..rectangle(0, 0, 6, 4), left: polyline(shared) }
  wall = each(some(0.01), none)
  grids = [west, east].map(region => block(region, 5, wall, wall, columns: 4, passes: 50))
  expect joined(grids[0], :right, grids[1], :left).nodes.size == 54
}

test "blocks that run opposite ways along the very same side join, if they're rotated by a radian" {
  shared = polyline([(2, 0), (2.3, 0.5), (2, 1)])
  west = Region { ..rectangle(0, 0, 2, 1), right: shared }
  east = Region { ..rectangle(4, 1, -2, -1), right: shared.reversed() }
  (rows, wall) = (2 * each(2..=20) + 1, each(some(0.01), none))
  grids = [west, east].map(it => block(rotated(it, 1.0), rows, wall, wall, columns: 6, passes: 50))
  expect joined(grids[0], :right, grids[1], :right).nodes.size == 13 * (rows + 1)
}

// These are whole numbers, so that many corners fall halfway between two nodes.
test "any staircase is refused for both blocks that share it, or joins" (
  moves: [(Pick, Pick); 3],
  rows: Cells,
  walls: (Pick, Pick),
) {
  var shared: List<Point> = [point(0, 0), point(0, 2)]
  for (across, up) in moves {
    shared.push(shared[shared.size - 1] + point(F64(across - 1), 0))
    shared.push(shared[shared.size - 1] + point(0, F64(up + 1)))
  }

  top = shared[shared.size - 1].y
  west = transposed(between([point(-9, 0), point(-9, top)], shared))
  east = transposed(between(shared.reversed(), [point(9, top), point(9, 0)]))
  heights: List<F64?> = [none, none, 0.05, 1e-9]
  (floor, roof) = (heights[walls.0], heights[walls.1])
  if refusal(() => block(west, rows, floor, roof)) is some(error) {
    expect error is :corner_without_node(:right, _)
    expect block(east, rows, roof, floor) fails :corner_without_node(:left, _)
  } else {
    expect_joined_backward(block(west, rows, floor, roof), block(east, rows, roof, floor), 1e-10)
  }
}

// A block beside a line, with a bottom and a top that miss its ends by some gaps. They're shorter
// than the line, so it's the line's ends that move.
data Neighbor { gaps: (Pick, Pick), is_listed_backward: Bool, is_transposed: Bool }

// The nodes along the line, unless it's refused for a corner. `ends` are a wall's height if they're
// under 1, and otherwise a crowding.
fn Neighbor.nodes_along(self, line: [Point], cells: Int, ends: (F64, F64)) -> List<Point>? {
  gaps = polyline([(0, 0), (1e-7, 2e-7), (0, -1e-7), (0.003, 0.01)])
  (start, end) = (line[0] + gaps[@gaps.0], line[line.size - 1] + gaps[@gaps.1])
  region = Region {
    ..between([start, start + point(1, 0)], [end, end + point(1, 0)]),
    left: listed(line, @is_listed_backward),
  }

  (first, last) =
    (if ends.0 < 1.0 { some(ends.0) } else { none }, if ends.1 < 1.0 { some(ends.1) } else { none })
  (at_start, at_end) = if min(ends.0, ends.1) < 1.0 { (1.0, 1.0) } else { ends }
  grid = (if @is_transposed {
    (crowding, walls) =
      (Crowding { left: at_start, right: at_end }, Walls { left: first, right: last })
    Grid.fill(transposed(region), cells, 2, crowding, 0, 0.01, walls, 30.0)
  } else {
    (crowding, walls) =
      (Crowding { bottom: at_start, top: at_end }, Walls { bottom: first, top: last })
    Grid.fill(region, 2, cells, crowding, 0, 0.01, walls, 30.0)
  }) catch :corner_without_node(_, _) {
    return none
  }

  grid.side(if @is_transposed { :bottom } else { :left })
}

// The line's second half mirrors its first, if it's symmetric, so it has many ties.
test "blocks that give a side the same points and spacing put its corners on the same nodes" (
  moves: [(Pick, Pick); 2],
  is_symmetric: Bool,
  turn: Pick,
  cells: Cells,
  spacing: (Pick, Pick),
  neighbors: (Neighbor, Neighbor),
) {
  var steps = moves.map(((across, up)) => point(F64(across - 1), F64(up + 2)))
  if is_symmetric { steps += steps.reversed().map(it => it * point(-1, 1)) }
  var drawn: List<Point> = [point(0, 0)]
  for it in steps { drawn.push(drawn[drawn.size - 1] + it) }

  radians = [0.0, 1.0, 1.0 + math.pi, 0.3][turn]
  line = drawn.map(at => at.rotate(unit_at(radians)))
  sizes = [1.0, 7.0, 0.05, 1e-9]
  ends = (sizes[spacing.0], sizes[each(spacing.0, spacing.1)])
  ours = neighbors.0.nodes_along(line, cells, ends)
  theirs = each(
    neighbors.1.nodes_along(line, cells, ends),
    neighbors.1.nodes_along(line.reversed(), cells, (ends.1, ends.0)).map(it => it.reversed()),
  )

  for corner in sharp_corners(line, 30.0) {
    expect ours?.find(line[corner]) == theirs?.find(line[corner])
  }
}
