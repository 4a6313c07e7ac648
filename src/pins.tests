import math
import ./choices { Cells, Pick }
import ./geometry { distance, length, point }
import ./grid { Grid }
import ./lines { area }
import ./refusals { message, refusal }
import ./region { Side, aligned, default_tolerance }
import ./shapes { Scribble, between, either_way, polyline, rectangle, step, transposed }
import ./spacing { Crowding }
import ./walls { Walls, neighbors }

fn are_at(nodes: [Point], pairs: [(F64, F64)]) -> Bool {
  nodes.size == pairs.size and every i, at in polyline(pairs) { distance(nodes[i], at) < 1e-12 }
}

test "a step keeps its corners, however its bottom runs and even if a point is repeated" {
  repeated = polyline([(0, 0), (1, 0), (1, 0), (1, 0.5), (3, 0.5)])
  region = Region { ..step(), bottom: either_way(each(step().bottom, repeated)) }
  grid = Grid.fill(region, 8, 4, corner_angle: 30.0)
  bottom = grid.side(:bottom)
  expect are_at(bottom[..2], [(0, 0), (0.5, 0)]) and bottom[2..4] == [point(1, 0), point(1, 0.5)]
  expect are_at(bottom[4..], [(1.4, 0.5), (1.8, 0.5), (2.2, 0.5), (2.6, 0.5), (3, 0.5)])
  expect are_at(grid.side(:top), List.filled_by(9, i => (0.375 * F64(i), 1.0)))
  expect Grid.fill(region, 8, 4, corner_angle: 100.0).nodes == Grid.fill(region, 8, 4).nodes
}

test "a step that's a wall is met, and its cells cover just the step" {
  grid = Grid.fill(step(), 60, 32, walls: Walls { bottom: 0.001 }, corner_angle: 30.0)
  expect grid.nodes[0][17] == point(1, 0) and grid.nodes[0][26] == point(1, 0.5)
  expect grid.folded_cells() == [] and grid.misses() == [] and (area(grid) - 2.0).abs() < 1e-12
}

test "a nozzle keeps its throat, and its inlet's corner if that's sharp enough" {
  nozzle = between(polyline([(0, 0), (4, 0)]), polyline([(0, 1), (1, 1), (1.7, 0.3), (4, 0.9)]))
  both = Grid.fill(nozzle, 40, 16, corner_angle: 30.0)
  expect both.nodes[16][9] == point(1, 1) and both.nodes[16][18] == point(1.7, 0.3)

  one = Grid.fill(nozzle, 40, 16, corner_angle: 50.0)
  expect one.nodes[16][18] == point(1.7, 0.3) and not one.side(:top).has(point(1, 1))
  expect both.folded_cells() == [] and one.folded_cells() == []
}

test "crowded cells keep their proportions as they're squeezed to a corner" {
  ramp = between(polyline([(0, 0), (5.6, 0), (13.12, 5.64)]), polyline([(0, 10), (13.12, 10)]))
  bottom = Grid.fill(ramp, 4, 4, Crowding { left: 8.0 }, corner_angle: 30.0).side(:bottom)
  expect are_at(bottom, [(0, 0), (0.8, 0), (2.4, 0), (5.6, 0), (13.12, 5.64)])
  expect bottom[3] == point(5.6, 0)
}

// The region between a left and a right side, with a straight bottom and top.
fn beside(left: [(F64, F64)], right: [(F64, F64)]) -> Region {
  transposed(between(polyline(left), polyline(right)))
}

test "the node that ends a wall's first cell stays, at either end of its side" {
  region = beside([(0, 0), (0, 10), (3, 14)], [(8, 0), (8, 15)])
  expected: List<(F64, F64)> = [(0, 0), (0, 1), (0, 4), (0, 10), (3, 14)]
  grid = Grid.fill(region, 2, 4, walls: Walls { bottom: 1.0 }, corner_angle: 30.0)
  expect are_at(grid.side(:left), expected) and grid.nodes[3][0] == point(0, 10)
  expect are_at(grid.side(:right), [(8, 0), (8, 1), (8, 3), (8, 7), (8, 15)])

  flipped = Region { ..region, bottom: region.top, top: region.bottom }
  other = Grid.fill(flipped, 2, 4, walls: Walls { top: 1.0 }, corner_angle: 30.0)
  expect are_at(other.side(:left), expected.reversed())
}

test "a step is refused unless it has a node for each corner" {
  expect Grid.fill(step(), 4, 4, corner_angle: 30.0).nodes[0][1..3] == step().bottom[1..3]

  found = refusal(() => Grid.fill(step(), each(3, 1), 4, corner_angle: 30.0))
  expect found is some(:corner_without_node(:bottom, at)) and step().bottom[1..3].has(at)
}

test "an angle is refused unless it's above 0 and under 180, even if no side turns" {
  region = each(step(), rectangle(0, 0, 1, 1))
  for angle in [0.0, -5.0, 180.0, F64.nan(), F64.infinity()] {
    expect Grid.fill(region, 4, 4, corner_angle: angle) fails :bad_corner_angle
  }

  for angle in [F64.from_bits(1), 179.999] {
    expect refusal(() => Grid.fill(region, 4, 4, corner_angle: angle)) is none
  }
}

test "a corner whose nearest node ends a wall's first cell is refused" {
  (region, walls) =
    (beside([(0, 0), (0, 1.5), (8.1, 12.3)], [(12, 0), (12, 15)]), Walls { bottom: 1.0 })
  expect refusal(() => Grid.fill(region, 2, 4, walls: walls, corner_angle: 30.0))
    == :corner_without_node(:left, point(0, 1.5))
  expect refusal(() => Grid.fill(region, 2, 4, walls: walls)) is none
}

test "a corner that's at the end of a wall's first cell is refused, though a node is there" {
  region = beside([(0, 0), (0, 1), (8.4, 12.2)], [(12, 0), (12, 15)])
  walls = Walls { bottom: 1.0 }
  expect message(() => Grid.fill(region, 2, 4, walls: walls, corner_angle: 30.0))
    == "the left side has too few nodes near its sharp corner at (0, 1)"
  expect distance(Grid.fill(region, 2, 4, walls: walls).side(:left)[1], point(0, 1)) < 1e-12
}

test "a point that's only nearly repeated makes corners" {
  top = polyline([(0, 1), (2, 1)])
  nearly = between(polyline([(0, 0), (0.30000000000000004, 0), (0.3, 0), (2, 0)]), top)
  expect message(() => Grid.fill(nearly, 20, 4, corner_angle: 30.0))
    == "the bottom side has too few nodes near its sharp corner at (0.3, 0)"

  exactly = between(polyline([(0, 0), (0.3, 0), (0.3, 0), (2, 0)]), top)
  expect Grid.fill(exactly, 20, 4, corner_angle: 30.0).nodes == Grid.fill(exactly, 20, 4).nodes
}

test "closing a gap doesn't make a corner of a repeated end, or of a turn of just the angle" {
  bottom = each([point(0, 0)] + step().bottom, step().bottom)
  region = Region { ..step(), bottom: either_way(bottom), left: [point(0, 1e-7), point(0, 1)] }
  expect Grid.fill(region, 8, 4, corner_angle: 30.0).nodes[0][2..4] == step().bottom[1..3]

  lower = Region { ..region, left: [point(0, each(1e-7, -1e-7)), point(0, 1)] }
  expect Grid.fill(lower, 8, 4, corner_angle: 90.0).nodes == Grid.fill(lower, 8, 4).nodes
}

test "of two nodes that are as near, a corner takes the one that avoids a refusal" {
  (line, columns) = each(
    (polyline([(0, 0), (0.5, 0), (0.5, -2.5)]), 3),
    (polyline([(0, 0), (1.5, 0), (1.5, -1), (3, -1)]), 4),
    (polyline([(0, 0), (1.5, 0), (1.5, -0.5), (4.5, -0.5)]), 5),
    (polyline([(0, 0), (2, 0), (2, -0.5), (4.5, -0.5)]), 5),
  )

  scale = each(1.0, 0.1, 0.7)
  bottom = either_way(line.map(at => at * scale))
  grid = Grid.fill(between(bottom, [point(5, 5)]), columns, 2, passes: 0, corner_angle: 30.0)
  expect bottom.all(at => grid.side(:bottom).has(at))
}

test "a node that's nearer by more than rounding is the one that moves, however thin the cells" {
  (shift, node) = each((-1e-8, 1), (1e-8, 2))
  bottom = polyline([(0, 0), (1.5 + shift, 0), (1.5 + shift, shift - 1.5)])
  grid = Grid.fill(between(bottom, [point(5, 5)]), 3, 2, corner_angle: 30.0)
  expect grid.nodes[0][node] == bottom[1]

  region = beside([(0, 0), (0, 1.1e-12), (-1, 1)], [(1, 0), (1, 1)])
  expect Grid.fill(
    region,
    2,
    100,
    walls: Walls { bottom: 1e-12 },
    corner_angle: 30.0,
  ) fails :corner_without_node(:left, _)
}

// As it's drawn, the second corner is halfway between nodes 1 and 2. Once the side has been
// lengthened, both corners are nearest node 2.
test "closing a wide gap doesn't put two corners' nodes out of order" {
  bottom = polyline([(0, 0), (1.45, 0), (1.45, 0.05), (3.95, 0.05)])
  region = Region {
    ..between(bottom, polyline([(0, 1), (4, 1)])),
    left: polyline([(-0.2, 0), (0, 1)]),
  }

  expect Grid.fill(region, 4, 2, tolerance: 0.05, corner_angle: 30.0).nodes[0][1..3] == bottom[1..3]
}

// The left side is drawn from y = -1, so its corner is nearest node 2, until its start is moved.
test "a corner is refused if closing a wide gap brings it inside a wall's first cell" {
  region = beside([(0, -1), (0, 0.1), (-3, 4.1)], [(2, 0), (2, 4.1)])
  gapped = Region { ..region, bottom: polyline([(0, 0), (2, 0)]) }
  walls = Walls { bottom: 0.5 }
  expect Grid.fill(region, 2, 8, walls: walls, corner_angle: 30.0).nodes[2][0] == point(0, 0.1)
  expect refusal(() => Grid.fill(gapped, 2, 8, tolerance: 0.1, walls: walls, corner_angle: 30.0))
    == :corner_without_node(:left, point(0, 0.1))
}

test "a side that only has room for a wall once a gap is closed keeps its corner" {
  left = polyline([(0, 2), (0.3, 2.4), (0, 2.8)])
  region = Region { ..rectangle(0, 0, 0.5, 5), left }
  walls = Walls { bottom: each(0.3, length(left), 1.2) }
  grid = Grid.fill(region, 2, 4, tolerance: 0.5, walls: walls, corner_angle: 30.0)
  expect grid.side(:left).has(left[1])
}

// What the rules give for one side, or that rounding could decide it.
type Plain = nodes(List<Point>, List<Int>) | refused(List<Point>) | unsure

// A plain version of the rules, which works in lengths and bearings. The nodes that are `fixed`
// have to stay. It lists the nodes and which are on corners, or the corners that have no node.
fn plainly(given: [Point], fractions: [F64], fixed: [Int], angle: F64) -> Plain {
  var curve = copy given
  curve.dedup()

  steps = List.filled_by(curve.size - 1, i => curve[i + 1] - curve[i])
  lengths = List.filled_by(curve.size, i => math.sum_of(steps[..i], it => it.x.hypot(it.y)))
  spaced = fractions.map(it => it * lengths[steps.size])
  var claims = List<(Int, Int)>()
  for i in 1..steps.size {
    change =
      (steps[i].y.atan2(steps[i].x) - steps[i - 1].y.atan2(steps[i - 1].x)).abs().to_degrees()
    turn = min(change, 360.0 - change)
    if (turn - angle).abs() < 1e-9 { return :unsure }
    if turn < angle { continue }

    gaps = spaced.map(it => (it - lengths[i]).abs())
    node = gaps.find_min_by(it => it) else panic("a side has nodes")
    if gaps.count(it => it < gaps[node] + 1e-7) > 1 { return :unsure }
    claims.push((node, i))
  }

  lost = claims.filter(((node, _)) => fixed.has(node) or claims.count(it => it.0 == node) > 1)
  if not lost.is_empty() { return :refused(lost.map(it => curve[it.1])) }

  anchors =
    (fixed.map(k => (k, spaced[k])) + claims.map(((k, i)) => (k, lengths[i]))).sorted_by(it => it.0)
  nodes = List.filled_by(spaced.size, k => {
    if claims.first_where(it => it.0 == k) is some((_, i)) { return curve[i] }
    (a, from) = anchors.last_where(it => it.0 <= k) else panic("the start stays")
    (b, to) = anchors.first_where(it => it.0 >= k) else panic("the end stays")
    factor = if claims.is_empty() or a == b { 1.0 } else { (to - from) / (spaced[b] - spaced[a]) }
    goal = from + factor * (spaced[k] - spaced[a])
    i = lengths[..steps.size].find_last_where(it => it <= goal) else return curve[0]
    curve[i] + steps[i] * ((goal - lengths[i]) / (lengths[i + 1] - lengths[i]))
  })

  :nodes(nodes, claims.map(it => it.0))
}

fn expect_as_plain(
  region: Region,
  columns: Int,
  rows: Int,
  crowding: Crowding,
  walls: Walls,
  angle: F64,
) {
  without = Grid.fill(region, columns, rows, crowding, 0, walls: walls) catch _ { return }
  sides = aligned(region, default_tolerance)
  answers = Side.all.map(side => {
    (cells, (start, end)) = (without.cells_along(side), neighbors(side))
    var fixed: List<Int> = [0, cells]
    if walls.height(start) is not none { fixed.push(1) }
    if walls.height(end) is not none { fixed.push(cells - 1) }
    fractions = Spacing(side, cells, crowding, walls).fractions_along(sides.side(side))
    plainly(sides.side(side), fractions, fixed, angle)
  })

  grid = Grid.fill(region, columns, rows, crowding, 1, walls: walls, corner_angle: angle) catch e {
    :corner_without_node(side, at) = e else fail e
    answer = answers[Int(side)]
    expect answer is :unsure or (answer is :refused(corners) and corners.has(at))
    return
  }

  for side in Side.all {
    expect answers[Int(side)] is not :refused(_)
    :nodes(nodes, on_corners) = answers[Int(side)] else continue
    found = grid.side(side)
    expect every k, node in nodes { distance(found[k], node) < 1e-9 }
    expect on_corners.all(k => found[k] == nodes[k])
    if on_corners.is_empty() { expect found == without.side(side) }
  }
}

test "any four curves are spaced or refused as a plain version of the rules has it" (
  scribble: Scribble,
  counts: (Cells, Cells),
  picks: [Pick; 4],
  angle: Pick,
) {
  // With more bends than this, nearly every region would be refused.
  var simpler = copy scribble
  for edit bends in simpler.bends { bends.truncate(2) }

  ratios = picks.map(pick => [1.0, 1.0, 3.0, 50.0][pick])
  heights = picks.map(pick => [none, none, some(1e-3), some(1e-5)][pick])
  (crowding, walls) = each(
    (Crowding { bottom: ratios[0], right: ratios[1], top: ratios[2], left: ratios[3] }, Walls {}),
    (
      Crowding {},
      Walls { bottom: heights[0], right: heights[1], top: heights[2], left: heights[3] },
    ),
  )

  expect_as_plain(
    simpler.region(),
    counts.0,
    counts.1,
    crowding,
    walls,
    [1.0, 30.0, 100.0, 170.0][angle],
  )
}

// The side only goes right or up, so its nodes are on it and in order if they do too.
test "nodes stay on their side and in order, however thin the cells and short the steps" (
  steps: [Pick; 4],
  columns: Cells,
  ends: (Pick, Pick),
  scale: Pick,
) {
  size = [1.0, 1e59, 1e-160, 1e-300][scale]
  var bottom: List<Point> = [point(0, 0)]
  for i, pick in steps {
    move = size * [1.0, 0.37, 1e-15, 1e-30][pick]
    bottom.push(bottom[i] + if i % 2 == 0 { point(move, 0) } else { point(0, move) })
  }

  ratios = [1.0, 1e5, 1e40, F64.max_value()]
  crowding = Crowding { left: ratios[ends.0], right: ratios[ends.1] }
  region = between(bottom, [point(-size, size)])
  grid = Grid.fill(region, columns, 2, crowding, 2, 0.0, corner_angle: 30.0) catch e {
    expect e is :corner_without_node(:bottom, at) and bottom[1..4].has(at)
    return
  }

  nodes = grid.side(:bottom)
  expect sharp_corners(bottom, 30.0).all(corner => nodes.has(bottom[corner]))
  expect nodes.all(node => bottom.any(at => node.x == at.x or node.y == at.y))
  expect every k in 1..nodes.size {
    nodes[k - 1].x <= nodes[k].x and nodes[k - 1].y <= nodes[k].y
  }
}

test "a corner that both ends of its side are moved onto is refused" {
  spike = polyline([(-0.001, 0), (0, 0), (0, 0.001)])
  region = Region { bottom: spike, top: [point(0, 0)], left: [point(0, 0)], right: [point(0, 0)] }
  expect Grid.fill(region, 4, 4, tolerance: 0.9, corner_angle: 30.0) fails :corner_without_node(
    :bottom, _,
  )
}

test "nodes that rounding can't tell from a corner don't pass it" {
  bottom = polyline([(0, 0), (1, 0), (1, 2), (1.0 + F64.epsilon(), 2)])
  (region, crowding) = (between(bottom, [point(-1, 1)]), Crowding { left: 1e20, right: 1e20 })
  nodes = Grid.fill(region, 57, 1, crowding, 0, corner_angle: 30.0).side(:bottom)
  expect every k in 1..nodes.size {
    nodes[k - 1].x <= nodes[k].x and nodes[k - 1].y <= nodes[k].y
  }
}
