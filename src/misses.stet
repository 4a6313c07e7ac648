// What each node of a wall really has, and whether that's what was asked for.
part of grid

// A first edge may be off by this fraction of the height, and by this many degrees.
const height_slack = 0.02
const angle_slack = 5.0

// A node of a wall, at `position` in its `side`, and its first edge.
pub data WallNode {
  side: Side,
  position: Size,
  // The straight distance to the next node away from the wall.
  height: F64,
  // How many degrees the first edge is from the direction that halves the region's angle, or at
  // the wall's end, from square to its one edge. It's none if either direction doesn't exist.
  angle: F64?,
}

// Measures each node of a side, in the order that `side` lists them. It needn't be a wall.
pub fn Grid.wall_nodes(self, side: Side) -> List<WallNode> {
  claim result.size == @cells_along(side) + 1
  claim every position, node in result { identical(node, @wall_node(side, position)) }

  List.filled_by(@cells_along(side) + 1, position => @wall_node(side, position))
}

// Lists the wall nodes that don't have their height or their angle, by side and then position.
pub fn Grid.misses(self) -> List<WallNode> {
  claim every miss in result { @is_true_miss(miss) }
  claim every side: Side { @has_misses_on(side, result) }

  @misses_on(:bottom) + @misses_on(:right) + @misses_on(:top) + @misses_on(:left)
}

fn Grid.misses_on(self, side: Side) -> List<WallNode> {
  claim every miss in result { @is_true_miss(miss) }
  claim @has_misses_on(side, result)

  height = @walls.height(side) else return []
  @wall_nodes(side).filter(node => {
    is_end = node.position == 0 or node.position == @cells_along(side)
    not (node.has_height(height) and (is_end or node.is_square()))
  })
}

// A side that isn't a wall has no height to miss.
fn Grid.has_height_on(self, side: Side) -> Bool {
  claim result == has_height_along(@nodes, @columns, @rows, side, @walls.height(side))

  height = @walls.height(side) else return true
  @wall_nodes(side).all(node => node.has_height(height))
}

fn WallNode.has_height(self, height: F64) -> Bool {
  (@height - height).abs() <= height_slack * height
}

fn WallNode.is_square(self) -> Bool { @angle is some(angle) and angle <= angle_slack }

fn Grid.wall_node(self, side: Side, position: Size) -> WallNode {
  require position <= @cells_along(side)
  claim result.side == side and result.position == position
  claim identical(result.height, first_edge_length(@nodes, @columns, @rows, side, position))

  (node, next) = (@node_off(side, position, 0), @node_off(side, position, 1))
  angle = if @inward(side, position) is some(inward) and heading(node, next) is some(edge) {
    inward.cross(edge).abs().atan2(inward.dot(edge)).to_degrees()
  } else {
    none
  }

  WallNode { side, position, height: distance(node, next), angle }
}

// The node that's `depth` cells in from a position along a side.
fn Grid.node_off(self, side: Side, position: Int, depth: Int) -> Point {
  (column, row) = @place_off(side, position, depth)
  @nodes[row][column]
}

// That node's column and row.
fn Grid.place_off(self, side: Side, position: Int, depth: Int) -> (Int, Int) {
  match side {
    :bottom => (position, depth)
    :right => (@columns - depth, position)
    :top => (position, @rows - depth)
    :left => (depth, position)
  }
}

// The unit direction in which a line leaves a side squarely.
fn Grid.inward(self, side: Side, position: Int) -> Point? {
  node = @node_off(side, position, 0)
  before = @node_off(side, max(position - 1, 0), 0)
  after = @node_off(side, min(position + 1, @cells_along(side)), 0)
  leftward = if position == 0 or position == @cells_along(side) {
    (try heading(before, after)).perpendicular()
  } else {
    try bisector(before, node, after)
  }

  if @lies_to_left(side) { leftward } else { -leftward }
}

// Whether the grid is on the left of someone who walks along this side's nodes in order.
internal fn Grid.lies_to_left(self, side: Side) -> Bool {
  (side is :bottom | :right) != @is_clockwise
}

// The side is a wall, and its node there is a miss, in the words of the rule.
pub spec fn Grid.falls_short(self, side: Side, position: Size) -> Bool {
  asked = @walls.height(side) else return false
  node = @wall_node(side, position)
  is_inner = 0 < position < @cells_along(side)
  not (node.height - asked).abs() <= 0.02 * asked
    or (is_inner and not (node.angle is some(degrees) and degrees <= 5.0))
}

// The node is one that falls short, and has its true measurements.
pub spec fn Grid.is_true_miss(self, miss: WallNode) -> Bool {
  miss.position <= @cells_along(miss.side)
    and identical(miss, @wall_node(miss.side, miss.position))
    and @falls_short(miss.side, miss.position)
}

// Each of a side's nodes that falls short is in the list.
pub spec fn Grid.has_misses_on(self, side: Side, misses: [WallNode]) -> Bool {
  every position in 0..=@cells_along(side) {
    if @falls_short(side, position) {
      any miss in misses { miss.side == side and miss.position == position }
    }
  }
}

// Every wall's first edges are within 2% of its height.
spec fn has_wall_heights(nodes: [List<Point>], columns: Size, rows: Size, walls: Walls) -> Bool {
  every side: Side {
    has_height_along(nodes, columns, rows, side, walls.height(side))
  }
}

spec fn has_height_along(
  nodes: [List<Point>],
  columns: Size,
  rows: Size,
  side: Side,
  height: F64?,
) -> Bool {
  asked = height else return true
  every position in 0..=if side is :bottom | :top { columns } else { rows } {
    (first_edge_length(nodes, columns, rows, side, position) - asked).abs() <= 0.02 * asked
  }
}

spec fn first_edge_length(
  nodes: [List<Point>],
  columns: Size,
  rows: Size,
  side: Side,
  position: Int,
) -> F64 {
  match side {
    :bottom => distance(nodes[0][position], nodes[1][position])
    :right => distance(nodes[position][columns], nodes[position][columns - 1])
    :top => distance(nodes[rows][position], nodes[rows - 1][position])
    :left => distance(nodes[position][0], nodes[position][1])
  }
}

// What a solver can't bear is a first cell with no height, or one whose line runs along the wall or
// out through it. Neither goes unreported, whatever the slack is.
pub proof fn reports_useless_cells(grid: Grid, side: Side, position: Size) {
  require 0 < position < grid.cells_along(side)
  require grid.walls.height(side) is not none

  claim if grid.misses() returns misses {
    if grid.wall_node(side, position) returns node {
      if grid.node_off(side, position, 0) == grid.node_off(side, position, 1)
          or (node.angle is some(degrees) and degrees >= 90.0) {
        any miss in misses { miss.side == side and miss.position == position }
      }
    }
  }
}

// A grid's misses don't depend on what it keeps for further smoothing.
proof fn has_same_misses(a: Grid, b: Grid) {
  require identical(a, Grid { ..b, relaxed: a.relaxed })
  claim if a.misses() returns ours {
    if b.misses() returns theirs { ours.size == theirs.size }
  }
}
