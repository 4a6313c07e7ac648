import math { pi, tau }
import ./choices { Pick, WallCells }
import ./geometry { point }
import ./lines { lines_from, missed }
import ./shapes { Scribble, between, parallelogram, polyline, rectangle, unit_at }

test "a plain blend that leans misses at every node but the wall's ends" {
  grid = Grid.fill(parallelogram(), 8, 16, passes: 0, walls: Walls { bottom: 0.01 })
  expect missed(grid) == List.filled_by(7, i => (Side.bottom, i + 1))
  for node in grid.wall_nodes(:bottom) {
    expect (node.height - 0.01).abs() < 1e-12
    expect node.angle is some(angle) and (angle - 45.0).abs() < 1e-9
  }
}

test "a side that isn't a wall can be measured, and has no misses" {
  grid = Grid.fill(parallelogram(), 4, 2)
  nodes = grid.wall_nodes(:bottom)
  expect nodes.size == 5 and grid.misses() == []
  for node in nodes {
    expect node.height.round_to(4) == 0.7071
    expect node.angle is some(angle) and (angle - 45.0).abs() < 1e-9
  }
}

test "a miss is more than 2% from the height, or more than 5 degrees from square" {
  (height, degrees, is_miss) = each(
    (1.019, 4.9, false),
    (0.981, -4.9, false),
    (1.021, 0.0, true),
    (0.979, 0.0, true),
    (1.0, 5.1, true),
    (1.0, -5.1, true),
    (1.0, 180.0, true),
    (0.0, 0.0, true),
  )

  grid = Grid.fill(rectangle(0, 0, 8, 15), 2, 4, walls: Walls { bottom: 1.0 })
  var nodes = copy grid.nodes
  nodes[1][1] = point(4, 0) + unit_at((90.0 - degrees).to_radians()) * height
  expect missed(grid.with_nodes(nodes)) == if is_miss { [(Side.bottom, 1)] } else { [] }
}

test "a node has no angle where its wall turns straight back, or has an edge of no length" {
  plate = polyline([(1, 0), (0, 0), (1, 0)])
  around = polyline([(1, -2), (-2, -2), (-2, 2), (1, 2)])
  grid = Grid.fill(between(plate, around), each(2, 3), 4, walls: Walls { bottom: 0.1 })
  var nodes = copy grid.nodes
  if grid.columns == 3 { nodes[0][2] = nodes[0][1] }

  miss = grid.with_nodes(nodes).misses().first_where(it => it.position == 1) else panic("no miss")
  expect miss.angle is none
}

fn bearing(from: Point, to: Point) -> F64 { (to.y - from.y).atan2(to.x - from.x) }

// The rule for a miss, worked out from bearings. It's none where rounding could decide.
fn is_plainly_a_miss(grid: Grid, side: Side, lines: [List<Point>], position: Int) -> Bool? {
  asked = grid.walls.height(side) else return false
  (node, next) = (lines[position][0], lines[position][1])
  error = ((next.x - node.x).hypot(next.y - node.y) / asked - 1.0).abs()
  if (error - 0.02).abs() < 1e-9 { return none }
  if error > 0.02 or position == 0 or position == lines.size - 1 { return error > 0.02 }

  // Going around the region against the clock, its angle opens from the way ahead to the way back.
  step = if (side is :bottom | :right) == grid.is_clockwise { -1 } else { 1 }
  (back, ahead) = (lines[position - step][0], lines[position + step][0])
  if back == node or ahead == node { return true }
  opening = (bearing(node, back) - bearing(node, ahead)).floor_mod(tau)
  if min(opening, tau - opening) < 1e-9 { return none }
  off = (bearing(node, next) - bearing(node, ahead) - opening / 2.0 + pi).floor_mod(tau) - pi
  if (off.abs().to_degrees() - 5.0).abs() < 1e-6 { return none }
  off.abs().to_degrees() > 5.0
}

fn expect_true_misses(grid: Grid) {
  found = missed(grid)
  for side in Side.all {
    lines = lines_from(grid, side)
    for position in 0..lines.size {
      is_miss = is_plainly_a_miss(grid, side, lines, position) else continue
      expect found.count(it => it == (side, position)) == if is_miss { 1 } else { 0 }
    }
  }
}

type FewPasses = Int where 0 <= it <= 4

// Walls that any region has room for, on some of the sides that have room for any.
fn drawn_walls(region: Region, columns: Int, rows: Int, picks: [Pick; 4]) -> Walls {
  heights = List.filled_by(4, i => {
    wall = Side.all[i]
    (start, end) = neighbors(wall)
    room = min(length(region.side(start)), length(region.side(end)))
    if picks[i] == 0 or room == 0.0 or length(region.side(wall)) == 0.0 { return none }
    some([0.99, 0.2, 1e-4][picks[i] - 1] * room / F64(if i % 2 == 0 { rows } else { columns }))
  })

  Walls { bottom: heights[0], right: heights[1], top: heights[2], left: heights[3] }
}

test "any four curves with any walls report just their misses, and smoothing does no harm" (
  scribble: Scribble,
  columns: WallCells,
  rows: WallCells,
  passes: FewPasses,
  picks: [Pick; 4],
) {
  walls = drawn_walls(scribble.region(), columns, rows, picks)
  var grid = Grid.fill(scribble.region(), columns, rows, passes: 0, walls: walls)
  for _ in 0..3 {
    expect_true_misses(grid)

    before = copy grid
    grid.smooth(passes)
    expect Side.all.all(side => grid.side(side) == before.side(side))
    expect grid.folded_cells().size <= before.folded_cells().size
  }
}
