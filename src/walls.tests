import math { pi, tau }
import ./choices { Extreme, Pick, extreme_sizes }
import ./geometry { Point, distance, point }
import ./grid { Grid }
import ./lines { lines_from }
import ./refusals { refusal }
import ./shapes {
  Scribble, arc, between, every_way, extreme_region, parallelogram, polyline, quadrilateral,
  rectangle, transposed, unit_at,
}

fn are_at_heights(nodes: [Point], ys: [F64]) -> Bool {
  nodes.size == ys.size and every i, node in nodes { (node.y - ys[i]).abs() < 1e-12 }
}

fn has_rows_at(grid: Grid, ys: [F64]) -> Bool {
  every column in 0..=grid.columns { are_at_heights(grid.nodes.map(row => row[column]), ys) }
}

test "rows grow from a wall by the factor that fills the sides" {
  grid = Grid.fill(every_way(rectangle(0, 0, 8, 15)), 2, 4, walls: Walls { bottom: 1.0 })
  expect has_rows_at(grid, [0, 1, 3, 7, 15]) and grid.misses() == []
}

test "each side that meets a wall has its own factor" {
  region = quadrilateral(point(0, 0), point(8, 0), point(8, 40), point(0, 15))
  grid = Grid.fill(every_way(region), 2, 4, walls: Walls { bottom: 1.0 })
  expect are_at_heights(grid.side(:left), [0, 1, 3, 7, 15])
  expect are_at_heights(grid.side(:right), [0, 1, 4, 13, 40])
}

test "rows grow from two walls until they meet" {
  grid = Grid.fill(every_way(rectangle(0, 0, 8, 13)), 2, 5, walls: Walls { bottom: 1.0, top: 2.0 })
  expect has_rows_at(grid, [0, 1, 3, 7, 11, 13])
}

test "a first cell is measured along its side, even around a corner" {
  left = polyline([(0, 0), (0, 0.5), (-14.5, 0.5)])
  region = Region { ..between([left[0], point(8, 0)], [left[2], point(8, 15)]), left }
  grid = Grid.fill(region, 2, 4, walls: Walls { bottom: 1.0 })
  expect distance(grid.nodes[1][0], point(-0.5, 0.5)) < 1e-12
}

test "a square with four walls has only rectangles, and a square in each corner" {
  walls = Walls { bottom: 0.002, right: 0.002, top: 0.002, left: 0.002 }
  grid = Grid.fill(rectangle(0, 0, 1, 1), 40, 40, walls: walls)
  expect grid.skews().all(row => row.all(skew => skew < 1e-9)) and grid.misses() == []

  (row, y) = each((1, 0.002), (39, 0.998))
  (column, x) = each((1, 0.002), (39, 0.998))
  expect distance(grid.nodes[row][column], point(x, y)) < 1e-12
}

test "a wall may be as high as even rows are, even if that's lost in rounding" {
  grid = Grid.fill(rectangle(0, 0, 8, 15), 2, 4, walls: Walls { bottom: 3.75 })
  expect has_rows_at(grid, [0, 3.75, 7.5, 11.25, 15])

  thin = Grid.fill(rectangle(0, 0, 1, 0.3), 2, 3, walls: Walls { top: 0.1 })
  expect has_rows_at(thin, [0, 0.1, 0.2, 0.3])
}

test "crowding along a wall works as it does without one" {
  (region, crowding) = (rectangle(0, 0, 8, 15), Crowding { left: 5.0 })
  grid = Grid.fill(region, 2, 4, crowding, walls: Walls { bottom: 1.0 })
  expect grid.side(:bottom) == Grid.fill(region, 2, 4, crowding).side(:bottom)
  expect has_rows_at(grid, [0, 1, 3, 7, 15])
}

fn only(wall: Side, height: F64) -> Walls {
  match wall {
    :bottom => Walls { bottom: height }
    :right => Walls { right: height }
    :top => Walls { top: height }
    :left => Walls { left: height }
  }
}

// Fills a region with 4 cells leading away from the wall, and 2 along it.
fn with_wall(wall: Side, height: F64, region: Region, cells: Int = 4) -> Grid {
  if wall is :bottom | :top {
    return Grid.fill(region, 2, cells, walls: only(wall, height))
  }

  Grid.fill(transposed(region), cells, 2, walls: only(wall, height))
}

test "a wall that can't be had is refused by name" {
  (wall, region) = (each(Side.all), rectangle(0, 0, 8, 15))
  for height in [0.0, -1.0, F64.nan(), F64.infinity()] {
    expect refusal(() => with_wall(wall, height, region)) == :bad_wall_height(wall)
  }

  expect refusal(() => with_wall(wall, 1.0, region, 2)) == :too_few_cells_from_wall(wall, 2)
  expect refusal(() => with_wall(wall, 1.0, region, 3)) is none
  expect refusal(() => with_wall(wall, 1.0, rectangle(0, 0, 0, 15))) == :wall_without_length(wall)

  (start, end) = neighbors(wall)
  sloping = quadrilateral(point(0, 0), point(8, 0), point(8, 15), point(0, 40))
  expect refusal(() => with_wall(wall, each(4.0, 3.7500001), region)) == :wall_too_high(wall, start)
  expect refusal(() => with_wall(wall, 4.0, sloping)) == :wall_too_high(wall, end)
}

test "crowding toward a wall, or toward the side opposite it, is refused" {
  (crowding, side, walls) = each(
    (Crowding { bottom: 5.0 }, Side.bottom, [Side.bottom, :top]),
    (Crowding { top: 5.0 }, Side.top, [Side.bottom, :top]),
    (Crowding { left: 5.0 }, Side.left, [Side.left, :right]),
    (Crowding { right: 5.0 }, Side.right, [Side.left, :right]),
  )

  wall = each(Side.all)
  found = refusal(() => Grid.fill(rectangle(0, 0, 8, 15), 4, 4, crowding, walls: only(wall, 1.0)))
  expect if walls.has(wall) { found == :crowded_wall(wall, side) } else { found is none }
}

fn missed(grid: Grid) -> List<(Side, Int)> { grid.misses().map(it => (it.side, it.position)) }

test "a plain blend that leans misses at every node but the wall's ends" {
  grid = Grid.fill(parallelogram(), 8, 16, passes: 0, walls: Walls { bottom: 0.01 })
  expect missed(grid) == List.filled_by(7, i => (Side.bottom, i + 1))
  for node in grid.wall_nodes(:bottom) {
    expect (node.height - 0.01).abs() < 1e-12
    expect node.angle is some(angle) and (angle - 45.0).abs() < 1e-9
  }
}

test "a miss is more than 2% from the height, or more than 5 degrees from square" {
  (height, degrees, is_miss) = each(
    (1.019, 4.9, false),
    (0.981, -4.9, false),
    (1.021, 0.0, true),
    (0.979, 0.0, true),
    (1.0, 5.1, true),
    (1.0, -5.1, true),
    (1.0, 180.0, true),
    (0.0, 0.0, true),
  )

  grid = Grid.fill(rectangle(0, 0, 8, 15), 2, 4, walls: Walls { bottom: 1.0 })
  var nodes = copy grid.nodes
  nodes[1][1] = point(4, 0) + unit_at((90.0 - degrees).to_radians()) * height
  expect missed(grid.with_nodes(nodes)) == if is_miss { [(Side.bottom, 1)] } else { [] }
}

test "a node has no angle where its wall turns straight back, or has an edge of no length" {
  plate = polyline([(1, 0), (0, 0), (1, 0)])
  around = polyline([(1, -2), (-2, -2), (-2, 2), (1, 2)])
  grid = Grid.fill(between(plate, around), each(2, 3), 4, walls: Walls { bottom: 0.1 })
  var nodes = copy grid.nodes
  if grid.columns == 3 { nodes[0][2] = nodes[0][1] }

  miss = grid.with_nodes(nodes).misses().first_where(it => it.position == 1) else panic("no miss")
  expect miss.angle is none
}

fn bearing(from: Point, to: Point) -> F64 { (to.y - from.y).atan2(to.x - from.x) }

// The rule for a miss, worked out from bearings. It's none where rounding could decide.
fn is_plainly_a_miss(grid: Grid, side: Side, lines: [List<Point>], position: Int) -> Bool? {
  asked = grid.walls.height(side) else return false
  (node, next) = (lines[position][0], lines[position][1])
  error = ((next.x - node.x).hypot(next.y - node.y) / asked - 1.0).abs()
  if (error - 0.02).abs() < 1e-9 { return none }
  if error > 0.02 or position == 0 or position == lines.size - 1 { return error > 0.02 }

  // Going around the region against the clock, its angle opens from the way ahead to the way back.
  step = if (side is :bottom | :right) == grid.is_clockwise { -1 } else { 1 }
  (back, ahead) = (lines[position - step][0], lines[position + step][0])
  if back == node or ahead == node { return true }
  opening = (bearing(node, back) - bearing(node, ahead)).floor_mod(tau)
  if min(opening, tau - opening) < 1e-9 { return none }
  off = (bearing(node, next) - bearing(node, ahead) - opening / 2.0 + pi).floor_mod(tau) - pi
  if (off.abs().to_degrees() - 5.0).abs() < 1e-6 { return none }
  off.abs().to_degrees() > 5.0
}

fn expect_true_misses(grid: Grid) {
  found = missed(grid)
  for side in Side.all {
    lines = lines_from(grid, side)
    for position in 0..lines.size {
      is_miss = is_plainly_a_miss(grid, side, lines, position) else continue
      expect found.count(it => it == (side, position)) == if is_miss { 1 } else { 0 }
    }
  }
}

type WallCells = Int where 3 <= it <= 14
type FewPasses = Int where 0 <= it <= 4

// Walls that any region has room for, on some of the sides that have room for any.
fn drawn_walls(region: Region, columns: Int, rows: Int, picks: [Pick; 4]) -> Walls {
  heights = List.filled_by(4, i => {
    wall = Side.all[i]
    (start, end) = neighbors(wall)
    room = min(length(region.side(start)), length(region.side(end)))
    if picks[i] == 0 or room == 0.0 or length(region.side(wall)) == 0.0 { return none }
    some([0.99, 0.2, 1e-4][picks[i] - 1] * room / F64(if i % 2 == 0 { rows } else { columns }))
  })

  Walls { bottom: heights[0], right: heights[1], top: heights[2], left: heights[3] }
}

test "any four curves with any walls report just their misses, and smoothing does no harm" (
  scribble: Scribble,
  columns: WallCells,
  rows: WallCells,
  passes: FewPasses,
  picks: [Pick; 4],
) {
  walls = drawn_walls(scribble.region(), columns, rows, picks)
  var grid = Grid.fill(scribble.region(), columns, rows, passes: 0, walls: walls)
  for _ in 0..3 {
    expect_true_misses(grid)

    before = copy grid
    grid.smooth(passes)
    expect Side.all.all(side => grid.side(side) == before.side(side))
    expect grid.folded_cells().size <= before.folded_cells().size
  }
}

test "a ring with a wall on its inner circle is a polar grid, at any number of passes" {
  ring = between(arc(0.5, 0.0, 360.0, 720), arc(20.0, 0.0, 360.0, 720))
  grid = Grid.fill(ring, 96, 48, passes: each(0, 50, 1000), walls: Walls { bottom: 0.001 })
  expect grid.misses() == [] and grid.skews().all(row => row.all(skew => skew < 0.03))
  for line in lines_from(grid, :bottom) {
    for i in 2..line.size {
      expect (distance(line[i - 1], line[i]) / distance(line[i - 2], line[i - 1])).round_to(3)
        == 1.186
    }
  }
}

test "an elbow whose arcs are walls is left as blended, whichever sides those are" {
  elbow = between(arc(1.0, 0.0, 90.0), arc(3.0, 0.0, 90.0))
  (region, walls) =
    each((elbow, Walls { bottom: 0.01, top: 0.002 }), (transposed(elbow), Walls { right: 0.01 }))

  grid = Grid.fill(region, 20, 20, walls: walls)
  expect grid.nodes == Grid.fill(region, 20, 20, passes: 0, walls: walls).nodes
  expect grid.misses() == []
}

// Smoothing mustn't spoil such a grid, and squaring up these cells would.
test "a polar grid is left as blended, even if its cells are so uneven that it has misses" {
  (ring, crowding) = (between(arc(1.0, 0.0, 360.0), arc(3.0, 0.0, 360.0)), Crowding { left: 50.0 })
  grid = Grid.fill(ring, 8, 6, crowding, walls: Walls { bottom: 0.01 })
  expect grid.nodes == Grid.fill(ring, 8, 6, crowding, passes: 0, walls: grid.walls).nodes
  expect grid.misses() != []
}

test "curves and heights that mix the largest and the smallest numbers are filled or refused" (
  picks: [(Extreme, Extreme); 8],
  columns: Pick,
  rows: WallCells,
  height_picks: [Extreme; 4],
) {
  region = extreme_region(picks)
  heights = height_picks.map(pick => if extreme_sizes[pick] > 0.0 {
    some(extreme_sizes[pick])
  } else {
    none
  })

  walls = Walls { bottom: heights[0], right: heights[1], top: heights[2], left: heights[3] }
  blended = Grid.fill(region, columns + 1, rows, passes: 0, tolerance: 0.0, walls: walls) catch e {
    expect e is :wall_without_length(_) | :too_few_cells_from_wall(_, _) | :wall_too_high(_, _)
    return
  }

  var grid = copy blended
  grid.smooth(3)
  expect grid.nodes.all(row => row.all(node => node.is_finite()))
  expect grid.folded_cells().size <= blended.folded_cells().size
  expect grid.misses().all(it => it.height.is_finite() and 0.0 <= (it.angle else 0.0) <= 180.0)
}
