import ./choices { Extreme, Pick, WallCells, extreme_sizes }
import ./geometry { Point, distance, point }
import ./grid { Grid }
import ./lines { lines_from }
import ./refusals { refusal }
import ./shapes {
  arc, between, every_way, extreme_region, polyline, quadrilateral, rectangle, transposed,
}

fn are_at_heights(nodes: [Point], ys: [F64]) -> Bool {
  nodes.size == ys.size and every i, node in nodes { (node.y - ys[i]).abs() < 1e-12 }
}

fn has_rows_at(grid: Grid, ys: [F64]) -> Bool {
  every column in 0..=grid.columns { are_at_heights(grid.nodes.map(row => row[column]), ys) }
}

test "rows grow from a wall by the factor that fills the sides" {
  grid = Grid.fill(every_way(rectangle(0, 0, 8, 15)), 2, 4, walls: Walls { bottom: 1.0 })
  expect has_rows_at(grid, [0, 1, 3, 7, 15]) and grid.misses() == []
}

test "each side that meets a wall has its own factor" {
  region = quadrilateral(point(0, 0), point(8, 0), point(8, 40), point(0, 15))
  grid = Grid.fill(every_way(region), 2, 4, walls: Walls { bottom: 1.0 })
  expect are_at_heights(grid.side(:left), [0, 1, 3, 7, 15])
  expect are_at_heights(grid.side(:right), [0, 1, 4, 13, 40])
}

test "rows grow from two walls until they meet" {
  grid = Grid.fill(every_way(rectangle(0, 0, 8, 13)), 2, 5, walls: Walls { bottom: 1.0, top: 2.0 })
  expect has_rows_at(grid, [0, 1, 3, 7, 11, 13])
}

test "a first cell is measured along its side, even around a corner" {
  left = polyline([(0, 0), (0, 0.5), (-14.5, 0.5)])
  region = Region { ..between([left[0], point(8, 0)], [left[2], point(8, 15)]), left }
  grid = Grid.fill(region, 2, 4, walls: Walls { bottom: 1.0 })
  expect distance(grid.nodes[1][0], point(-0.5, 0.5)) < 1e-12
}

test "a square with four walls has only rectangles, and a square in each corner" {
  walls = Walls { bottom: 0.002, right: 0.002, top: 0.002, left: 0.002 }
  grid = Grid.fill(rectangle(0, 0, 1, 1), 40, 40, walls: walls)
  expect grid.skews().all(row => row.all(skew => skew < 1e-9)) and grid.misses() == []

  (row, y) = each((1, 0.002), (39, 0.998))
  (column, x) = each((1, 0.002), (39, 0.998))
  expect distance(grid.nodes[row][column], point(x, y)) < 1e-12
}

test "a wall may be as high as even rows are, even if that's lost in rounding" {
  grid = Grid.fill(rectangle(0, 0, 8, 15), 2, 4, walls: Walls { bottom: 3.75 })
  expect has_rows_at(grid, [0, 3.75, 7.5, 11.25, 15])

  thin = Grid.fill(rectangle(0, 0, 1, 0.3), 2, 3, walls: Walls { top: 0.1 })
  expect has_rows_at(thin, [0, 0.1, 0.2, 0.3])
}

test "crowding along a wall works as it does without one" {
  (region, crowding) = (rectangle(0, 0, 8, 15), Crowding { left: 5.0 })
  grid = Grid.fill(region, 2, 4, crowding, walls: Walls { bottom: 1.0 })
  expect grid.side(:bottom) == Grid.fill(region, 2, 4, crowding).side(:bottom)
  expect has_rows_at(grid, [0, 1, 3, 7, 15])
}

fn only(wall: Side, height: F64) -> Walls {
  match wall {
    :bottom => Walls { bottom: height }
    :right => Walls { right: height }
    :top => Walls { top: height }
    :left => Walls { left: height }
  }
}

// Fills a region with 4 cells leading away from the wall, and 2 along it.
fn with_wall(wall: Side, height: F64, region: Region, cells: Int = 4) -> Grid {
  if wall is :bottom | :top {
    return Grid.fill(region, 2, cells, walls: only(wall, height))
  }

  Grid.fill(transposed(region), cells, 2, walls: only(wall, height))
}

test "a wall that can't be had is refused by name" {
  (wall, region) = (each(Side.all), rectangle(0, 0, 8, 15))
  for height in [0.0, -1.0, F64.nan(), F64.infinity()] {
    expect refusal(() => with_wall(wall, height, region)) == :bad_wall_height(wall)
  }

  expect refusal(() => with_wall(wall, 1.0, region, 2)) == :too_few_cells_from_wall(wall, 2)
  expect refusal(() => with_wall(wall, 1.0, region, 3)) is none
  expect refusal(() => with_wall(wall, 1.0, rectangle(0, 0, 0, 15))) == :wall_without_length(wall)

  (start, end) = neighbors(wall)
  sloping = quadrilateral(point(0, 0), point(8, 0), point(8, 15), point(0, 40))
  expect refusal(() => with_wall(wall, each(4.0, 3.7500001), region)) == :wall_too_high(wall, start)
  expect refusal(() => with_wall(wall, 4.0, sloping)) == :wall_too_high(wall, end)
}

test "crowding toward a wall, or toward the side opposite it, is refused" {
  (crowding, side, walls) = each(
    (Crowding { bottom: 5.0 }, Side.bottom, [Side.bottom, :top]),
    (Crowding { top: 5.0 }, Side.top, [Side.bottom, :top]),
    (Crowding { left: 5.0 }, Side.left, [Side.left, :right]),
    (Crowding { right: 5.0 }, Side.right, [Side.left, :right]),
  )

  wall = each(Side.all)
  found = refusal(() => Grid.fill(rectangle(0, 0, 8, 15), 4, 4, crowding, walls: only(wall, 1.0)))
  expect if walls.has(wall) { found == :crowded_wall(wall, side) } else { found is none }
}

test "a ring with a wall on its inner circle is a polar grid, at any number of passes" {
  ring = between(arc(0.5, 0.0, 360.0, 720), arc(20.0, 0.0, 360.0, 720))
  grid = Grid.fill(ring, 96, 48, passes: each(0, 50, 1000), walls: Walls { bottom: 0.001 })
  expect grid.misses() == [] and grid.skews().all(row => row.all(skew => skew < 0.03))
  for line in lines_from(grid, :bottom) {
    for i in 2..line.size {
      expect (distance(line[i - 1], line[i]) / distance(line[i - 2], line[i - 1])).round_to(3)
        == 1.186
    }
  }
}

test "an elbow whose arcs are walls is left as blended, whichever sides those are" {
  elbow = between(arc(1.0, 0.0, 90.0), arc(3.0, 0.0, 90.0))
  (region, walls) =
    each((elbow, Walls { bottom: 0.01, top: 0.002 }), (transposed(elbow), Walls { right: 0.01 }))

  grid = Grid.fill(region, 20, 20, walls: walls)
  expect grid.nodes == Grid.fill(region, 20, 20, passes: 0, walls: walls).nodes
  expect grid.misses() == []
}

// Smoothing mustn't spoil such a grid, and squaring up these cells would.
test "a polar grid is left as blended, even if its cells are so uneven that it has misses" {
  (ring, crowding) = (between(arc(1.0, 0.0, 360.0), arc(3.0, 0.0, 360.0)), Crowding { left: 50.0 })
  grid = Grid.fill(ring, 8, 6, crowding, walls: Walls { bottom: 0.01 })
  expect grid.nodes == Grid.fill(ring, 8, 6, crowding, passes: 0, walls: grid.walls).nodes
  expect grid.misses() != []
}

test "curves and heights that mix the largest and the smallest numbers are filled or refused" (
  picks: [(Extreme, Extreme); 8],
  columns: Pick,
  rows: WallCells,
  height_picks: [Extreme; 4],
) {
  region = extreme_region(picks)
  heights = height_picks.map(pick => if extreme_sizes[pick] > 0.0 {
    some(extreme_sizes[pick])
  } else {
    none
  })

  walls = Walls { bottom: heights[0], right: heights[1], top: heights[2], left: heights[3] }
  blended = Grid.fill(region, columns + 1, rows, passes: 0, tolerance: 0.0, walls: walls) catch e {
    expect e is :wall_without_length(_) | :too_few_cells_from_wall(_, _) | :wall_too_high(_, _)
    return
  }

  var grid = copy blended
  grid.smooth(3)
  expect grid.nodes.all(row => row.all(node => node.is_finite()))
  expect grid.folded_cells().size <= blended.folded_cells().size
  expect grid.misses().all(it => it.height.is_finite() and 0.0 <= (it.angle else 0.0) <= 180.0)
}
