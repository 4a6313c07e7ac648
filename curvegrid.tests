// These use only the names that a caller has.
import ./src/refusals { message }

fn stretch(x: F64) -> Region {
  Region {
    bottom: [point(x, 0), point(x + 1, 0.4), point(x + 2, 0)],
    right: [point(x + 2, 0), point(x + 2, 1)],
    top: [point(x, 1), point(x + 2, 1)],
    left: [point(x, 0), point(x, 1)],
  }
}

fn channel(outlet_rows: Int) -> Mesh {
  crowding = Crowding { bottom: 10.0 }
  inlet = Block { name: "inlet", grid: Grid.fill(stretch(0), 20, 8, crowding) }
  outlet = Block { name: "outlet", grid: Grid.fill(stretch(2), 30, outlet_rows, crowding) }
  Mesh.join([inlet, outlet], [Seam("inlet", :right, "outlet", :left)])
}

test "the README's example gives what it shows" {
  grid = Grid.fill(stretch(0), columns: 20, rows: 8, crowding: Crowding { bottom: 10.0 })
  expect grid.folded_cells() == []
  expect grid.nodes[4][10].map(it => it.round_to(2)) == point(1, 0.49)
  expect grid.skew(Cell { column: 0, row: 0 }).to_fixed(2) == "0.24"
}

test "the README's channel is joined, unless its rows conflict" {
  mesh = channel(8)
  expect mesh.nodes.size == 51 * 9 and mesh.cells().size == 50 * 8
  expect mesh.blocks.all(block => block.grid.folded_cells() == [])

  expect message(() => channel(9))
    == "the right side of inlet has 8 cells, but the left side of outlet has 9"
}

test "the README's walls are met" {
  grid = Grid.fill(stretch(0), columns: 20, rows: 32, walls: Walls { bottom: 0.001, top: 0.01 })
  expect grid.misses() == [] and grid.folded_cells() == []

  node: WallNode = grid.wall_nodes(:top)[7]
  expect node.side == :top and node.position == 7 and node.height.round_to(9) == 0.01
  expect node.angle is some(degrees) and degrees < 1e-9
}

test "the README's peak is kept with an angle, and cut off without one" {
  grid = Grid.fill(stretch(0), columns: 21, rows: 8, corner_angle: 30.0)
  expect grid.side(:bottom).has(point(1, 0.4)) and grid.folded_cells() == []
  expect not Grid.fill(stretch(0), columns: 21, rows: 8).side(:bottom).has(point(1, 0.4))
}

test "a region that's refused says why" {
  region = stretch(0)
  expect message(() => Grid.fill(region, 0, 2)) == "a grid of 0 columns by 2 rows has no cells"
  expect message(() => Grid.fill(region, 1 << 50, 2))
    .ends_with("columns by 2 rows can't fit in memory")
  expect message(() => Grid.fill(region, 2, 2, Crowding { left: 0.5 }))
    == "the crowding toward the left side isn't a finite number of 1 or more"
  expect message(() => Grid.fill(Region { ..region, top: [] }, 2, 2))
    == "the top side has no points"
  expect message(() => Grid.fill(Region { ..region, top: [point(F64.nan(), 1)] }, 2, 2))
    == "point 0 of the top side isn't a number within 1e+60 of 0"
}

test "a wall that's refused says why" {
  fan = Region { ..stretch(0), top: [point(0, 1)], right: [point(2, 0), point(0, 1)] }
  expect message(() => Grid.fill(fan, 2, 4, walls: Walls { bottom: 0.0 }))
    == "the height of the bottom wall isn't a finite number above 0"
  expect message(() => Grid.fill(fan, 2, 4, walls: Walls { top: 0.1 }))
    == "the top wall has no length"
  expect message(() => Grid.fill(fan, 2, 2, walls: Walls { bottom: 0.1 }))
    == "the bottom wall needs 3 or more cells leading away from it, but has 2"
  expect message(() => Grid.fill(fan, 2, 4, walls: Walls { bottom: 0.3 }))
    == "the left side is shorter than its count of cells times the bottom wall's height"
  expect message(() => Grid.fill(fan, 2, 4, Crowding { top: 5.0 }, walls: Walls { bottom: 0.1 }))
    == "the bottom wall sets its own spacing, so there can't be crowding toward the top"
}

test "a corner or an angle that's refused says why" {
  expect message(() => Grid.fill(stretch(0), 2, 2, corner_angle: 180.0))
    == "the corner angle isn't above 0 and under 180 degrees"
  expect message(() => Grid.fill(stretch(0), 1, 2, corner_angle: 30.0))
    == "the bottom side has too few nodes near its sharp corner at (1, 0.4)"
}
