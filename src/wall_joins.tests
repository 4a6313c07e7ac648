// What a join does to the walls of its blocks.
import ./blocks { expect_joined_backward, joined }
import ./geometry { point }
import ./grid { Grid }
import ./lines { expect_walls_met }
import ./mesh { Mesh }
import ./region { Region }
import ./seam { Block, Seam }
import ./shapes { airfoil, arc, between, polyline, quadrilateral, rectangle }
import ./spacing { Crowding }
import ./walls { Walls }

fn sloping_blocks(second_height: F64) -> Mesh {
  west = between(polyline([(0, 0), (2, 0)]), polyline([(0, 1), (2, 1.5)]))
  east = between(polyline([(2, 0), (5, 0)]), polyline([(2, 1.5), (5, 3)]))
  first = Grid.fill(west, 10, 20, walls: Walls { bottom: 0.001 })
  joined(first, :right, Grid.fill(east, 15, 20, walls: Walls { bottom: second_height }), :left)
}

test "two blocks on one wall join if they give it one height" {
  mesh = sloping_blocks(0.001)
  expect mesh.nodes.size == 26 * 21 and mesh.blocks.all(block => block.grid.misses() == [])
  expect sloping_blocks(0.002) fails :apart(_, _, _)
}

type Thinness = Int where 0 <= it <= 40
type Layers = Int where 3 <= it <= 30

test "a curved side joins if both blocks give it the same heights, whichever way they run" (
  rows: Layers,
  low: Thinness,
  high: Thinness?,
) {
  shared = polyline([(2, 0), (2.1, 0.4), (2.05, 1), (2, 1.5)])
  (floor, roof) = (0.05 * 0.6.powi(low), high.map(it => 0.05 * 0.6.powi(it)))
  west = Region { ..rectangle(0, 0, 2, 1.5), right: shared }
  east = Region { ..quadrilateral(shared[3], point(5, 3), point(5, 0), shared[0]), left: shared }
  first = Grid.fill(west, 3, rows, walls: Walls { bottom: floor, top: roof })
  second = Grid.fill(east, 4, rows, walls: Walls { bottom: roof, top: floor })
  expect_joined_backward(first, second, 1e-12)
}

test "a joined block answers by its joined nodes" {
  below = Grid.fill(rectangle(0, -1, 1, 1.0 - 5e-7), 2, 2)
  grid = Grid.fill(rectangle(0, 0, 1, 1), 2, 9, walls: Walls { bottom: 1e-5 })
  mesh = joined(below, :top, grid, :bottom)
  expect grid.misses() == []
  expect mesh.blocks[1].grid.misses().map(miss => miss.height.round_to(9)) == [1.05e-5; 3]
}

test "an airfoil's wall is met gradually, and still is once its cut is joined" {
  set_time_limit(120s)
  grid = Grid.fill(airfoil(), 128, 64, passes: each(50, 1000), walls: Walls { bottom: 0.0001 })
  expect_walls_met(grid)

  mesh = Mesh.join([Block { name: "foil", grid }], [Seam("foil", :left, "foil", :right)])
  var after = copy mesh.blocks[0].grid
  after.smooth()
  expect_walls_met(after)
}

test "smoothing mends the misses that a join has made, even between concentric arcs" {
  core = Grid.fill(between(arc(0.5, 0.0, 90.0), arc(1.0 - 5e-7, 0.0, 90.0)), 12, 2)
  grid = Grid.fill(between(arc(1.0, 0.0, 90.0), arc(2.0, 0.0, 90.0)), 12, 40, walls: Walls {
    bottom: 1e-5,
  })

  var after = copy joined(core, :top, grid, :bottom).blocks[1].grid
  expect after.misses().size == 13

  // The wall's ends have their first edges on the border, which doesn't move.
  after.smooth()
  expect after.misses().map(miss => miss.position) == [0, 12]
}

test "smoothing after a join adds no miss to a grid that was left as blended" {
  strip = between(polyline([(1, -1), (20, -1)]), polyline([(1, 0.002), (20, 0.002)]))
  bend = between(arc(1.0, 0.0, 270.0, 270), arc(20.0, 0.0, 270.0, 270))
  (crowding, walls) = (Crowding { right: 50.0 }, Walls { bottom: 1.5, top: 1.5 })
  grid = Grid.fill(bend, 5, 11, crowding, walls: walls)
  expect grid.nodes == Grid.fill(bend, 5, 11, crowding, passes: 0, walls: walls).nodes
  expect grid.misses().size == 4 and grid.misses().all(miss => (miss.height - 1.5).abs() <= 0.03)

  first = Grid.fill(strip, 11, 3, walls: Walls { left: 1.5, right: 1.5 })
  mesh = joined(first, :top, grid, :left, 0.001)
  var after = copy mesh.blocks[1].grid
  after.smooth(50)
  expect after.folded_cells() == [] and after.misses().size <= 4
}
