// Joins of two blocks, as several modules' tests make them.
import ./grid { Grid }
import ./mesh { Mesh }
import ./region { Side, Tolerance, default_tolerance }
import ./seam { Block, Seam }

// Joins a side of one grid to a side of another.
pub fn joined(
  first: Grid,
  first_side: Side,
  second: Grid,
  second_side: Side,
  tolerance: Tolerance = default_tolerance,
) -> Mesh {
  blocks = [Block { name: "a", grid: first }, Block { name: "b", grid: second }]
  Mesh.join(blocks, [Seam("a", first_side, "b", second_side)], tolerance)
}

// Joins two grids that run opposite ways along the first one's right side and the second's left.
pub fn expect_joined_backward(west: Grid, east: Grid, tolerance: Tolerance) {
  mesh = joined(west, :right, east, :left, tolerance)
  expect mesh.blocks[0].grid.side(:right) == mesh.blocks[1].grid.side(:left).reversed()
}
