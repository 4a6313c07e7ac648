// Fills a curved four-sided region with a structured grid, and joins such grids into a mesh.

pub module

import ./src/errors
import ./src/geometry
import ./src/grid
import ./src/mesh
import ./src/region
import ./src/seam
import ./src/spacing
import ./src/walls

// This is std's `vectors.Vec2<F64>`.
pub type Point = geometry.Point

pub fn point(x: F64, y: F64) -> Point { geometry.point(x, y) }

pub type Region = region.Region
pub type Side = region.Side
pub type Crowding = spacing.Crowding
pub type Walls = walls.Walls
pub type Tolerance = region.Tolerance
pub type Grid = grid.Grid
pub type Cell = grid.Cell
pub type WallNode = grid.WallNode
pub type FillError = errors.FillError

pub type Block = seam.Block
pub type BlockSide = seam.BlockSide
pub type Seam = seam.Seam
pub type Mesh = mesh.Mesh
pub type JoinedBlock = mesh.JoinedBlock
pub type JoinError = errors.JoinError
