// Fills and joins large grids in a built program, and prints how long each part takes.
import curvegrid { Block, Crowding, Grid, Mesh, Region, Seam, Walls, point }

// One wave of a channel, whose walls have 100,001 points each.
fn wave(x: F64) -> Region {
  bottom = List.filled_by(100_001, i => {
    along = F64(i) / 100_000.0
    point(x + 4.0 * along, (360.0 * along).to_radians().cos())
  })

  top = bottom.map(at => point(at.x, 2.0 + at.y / 2.0))
  Region { bottom, top, left: [bottom[0], top[0]], right: [bottom[100_000], top[100_000]] }
}

// Whether a million cells meet two walls without a fold.
fn meets_walls() -> Bool {
  start = Clock.monotonic()
  grid = Grid.fill(wave(0.0), 1000, 1000, walls: Walls { bottom: 1e-6, top: 1e-5 })
  (folds, misses) = (grid.folded_cells().size, grid.misses().size)
  Console.print("filled with walls in {Clock.monotonic() - start}, {folds} folded, {misses} missed")
  folds == 0 and misses == 0
}

// Whether a floor with 100,000 teeth keeps them all, in a million cells.
fn keeps_corners() -> Bool {
  start = Clock.monotonic()
  bottom = List.filled_by(200_001, i => point(F64(i), F64(i % 2) / 2.0))
  top = [point(0, 2), point(200_000, 2)]
  region = Region { bottom, top, left: [bottom[0], top[0]], right: [bottom[200_000], top[1]] }
  grid = Grid.fill(region, 500_009, 2, passes: 3, corner_angle: 30.0)
  kept = grid.side(:bottom).filter(node => node.x == node.x.round())
  Console.print("filled with corners in {Clock.monotonic() - start}, {kept.size} points kept")
  kept == bottom
}

// Whether a diamond airfoil that's listed the wrong way, with a wake of 200,000 points, is
// reversed.
fn goes_around_body() -> Bool {
  start = Clock.monotonic()
  wake = List.filled_by(100_000, i => point(1.0 + F64(i) / 1000.0, 0))
  bottom = wake.reversed() + [point(0.5, 0.1), point(0, 0), point(0.5, -0.1)] + wake
  top = [point(bottom[0].x, -2), point(-2, -2), point(-2, 2), point(bottom[0].x, 2)]
  region = Region { bottom, top, left: [bottom[0], top[0]], right: [bottom[0], top[3]] }
  nodes = Grid.fill(region, 2000, 4, passes: 0).side(:bottom)
  Console.print("reversed a closed side in {Clock.monotonic() - start}")
  nodes[995].y < 0.0 < nodes[1005].y
}

// Whether a fine grid over a step is untangled, though its first 50 passes leave folds.
fn untangles_thin_layers() -> Bool {
  start = Clock.monotonic()
  bottom = [point(0, 0), point(1, 0), point(1, 0.5), point(3, 0.5)]
  top = [point(0, 1), point(3, 1)]
  region = Region { bottom, top, left: [bottom[0], top[0]], right: [bottom[3], top[1]] }
  grid = Grid.fill(region, 600, 200, walls: Walls { bottom: 1e-5 }, corner_angle: 30.0)
  folds = grid.folded_cells().size
  Console.print("untangled a step in {Clock.monotonic() - start}, {folds} folded")
  folds == 0
}

fn main() -> u8 {
  if not (meets_walls() and keeps_corners()) { return 1 }
  if not (goes_around_body() and untangles_thin_layers()) { return 1 }

  start = Clock.monotonic()
  blocks = List.filled_by(4, i => {
    grid = Grid.fill(wave(4.0 * F64(i)), 500, 500, Crowding { bottom: 1000.0, top: 1000.0 })
    Block { name: "{i}", grid }
  })

  filled = Clock.monotonic()
  mesh = Mesh.join(blocks, List.filled_by(3, i => Seam("{i}", :right, "{i + 1}", :left)))
  Console.print("filled in {filled - start}, and joined in {Clock.monotonic() - filled}")

  folds = mesh.blocks.sum(block => block.grid.folded_cells().size)
  Console.print("{mesh.nodes.size} nodes, {mesh.cells().size} cells, {folds} folded")
  if mesh.nodes.size == 2001 * 501 and mesh.cells().size == 1_000_000 and folds == 0 {
    0
  } else {
    1
  }
}
