// Meshes the flow past a cylinder and on over a step. It prints a picture as SVG, in which skewed
// cells are darker, and logs a report on each block.
import curvegrid { Block, Crowding, Grid, Mesh, Point, Region, Seam, point }
import markup

const around = ["east", "north", "west", "south"]

fn polar(radius: F64, degrees: F64) -> Point {
  point(degrees.to_radians().cos(), degrees.to_radians().sin()) * radius
}

// A quarter of the space between the cylinder and a square around it.
fn collar(quarter: Int) -> Grid {
  from = 90.0 * F64(quarter) - 45.0
  wall = List.filled_by(91, degree => polar(0.4, from + F64(degree)))
  (start, end) = (polar(F64(2).sqrt(), from), polar(F64(2).sqrt(), from + 90.0))
  region = Region {
    bottom: wall,
    top: [start, end],
    left: [wall[0], start],
    right: [wall[90], end],
  }

  Grid.fill(region, columns: 20, rows: 14, crowding: Crowding { bottom: 8.0 })
}

fn wake() -> Grid {
  region = Region {
    bottom: [point(1, -1), point(2.5, -1), point(2.6, -0.3), point(5, -0.3)],
    right: [point(5, -0.3), point(5, 1)],
    top: [point(1, 1), point(5, 1)],
    left: [point(1, -1), point(1, 1)],
  }

  Grid.fill(region, columns: 48, rows: 20)
}

fn channel() -> Mesh {
  var blocks: List<Block> = [Block { name: "wake", grid: wake() }]
  var seams: List<Seam> = [Seam("east", :top, "wake", :left)]
  for quarter, name in around {
    blocks.push(Block { name, grid: collar(quarter) })
    seams.push(Seam(name, :right, around[(quarter + 1) % 4], :left))
  }

  Mesh.join(blocks, seams)
}

fn picture(mesh: Mesh) -> Html {
  skews = mesh.blocks.flat_map(block => block.grid.skews().flat_map(row => row))
  var polygons = List<Html>()
  for i, cell in mesh.cells() {
    corners = cell.map(id => mesh.nodes[id]).map(at => "{at.x.to_fixed(4)},{(-at.y).to_fixed(4)}")
    polygons.push("<polygon points='{corners.join(" ")}' fill-opacity='{skews[i].to_fixed(2)}'/>\n")
  }

  """
    <svg xmlns="http://www.w3.org/2000/svg" viewBox="-1.1 -1.1 6.2 2.2">
    <g fill="darkorange" stroke="navy" stroke-width="0.004">
    {polygons}</g></svg>
    """
}

fn main() {
  mesh = channel()
  for block in mesh.blocks {
    var worst = 0.0
    for row in block.grid.skews() {
      for skew in row { worst = max(worst, skew) }
    }

    Log.line(
      "{block.name}: {block.grid.folded_cells().size} folded, worst skew {worst.round_to(2)}"
    )
  }

  Console.print(picture(mesh).text())
}
