import math
import ./choices { FewCells, Pick }
import ./geometry { distance, point }
import ./grid { Grid }
import ./region { Side }
import ./shapes { Scribble, arc, between, mirrored, moved, rectangle, step, transposed }
import ./spacing { Crowding, fractions }

test "the cells at a crowded side are thinner by the ratio" {
  (crowding, thin_node) = each(
    (Crowding { left: 4.0 }, point(1, 2.5)),
    (Crowding { right: 4.0 }, point(4, 2.5)),
    (Crowding { bottom: 4.0 }, point(2.5, 1)),
    (Crowding { top: 4.0 }, point(2.5, 4)),
  )

  expect distance(Grid.fill(rectangle(0, 0, 5, 5), 2, 2, crowding).nodes[1][1], thin_node) < 1e-14
}

test "the blend between two arcs is a polar grid, whichever pair of sides they are" {
  bend = between(arc(1.0, 90.0, 0.0), arc(3.0, 90.0, 0.0))
  grid = Grid.fill(bend, 6, 4, passes: 0)
  mirror = Grid.fill(transposed(bend), 4, 6, passes: 0)
  for row in 0..=4 {
    for column in 0..=6 {
      polar = arc(1.0 + F64(row) / 2.0, 90.0, 0.0)[column * 60]
      expect distance(grid.nodes[row][column], polar) < 1e-12
      expect distance(mirror.nodes[column][row], polar) < 1e-12
    }
  }

  expect not grid.is_clockwise and mirror.is_clockwise
  expect grid.folded_cells() == [] and mirror.folded_cells() == []
}

test "a region whose area is too small for an F64 has the same blend as a large one" {
  scale = 1.0.ldexp(each(-520, -600, -900))
  ring = between(arc(2.0, 0.0, 360.0), arc(1.0, 0.0, 360.0))
  region = each(step(), mirrored(step()), Region { ..ring, top: ring.top.reversed() })
  large = Grid.fill(region, 20, 10, passes: 0)
  small = Grid.fill(moved(region, at => at * scale), 20, 10, passes: 0)
  expect small.nodes == large.nodes.map(row => row.map(node => node * scale))
  expect small.folded_cells() == large.folded_cells() and small.skews() == large.skews()
}

// A plain way to find the point that's some fraction of the way along a curve.
fn point_at(curve: [Point], fraction: F64) -> Point {
  steps = List.filled_by(curve.size - 1, i => curve[i + 1] - curve[i])
  var left = fraction * math.sum_of(steps, it => it.x.hypot(it.y))
  for i, it in steps {
    size = it.x.hypot(it.y)
    if left < size { return curve[i] + it * (left / size) }
    left -= size
  }

  curve[curve.size - 1]
}

test "each side's nodes are in order along the curve that was given, at its crowding" (
  scribble: Scribble,
  columns: FewCells,
  rows: FewCells,
  picks: [Pick; 4],
) {
  ratios = picks.map(pick => [1.0, 3.0, 50.0, 1e5][pick])
  (bottom, right, top, left) = (ratios[0], ratios[1], ratios[2], ratios[3])
  region = scribble.region()
  grid = Grid.fill(region, columns, rows, Crowding { bottom, right, top, left }, passes: 2)
  for side in Side.all {
    along = if side is :bottom | :top {
      fractions(columns, left, right)
    } else {
      fractions(rows, bottom, top)
    }

    nodes = grid.side(side)
    curves = [copy region.side(side), region.side(side).reversed()]
    expect curves.any(curve => every k, node in nodes {
      distance(node, point_at(curve, along[k])) < 1e-9
    })
  }
}
