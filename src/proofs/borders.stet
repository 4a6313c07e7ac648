// A grid keeps a side's corners if the border that it was blended from does.
part of corners

pub proof fn corners_stay_on_border(
  nodes: [List<Point>],
  border: Border,
  sides: Region,
  angle: F64,
) {
  require border.surrounds(nodes)
  require keeps_corners(border.bottom.nodes, sides.bottom, angle)
  require keeps_corners(border.right.nodes, sides.right, angle)
  require keeps_corners(border.top.nodes, sides.top, angle)
  require keeps_corners(border.left.nodes, sides.left, angle)

  spec (columns, rows) = (border.bottom.nodes.size - 1, border.left.nodes.size - 1)
  claim has_corners_on_border(nodes, columns, rows, sides, angle)

  prove identical(nodes[0], border.bottom.nodes) and identical(nodes[rows], border.top.nodes)
  column_has_nodes(nodes, 0, border.left.nodes, sides.left, angle)
  column_has_nodes(nodes, columns, border.right.nodes, sides.right, angle)
}

proof fn column_has_nodes(
  nodes: [List<Point>],
  column: Int,
  edge: [Point],
  line: [Point],
  angle: F64,
) {
  require nodes.size == edge.size, every row in nodes { 0 <= column < row.size }
  require every k, node in edge { identical(nodes[k][column], node) }
  require keeps_corners(edge, line, angle)
  claim column_keeps_corners(nodes, column, line, angle)
}
