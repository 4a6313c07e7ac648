// A grid keeps a side's corners if the border that it was blended from does.
part of corners

pub proof fn corners_stay_on_border(
  nodes: [List<Point>],
  border: Border,
  sides: Region,
  angle: F64,
) {
  require border.surrounds(nodes)
  require keeps_corners(border.bottom.nodes, sides.bottom, angle)
  require keeps_corners(border.right.nodes, sides.right, angle)
  require keeps_corners(border.top.nodes, sides.top, angle)
  require keeps_corners(border.left.nodes, sides.left, angle)

  spec (columns, rows) = (border.bottom.nodes.size - 1, border.left.nodes.size - 1)
  claim has_corners_on_border(nodes, columns, rows, sides, angle)
}
