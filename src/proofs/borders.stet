// A grid keeps a side's corners if the border that it was blended from does.
part of corners

pub proof fn corners_stay_on_border(
  nodes: [List<Point>],
  border: Border,
  sides: Region,
  angle: F64,
) {
  require border.surrounds(nodes), border_keeps_corners(border, sides, angle)

  spec (columns, rows) = (border.bottom.nodes.size - 1, border.left.nodes.size - 1)
  claim has_corners_on_border(nodes, columns, rows, sides, angle)
}
