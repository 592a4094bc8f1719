import ../logic/lakes { Lake, LakeNumber }
import ../rules/grid { inner_edges }

test "no seam takes a tap within three tenths of a cell's center" (number: LakeNumber, tool: Tool) {
  set_time_limit(120s)
  lake = Lake.wild(:erebus, number).puzzle()
  for cell in lake.cells {
    for side in Direction.all {
      for (out, along) in [(0.299, 0.0), (0.27, 0.13), (0.21, 0.21), (0.27, -0.13)] {
        spot = center(cell).moved(side, out).moved(side.clockwise(), along)
        expect target_at(lake, tool, spot)
          == target_at(Puzzle { ..lake, seams: [] }, tool, center(cell))
      }
    }
  }
}

test "with Border, an edge can be tapped right up to a seam's line" (number: LakeNumber) {
  set_time_limit(120s)
  lake = Lake.wild(:erebus, number).puzzle()
  for edge in inner_edges(lake.cells) {
    if lake.seam_at(edge) is not none { continue }
    for face in [edge, edge.flipped()] {
      for (back, along) in [(0.01, -0.42), (0.15, -0.3), (0.19, 0.0), (0.15, 0.3), (0.01, 0.42)] {
        spot = middle(face).moved(face.side, -back).moved(face.side.clockwise(), along)
        expect target_at(lake, :border, spot) == :edge(face)
      }
    }
  }
}
