// What a tap lands on. seams.tests checks that the page then opens a seam's chart.
import math { tau }
import ../drawing/marks { seam_width, sign_outline, signs }
import ../geometry/outline
import ../logic/lakes { Lake, LakeNumber }
import ../rules/grid { inner_edges }

test "each tool aims at its own things, and all at numbers and seams" {
  lake = puzzle.from_picture("2 .o1")
  spots = [0.5, 1.1, 1.5, 1.9, 3.2].map(x => Point { x, y: 0.5 })
  second = Cell { x: 1, y: 0 }
  expect spots.map(spot => target_at(lake, :fill, spot))
    == [:number(0), :cell(second), :cell(second), :seam(lake.seams[0]), none]
  expect spots.map(spot => target_at(lake, :border, spot))
    == [:number(0), :edge(Edge { near: second, side: :west }), none, :seam(lake.seams[0]), none]
  expect spots.map(spot => target_at(lake, :note, spot))
    == [:number(0), :drift(second), :drift(second), :seam(lake.seams[0]), none]
}

test "no seam takes a tap within three tenths of a cell's center" (number: LakeNumber, tool: Tool) {
  lake = Lake.wild(:erebus, number).puzzle()
  for cell in lake.cells {
    for side in Direction.all {
      for (out, along) in [(0.299, 0.0), (0.27, 0.13), (0.21, 0.21), (0.27, -0.13)] {
        spot = center(cell).moved(side, out).moved(side.clockwise(), along)
        expect target_at(lake, tool, spot)
          == target_at(Puzzle { ..lake, seams: [] }, tool, center(cell))
      }
    }
  }
}

test "with Border, an edge can be tapped right up to a seam's line" (number: LakeNumber) {
  lake = Lake.wild(:erebus, number).puzzle()
  for edge in inner_edges(lake.cells) {
    if lake.seam_at(edge) is not none { continue }
    for face in [edge, edge.flipped()] {
      for (back, along) in [(0.01, -0.42), (0.15, -0.3), (0.19, 0.0), (0.15, 0.3), (0.01, 0.42)] {
        spot = middle(face).moved(face.side, -back).moved(face.side.clockwise(), along)
        expect target_at(lake, :border, spot) == :edge(face)
      }
    }
  }
}

// Points along a line, and all round each as far as a stroke of this width inks.
fn inked(points: [Point], width: F64) -> List<Point> {
  var found = List<Point>()
  for index in 1..points.size {
    for tenths in 0..=10 {
      spot = points[index - 1].toward(points[index], F64(tenths) / 10.0)
      found.push(spot)
      for eighths in 0..8 {
        angle = F64(eighths) / 8.0 * tau
        found.push(
          spot.moved(:east, angle.cos() * width / 2.0).moved(:south, angle.sin() * width / 2.0)
        )
      }
    }
  }

  found
}

test "whatever is drawn of a seam can be tapped, with any tool" (number: LakeNumber, tool: Tool) {
  lake = Lake.wild(:erebus, number).puzzle()
  for seam in lake.seams {
    for sign in signs(seam) + signs(seam.flipped()) {
      for spot in inked(sign + [sign[0]], sign_outline) {
        expect target_at(lake, tool, spot) == :seam(seam)
      }
    }

    // At its tips, the line may overlap another seam's.
    for spot in inked(outline.ragged_line(seam.edge), seam_width) {
      tapped = target_at(lake, tool, spot)
      expect tapped == :seam(seam)
        or (tapped is some(:seam(_)) and spot.distance(middle(seam.edge)) > 0.43)
    }
  }
}
