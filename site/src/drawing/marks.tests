import math { tau }
import ../logic/lakes { Lake }
import ../play/target { Tool, target_at }

// Points along a line, and all round each as far as a stroke of this width inks.
fn inked(points: [Point], width: F64) -> List<Point> {
  var found = List<Point>()
  for index in 1..points.size {
    for tenths in 0..=10 {
      spot = points[index - 1].toward(points[index], F64(tenths) / 10.0)
      found.push(spot)
      for eighths in 0..8 {
        angle = F64(eighths) / 8.0 * tau
        found.push(
          spot.moved(:east, angle.cos() * width / 2.0).moved(:south, angle.sin() * width / 2.0)
        )
      }
    }
  }

  found
}

test "whatever is drawn of a seam can be tapped, with any tool" (
  number: lakes.LakeNumber,
  tool: Tool,
) {
  set_time_limit(120s)
  lake = Lake.wild(:erebus, number).puzzle()
  for seam in lake.seams {
    for sign in signs(seam) + signs(seam.flipped()) {
      for spot in inked(sign + [sign[0]], sign_outline) {
        expect target_at(lake, tool, spot) == :seam(seam)
      }
    }

    // At its tips, the line may overlap another seam's.
    for spot in inked(outline.ragged_line(seam.edge), seam_width) {
      tapped = target_at(lake, tool, spot)
      expect tapped == :seam(seam)
        or (tapped is some(:seam(_)) and spot.distance(middle(seam.edge)) > 0.43)
    }
  }
}
