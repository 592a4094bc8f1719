// Marks wherever the player's sketch breaks a rule.
import ../geometry/outline
import ../geometry/point { middle }
import ../rules/grid { Edge, inner_edges }
import ../rules/sketch { Sketch }
import ../rules/verdict
import ./colors { alarm, chalk, soot }
import ./ink { Pen, circle, fill, glow, line, write }

pub fn draw(pen: Pen, sketch: Sketch) {
  for edge in inner_edges(sketch.puzzle.cells) {
    near = sketch.owner(edge.near) else continue
    far = sketch.owner(edge.far()) else continue
    if not verdict.clash(sketch, near, far) or sketch.puzzle.seam_at(edge) is not none { continue }
    glow(pen, line(outline.ragged_line(edge)), alarm, 0.06)
    draw_badge(pen, edge, "=")
  }

  for seam in sketch.puzzle.seams {
    if verdict.standing(sketch, seam) == :broken { draw_badge(pen, seam.edge, "!") }
  }
}

fn draw_badge(pen: Pen, edge: Edge, sign: Str) {
  fill(pen, circle(middle(edge), 0.14), soot)
  fill(pen, circle(middle(edge), 0.12), alarm)
  write(pen, sign, middle(edge), 0.19, chalk)
}
