// Points out on the lake whatever an explanation speaks of.
import browser
import ../geometry/outline
import ../geometry/point { Point, center, middle }
import ../play/explanation { Focus }
import ../play/target { Target }
import ../rules/grid { Cell }
import ../rules/sketch { Sketch }
import ./colors { alarm, chalk, soot }
import ./ink { Pen, circle, fill, glow, line, region, stroke }
import ./marks

const seconds_per_shape = 1.2

pub fn draw(pen: Pen, sketch: Sketch, focus: Focus, time: F64) {
  if focus.dims_the_rest { dim_the_rest(pen, sketch, focus) }
  draw_shape(pen, focus, time)
  swell = 0.006 * (time * 4.0).sin()
  for edge in focus.edges { stroke(pen, circle(middle(edge), 0.4), chalk, 0.03 + swell) }

  // On a note, the marks go round the slip and under it, so that it can still be read.
  for cell in focus.ringed {
    glow(
      pen,
      circle(center(cell), if sketch.notes.has(cell) { 0.44 } else { 0.2 }),
      chalk,
      0.045 + swell,
    )
  }

  for cell in focus.crossed {
    draw_cross(pen, center(cell), if sketch.notes.has(cell) { 0.4 } else { 0.14 })
  }

  for cell in focus.ringed + focus.crossed + focus.edges.flat_map(edge => [edge.near, edge.far()]) {
    is_shown = sketch.owner(cell) is none or focus.crossed.has(cell)
    if sketch.notes.has(cell) and is_shown { marks.draw_note(pen, cell, sketch.notes.at(cell)) }
  }

  for cell in focus.dotted {
    var spot = center(cell)
    if sketch.notes.has(cell) {
      // A slip's corners are clear of its arrows.
      spot = spot.moved(:south, 0.23).moved(:east, 0.23)
      fill(pen, circle(spot, 0.11), soot)
    }

    fill(pen, circle(spot, 0.07), chalk)
  }

  for id in focus.plates { marks.draw_number(pen, id, sketch.plates[id]) }
}

fn dim_the_rest(pen: Pen, sketch: Sketch, focus: Focus) {
  var lit = focus.ringed + focus.crossed
  for id in focus.plates { lit.extend(sketch.plates[id].cells) }
  for edge in focus.edges { lit.extend([edge.near, edge.far()]) }
  for shape in focus.shapes { lit.extend(shape) }
  unlit = sketch.puzzle.cells.keys().filter(cell => not lit.has(cell))
  fill(pen, region(unlit, 0.0), "rgb(6 3 5 / 0.42)")
}

// A plate's possible shapes take turns.
fn draw_shape(pen: Pen, focus: Focus, time: F64) {
  if focus.shapes.is_empty() { return }
  turn = (time / seconds_per_shape).floor().to_int() else return
  ghost = region(focus.shapes[turn % focus.shapes.size], 0.09)
  fill(pen, ghost, "rgb(255 246 234 / 0.1)")
  pen.save()
  pen.set_line_dash([0.07, 0.07])
  stroke(pen, ghost, chalk, 0.022)
  pen.restore()
}

fn draw_cross(pen: Pen, spot: Point, reach: F64) {
  for lean in [-reach, reach] {
    ends = [
      spot.moved(:north, reach).moved(:east, lean),
      spot.moved(:south, reach).moved(:west, lean),
    ]
    glow(pen, line(ends), alarm, 0.07)
  }
}

// Shows what a click would act on.
pub fn draw_aim(pen: Pen, sketch: Sketch, aim: Target) {
  faint = "rgb(255 246 234 / 0.4)"
  match aim {
    :number(id) => stroke(pen, circle(center(sketch.plates[id].clue.home), 0.38), faint, 0.02)
    :seam(seam) => stroke(pen, circle(middle(seam.edge), 0.4), faint, 0.02)
    :cell(cell) | :drift(cell) => fill(pen, region([cell], 0.05), "rgb(255 246 234 / 0.05)")
    :edge(edge) => stroke(pen, line(outline.ragged_line(edge)), faint, 0.05)
  }
}

// The cursor is a neat square, so that it isn't taken for a ragged border.
pub fn draw_cursor(pen: Pen, cell: Cell) {
  square = Path2D()
  square.rect(F64(cell.x) + 0.07, F64(cell.y) + 0.07, 0.86, 0.86)
  stroke(pen, square, chalk, 0.035)
}
