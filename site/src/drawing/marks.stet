// What's written on the crust: sizes, directions and seams.
import browser
import math { tau }
import ../geometry/outline
import ../geometry/point { Point, center, middle }
import ../rules/grid { Cell }
import ../rules/motion { Direction }
import ../rules/plate { Plate }
import ../rules/puzzle { Seam, letter }
import ./colors { chalk, soot }
import ./ink { Pen, arrowhead, circle, fill, glow, line, polygon, rounded_square, stroke, write }

const badge_radius = 0.215
const slip_reach = 0.29
pub const seam_width = 0.055
pub const sign_outline = 0.03

pub fn draw_labels(pen: Pen, id: Int, plate: Plate) {
  draw_compass_points(pen, center(plate.clue.home), plate)
  draw_number(pen, id, plate)
  direction = plate.direction() else return
  for cell in plate.cells[1..] { draw_chevron(pen, center(cell), direction) }
}

pub fn draw_number(pen: Pen, id: Int, plate: Plate) {
  home = center(plate.clue.home)

  // The tag stops short of a seam's arrowheads, which come to 0.32 from the cell's center.
  tag = home.moved(:north, 0.225).moved(:west, 0.225)
  fill(pen, rounded_square(tag, 0.09), soot)
  fill(pen, circle(home, badge_radius + 0.025), soot)
  draw_tally(pen, home, plate)
  write(pen, "{plate.clue.size}", home, 0.28, if plate.is_full() { soot } else { chalk })
  write(pen, letter(id), tag, 0.175, chalk)
}

pub fn draw_chevron(pen: Pen, spot: Point, direction: Direction) {
  stroke(pen, line(arrowhead(spot, direction, 0.12, 0.24)), colors.of_arrow(direction), 0.045)
}

// A note is a pale slip with stemmed arrows in ink, where a seam's are bare, bright arrowheads.
pub fn draw_note(pen: Pen, cell: Cell, directions: [Direction]) {
  spot = center(cell)
  slip = rounded_square(spot, slip_reach)
  stroke(pen, slip, soot, 0.04)
  fill(pen, slip, colors.paper)
  for direction in directions {
    // An arrow that's alone has the whole slip.
    (tail, head) = if directions.size == 1 { (-0.19, 0.2) } else { (0.0, 0.135) }
    point = spot.moved(direction, 0.27 - head / 2.0)
    stroke(pen, line([spot.moved(direction, tail), point]), soot, 0.05)
    fill(pen, polygon(arrowhead(point, direction, head, head * 1.45)), soot)
  }
}

// All that shows of a note that's under a plate is the edge of its slip.
pub fn draw_covered_note(pen: Pen, cell: Cell) {
  stroke(pen, rounded_square(center(cell), slip_reach), "rgb(222 206 176 / 0.45)", 0.025)
}

// A point for each direction that's still open, which grows once it's the only one.
fn draw_compass_points(pen: Pen, home: Point, plate: Plate) {
  size = if plate.direction() is none { 0.11 } else { 0.2 }
  for direction in plate.options {
    petal = arrowhead(home.moved(direction, 0.235 + size / 2.0), direction, size, size * 1.3)
    fill(pen, polygon(petal), colors.of_arrow(direction))
  }
}

// A ring with a segment for each cell, which turns solid when the plate has them all.
fn draw_tally(pen: Pen, home: Point, plate: Plate) {
  if plate.is_full() { return fill(pen, circle(home, badge_radius), chalk) }
  turn = tau / F64(plate.clue.size)
  for index in 0..plate.clue.size {
    start = F64(index) * turn - tau / 4.0
    segment = Path2D()
    segment.arc(home.x, home.y, badge_radius - 0.015, start + 0.16, start + turn - 0.16)
    stroke(pen, segment, if index < plate.cells.size { chalk } else { "#4d4242" }, 0.028)
  }
}

pub fn draw_seam(pen: Pen, seam: Seam, time: F64) {
  color = colors.of_seam(seam.kind)
  spot = middle(seam.edge)
  pulse = 1.0 + 0.35 * (time * 1.7 + spot.x * 2.0 + spot.y * 3.0).sin()
  glow(pen, line(outline.ragged_line(seam.edge)), color, seam_width, strength: pulse)
  for face in [seam, seam.flipped()] {
    for sign in signs(face) {
      stroke(pen, polygon(sign), soot, sign_outline)
      fill(pen, polygon(sign), color)
    }
  }
}

// The arrowheads on a seam's near side. A slipping seam's point both ways along it, so as not to
// give away which plate goes where.
pub fn signs(face: Seam) -> List<List<Point>> {
  side = face.edge.side
  spot = middle(face.edge).moved(side, -0.115)
  [side.clockwise(), side.clockwise().opposite()].map(along => match face.kind {
    :separating => arrowhead(spot.moved(along, 0.2), side.opposite(), 0.125, 0.18)
    :closing => arrowhead(spot.moved(along, 0.2), side, 0.125, 0.18)
    :slipping => arrowhead(spot.moved(along, 0.23), along, 0.22, 0.105)
  })
}
