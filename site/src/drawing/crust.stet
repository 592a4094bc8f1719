// The lava, and the crust that floats on it.
import browser
import ../geometry/outline
import ../geometry/point { center }
import ../rules/grid { Edge, inner_edges }
import ../rules/plate { Plate }
import ../rules/sketch { Sketch }
import ./colors
import ./ink { Pen, fill, line, region, stroke }
import ./textures { Texture }

// Two layers slide over each other, so that the lava churns.
pub fn draw_lava(pen: Pen, lake: Path2D, lava: Texture, time: F64) {
  lava.fill(pen, lake, time * 0.11, time * 0.05)
  pen.global_alpha = 0.5
  lava.fill(pen, lake, 2.0 - time * 0.09, 1.0 + time * 0.12)
  pen.global_alpha = 1
}

// The unbroken crust is a dark skin, with the grid glowing dully through it. A plate only breaks
// free of it, and shows bright lava all round, once it has all its cells.
pub fn draw_skin(pen: Pen, sketch: Sketch, rock: Texture) {
  cells = sketch.puzzle.cells.keys().filter(cell => sketch.full_owner(cell) is none)
  skin = region(cells, 0.0)
  fill(pen, skin, "rgb(40 8 6 / 0.68)")
  for cell in cells { fill(pen, region([cell], 0.012), "rgb(16 12 15 / 0.88)") }
  rock.fill(pen, skin)
}

const plate_gap = 0.022

// `stream` is how far the plate's surface has flowed in its direction.
pub fn draw_plate(pen: Pen, plate: Plate, rock: Texture, stream: F64 = 0.0) {
  slab = region(plate.cells, plate_gap)
  var grain = center(plate.clue.home)
  if plate.direction() is some(direction) { grain = grain.moved(direction, stream) }
  fill(pen, slab, colors.of_slab(plate.direction()))
  rock.fill(pen, slab, grain.x, grain.y)
  if not plate.is_full() { fill(pen, slab, "rgb(16 8 10 / 0.3)") }

  // The rim is scorched by the lava round it.
  stroke(pen, region(plate.cells, plate_gap + 0.04), "rgb(40 6 0 / 0.25)", 0.08)
  stroke(pen, region(plate.cells, plate_gap + 0.01), "rgb(150 30 6 / 0.8)", 0.024)
}

// A border that was drawn by hand. Along a finished plate, the lava already shows.
pub fn draw_border(pen: Pen, sketch: Sketch, edge: Edge) {
  if sketch.full_owner(edge.near) != sketch.full_owner(edge.far()) { return }
  path = line(outline.ragged_line(edge))
  stroke(pen, path, "#961e06", 0.085)
  stroke(pen, path, "#fa7c20", 0.045)
}

// The faint lines by which a plate's cells can be counted.
pub fn draw_joints(pen: Pen, plate: Plate) {
  for edge in inner_edges(Set.of(plate.cells)) {
    stroke(pen, line(outline.ragged_line(edge)), "rgb(0 0 0 / 0.2)", 0.014)
  }
}
