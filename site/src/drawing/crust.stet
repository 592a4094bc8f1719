// The lava, and the crust that floats on it.
import browser
import ../rules/grid { Cell }
import ./ink { Pen, fill, region }
import ./textures { Texture }

// Two layers slide over each other, so that the lava churns.
pub fn draw_lava(pen: Pen, lake: Path2D, lava: Texture, time: F64) {
  lava.fill(pen, lake, time * 0.11, time * 0.05)
  pen.global_alpha = 0.5
  lava.fill(pen, lake, 2.0 - time * 0.09, 1.0 + time * 0.12)
  pen.global_alpha = 1
}

// Cells that are in no plate yet are a dark skin, with the grid glowing dully through it.
pub fn draw_skin(pen: Pen, cells: [Cell], rock: Texture) {
  skin = region(cells, 0.0)
  fill(pen, skin, "rgb(40 8 6 / 0.68)")
  for cell in cells { fill(pen, region([cell], 0.012), "rgb(16 12 15 / 0.88)") }
  rock.fill(pen, skin)
}
