// The surfaces of lava and of rock, as tiles that repeat without a join.
import browser
import math { tau }
import random
import ./ink { Pen, offscreen }

const tile_pixels = 512
const tile = 512.0

pub type Texture { source: Pen, pattern: CanvasPattern, cells_across: F64 }

// Fills a path with the texture, slid by a distance in cells.
pub fn Texture.fill(self, pen: Pen, path: Path2D, slide_x: F64 = 0.0, slide_y: F64 = 0.0) {
  scale = @cells_across / tile
  @pattern.set_transform(a: scale, d: scale, e: slide_x, f: slide_y)
  pen.fill_style = @pattern
  pen.fill(path)
}

pub fn Texture.was_wiped(self) -> Bool { ink.was_wiped(@source) }

fn texture_from(pen: Pen, cells_across: F64) -> Texture {
  pattern = pen.create_pattern(pen.canvas, "repeat") else panic("a tile is never empty")
  Texture { source: pen, pattern, cells_across }
}

pub fn lava() -> Texture {
  pen = offscreen(tile_pixels, tile_pixels)
  pen.fill_style = "#f4560e"
  pen.fill_rect(0, 0, tile, tile)
  var rng = random.new(1)
  for index in 0..420 {
    color = if index % 2 == 0 { "255 200 60" } else { "196 28 6" }
    radius = 8.0 + 900.0 / (12.0 + F64(index) * 0.25)
    blot(pen, rng.float() * tile, rng.float() * tile, radius, color)
  }

  texture_from(pen, 5.0)
}

// A blot that crosses one side of the tile comes back in at the other.
fn blot(pen: Pen, middle_x: F64, middle_y: F64, radius: F64, color: Str) {
  for x in [middle_x - tile, middle_x, middle_x + tile] {
    for y in [middle_y - tile, middle_y, middle_y + tile] {
      if min(x, y) < -radius or max(x, y) > tile + radius { continue }
      shade = pen.create_radial_gradient(x, y, 0, x, y, radius)
      shade.add_color_stop(0, "rgb({color} / 0.6)")
      shade.add_color_stop(1, "rgb({color} / 0)")
      pen.fill_style = shade
      pen.fill_rect(x - radius, y - radius, 2.0 * radius, 2.0 * radius)
    }
  }
}

// The ropy wrinkles and pits of cooled lava. It's mostly clear, to be laid over a color.
pub fn rock() -> Texture {
  pen = offscreen(tile_pixels, tile_pixels)
  for row in -8..48 {
    wrinkle(pen, F64(row) * tile / 40.0, "rgb(0 0 0 / 0.13)", 4.5)
    wrinkle(pen, F64(row) * tile / 40.0 + 4.0, "rgb(255 255 255 / 0.045)", 2.5)
  }

  var rng = random.new(2)
  for index in 0..5000 {
    pen.fill_style = if index % 3 == 0 { "rgb(255 255 255 / 0.07)" } else { "rgb(0 0 0 / 0.16)" }
    size = 1.0 + 2.5 * rng.float() * rng.float()
    pen.fill_rect(rng.float() * tile, rng.float() * tile, size, size)
  }

  texture_from(pen, 3.6)
}

fn wrinkle(pen: Pen, y: F64, color: Str, width: F64) {
  down = y / tile * tau
  pen.begin_path()
  for step in -1..=65 {
    across = F64(step) / 64.0 * tau
    sway = 34.0 * (across + down).sin() + 15.0 * (3.0 * across - down + 1.0).sin()
    pen.line_to(F64(step) / 64.0 * tile, y + sway + 3.0 * (8.0 * across + 9.0 * down).sin())
  }

  pen.stroke_style = color
  pen.line_width = width
  pen.stroke()
}
