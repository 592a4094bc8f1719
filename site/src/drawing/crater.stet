// The crater's walls, lit from below. They never change, so they're painted once for each lake and
// each size of window, with a hole for the lake to show through.
import browser
import math { tau }
import ../geometry/frame { Frame }
import ../geometry/point { Point, scatter }
import ../rules/puzzle { Puzzle }
import ./ink { Pen, aim, fill, offscreen, polygon, region, stroke }

// This matches the page's background, into which the walls fade.
const night = "#0e090b"
const terraces = 11
const facets_around = 46

pub fn paint(puzzle: Puzzle, frame: Frame, width: Int, height: Int) -> Pen {
  pen = offscreen(width, height)
  pen.fill_style = night
  pen.fill_rect(0, 0, width, height)
  aim(pen, frame)
  for terrace in 0..terraces {
    for facet in 0..facets_around { paint_facet(pen, puzzle, terrace, facet) }
  }

  paint_shore(pen, puzzle, frame.scale * F64(width) / frame.width)
  pen.reset_transform()
  fade_edges(pen, F64(width), F64(height))
  aim(pen, frame)
  pen.global_composite_operation = :destination_out
  fill(pen, region(puzzle.cells.keys(), -0.025), "black")
  pen
}

// The innermost ring is a single point, under the middle of the lake.
fn wall_point(puzzle: Puzzle, ring: Int, facet: Int) -> Point {
  (out, around) = (F64(ring), F64(facet % facets_around))
  angle = (around + 0.8 * scatter(out, around)) / F64(facets_around) * tau
  swell = 1.0 + 0.04 * (3.0 * angle + 1.0).sin() + 0.09 * (scatter(around, out) - 0.5)
  reach = if ring == 0 { 0.0 } else { 0.86 * 1.125.pow(out) * swell }
  Point {
    x: F64(puzzle.columns()) / 2.0 * (1.0 + reach * angle.cos()),
    y: F64(puzzle.rows()) / 2.0 * (1.0 + reach * angle.sin()),
  }
}

fn paint_facet(pen: Pen, puzzle: Puzzle, terrace: Int, facet: Int) {
  corners = [
    wall_point(puzzle, terrace, facet),
    wall_point(puzzle, terrace + 1, facet),
    wall_point(puzzle, terrace, facet + 1),
    wall_point(puzzle, terrace + 1, facet + 1),
  ]

  // Cliffs face the lava and catch its light, and the ledges between them don't.
  exposure = if terrace < 3 or terrace % 3 == 2 { 0.3 } else { 1.0 }
  nearness = 1.0 - F64(terrace + 1) / F64(terraces)
  for half in 0..2 {
    tilt = 0.55 + 0.9 * scatter(F64(terrace * 2 + half), F64(facet) + 0.5)
    color = lit_rock(exposure * nearness.pow(1.7) * tilt)
    triangle = polygon(corners[half..half + 3])
    fill(pen, triangle, color)
    stroke(pen, triangle, color, 0.015)
  }
}

fn lit_rock(light: F64) -> Text {
  "rgb({14.0 + 150.0 * light} {9.0 + 48.0 * light} {11.0 + 24.0 * light})"
}

// A shadow's blur is in the canvas's own pixels, whatever the pen's scale.
fn paint_shore(pen: Pen, puzzle: Puzzle, cell_pixels: F64) {
  shore = region(puzzle.cells.keys(), -0.05)
  pen.save()
  for (color, reach) in [("rgb(255 60 10 / 0.55)", 1.1), ("rgb(255 110 30 / 0.8)", 0.22)] {
    pen.shadow_color = color
    pen.shadow_blur = reach * cell_pixels
    fill(pen, shore, "#8a2408")
  }

  pen.restore()
}

fn fade_edges(pen: Pen, width: F64, height: F64) {
  for (x, y) in [(width, 0.0), (0.0, height)] {
    fade = pen.create_linear_gradient(0, 0, x, y)
    fade.add_color_stop(0, night)
    fade.add_color_stop(0.09, "{night}00")
    fade.add_color_stop(0.91, "{night}00")
    fade.add_color_stop(1, night)
    pen.fill_style = fade
    pen.fill_rect(0, 0, width, height)
  }
}
