// Small helpers for the canvas.
import browser
import math { tau }
import ../geometry/frame { Frame }
import ../geometry/outline
import ../geometry/point { Point }
import ../rules/grid { Cell }

pub type Pen = CanvasRenderingContext2D

// A pen for a canvas that isn't on the page.
pub fn offscreen(width: Int, height: Int) -> Pen {
  canvas = document.create_element("canvas")
  canvas.width = width
  canvas.height = height
  canvas.get_context("2d") else panic("a new canvas has no 2D context")
}

// From here on, the pen measures in cells from the lake's corner.
pub fn aim(pen: Pen, frame: Frame) {
  ratio = F64(pen.canvas.width) / frame.width
  scale = frame.scale * ratio
  pen.set_transform(scale, 0, 0, scale, frame.left * ratio, frame.top * ratio)
  pen.line_join = :round
  pen.line_cap = :round
}

pub fn line(points: [Point]) -> Path2D {
  path = Path2D()
  for spot in points { path.line_to(spot.x, spot.y) }
  path
}

pub fn polygon(points: [Point]) -> Path2D {
  path = line(points)
  path.close_path()
  path
}

pub fn circle(middle: Point, radius: F64) -> Path2D {
  path = Path2D()
  path.arc(middle.x, middle.y, radius, 0, tau)
  path
}

pub fn region(cells: [Cell], inset: F64) -> Path2D {
  path = Path2D()
  for points in outline.loops(cells, inset) { path.add_path(polygon(points)) }
  path
}

pub fn fill(pen: Pen, path: Path2D, color: Str) {
  pen.fill_style = color
  pen.fill(path)
}

pub fn stroke(pen: Pen, path: Path2D, color: Str, width: F64) {
  pen.stroke_style = color
  pen.line_width = width
  pen.stroke(path)
}
