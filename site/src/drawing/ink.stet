// Small helpers for the canvas.
import browser
import math { tau }
import ../geometry/frame { Frame }
import ../geometry/outline
import ../geometry/point { Point }
import ../rules/grid { Cell }
import ../rules/motion { Direction }

pub type Pen = CanvasRenderingContext2D

// A pen for a canvas that isn't on the page.
pub fn offscreen(width: Int, height: Int) -> Pen {
  canvas = document.create_element("canvas")
  pen = canvas.get_context("2d") else panic("a new canvas has no 2D context")
  resize(pen, width, height)
  pen
}

// When a browser's graphics restart, it wipes its canvases and resets their pens. So a pen that
// still has this miter limit, which is just off the default of 10, still has its picture.
const unwiped_miter_limit = 11.0

// This also clears the canvas.
pub fn resize(pen: Pen, width: Int, height: Int) {
  pen.canvas.width = width
  pen.canvas.height = height
  pen.miter_limit = unwiped_miter_limit
}

pub fn was_wiped(pen: Pen) -> Bool { pen.miter_limit != unwiped_miter_limit }

// Whether the graphics are still restarting. Not every browser can be asked.
pub fn is_lost(pen: Pen) -> Bool {
  pen.is_context_lost() catch _ { false }
}

// From here on, the pen measures in cells from the lake's corner.
pub fn aim(pen: Pen, frame: Frame) {
  ratio = F64(pen.canvas.width) / frame.width
  scale = frame.scale * ratio
  pen.set_transform(scale, 0, 0, scale, frame.left * ratio, frame.top * ratio)
  pen.line_join = :round
  pen.line_cap = :round
}

pub fn line(points: [Point]) -> Path2D {
  path = Path2D()
  for spot in points { path.line_to(spot.x, spot.y) }
  path
}

pub fn polygon(points: [Point]) -> Path2D {
  path = line(points)
  path.close_path()
  path
}

pub fn circle(middle: Point, radius: F64) -> Path2D {
  path = Path2D()
  path.arc(middle.x, middle.y, radius, 0, tau)
  path
}

// `reach` is from the middle to a side.
pub fn rounded_square(middle: Point, reach: F64) -> Path2D {
  path = Path2D()
  path.round_rect(middle.x - reach, middle.y - reach, 2.0 * reach, 2.0 * reach, 0.045)
  path
}

pub fn region(cells: [Cell], inset: F64) -> Path2D {
  path = Path2D()
  for points in outline.loops(cells, inset) { path.add_path(polygon(points)) }
  path
}

pub fn fill(pen: Pen, path: Path2D, color: Str) {
  pen.fill_style = color
  pen.fill(path)
}

pub fn stroke(pen: Pen, path: Path2D, color: Str, width: F64) {
  pen.stroke_style = color
  pen.line_width = width
  pen.stroke(path)
}

// An arrowhead that's centered on a point.
pub fn arrowhead(middle: Point, toward: Direction, length: F64, width: F64) -> List<Point> {
  base = middle.moved(toward, -length / 2.0)
  across = toward.clockwise()
  [base.moved(across, -width / 2.0), base.moved(toward, length), base.moved(across, width / 2.0)]
}

// Browsers round tiny fonts, so the text is set large and then scaled down.
pub fn write(pen: Pen, text: Str, middle: Point, size: F64, color: Str) {
  pen.save()
  pen.translate(middle.x, middle.y)
  pen.scale(size / 100.0, size / 100.0)
  pen.font = "700 100px system-ui, sans-serif"
  pen.text_align = :center
  pen.fill_style = color
  pen.fill_text(text, 0, 36)
  pen.restore()
}

// A line with a halo, which is much cheaper than a blurred shadow.
pub fn glow(pen: Pen, path: Path2D, color: Str, width: F64, strength: F64 = 1.0) {
  pen.save()
  pen.global_composite_operation = :lighter
  pen.global_alpha = pen.global_alpha * 0.07 * strength
  for spread in [0.16, 0.12, 0.08, 0.04] { stroke(pen, path, color, width + spread) }
  pen.restore()
  stroke(pen, path, color, width)
}
