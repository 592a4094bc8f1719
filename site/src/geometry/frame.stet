// Where the lake sits on the canvas. Drawing and pointing both go by this, so they agree.
import ../rules/puzzle { Puzzle }
import ./pixel { Pixel }
import ./point { Point }

// On a small screen the lake needs the room more than the crater does.
const margin_share = 0.13
const narrow_margin_share = 0.045
const narrow_width = 600.0
const largest_cell = 124.0

// `width` and `height` are the canvas's, and `scale` is a cell's width, all in CSS pixels.
pub data Frame { width: F64, height: F64, left: F64, top: F64, scale: F64 }

pub fn Frame.new(puzzle: Puzzle, width: F64, height: F64) -> Frame {
  (columns, rows) = (F64(puzzle.columns()), F64(puzzle.rows()))
  margin =
    min(width, height) * (if width < narrow_width { narrow_margin_share } else { margin_share })
  fitted = min((width - 2.0 * margin) / columns, (height - 2.0 * margin) / rows)
  scale = fitted.clamp(1.0, largest_cell)
  Frame {
    width,
    height,
    left: (width - columns * scale) / 2.0,
    top: (height - rows * scale) / 2.0,
    scale,
  }
}

pub fn Frame.to_lake(self, x: F64, y: F64) -> Point {
  Point { x: (x - @left) / @scale, y: (y - @top) / @scale }
}

pub fn Frame.to_pixels(self, point: Point) -> Pixel {
  Pixel { x: @left + point.x * @scale, y: @top + point.y * @scale }
}

test "the lake is centered, and pixels convert both ways" {
  frame = Frame(puzzle.from_picture("2 ."), 1000.0, 800.0)
  expect frame.to_pixels(Point { x: 1.0, y: 0.5 }) == Pixel { x: 500.0, y: 400.0 }
  expect frame.to_lake(624.0, 338.0) == Point { x: 2.0, y: 0.0 }
}
