// Positions on the stage are measured in CSS pixels, from its top left corner.
import ../rules/motion { Direction }

pub data Pixel { x: F64, y: F64 }

pub fn Pixel.moved(self, toward: Direction, distance: F64) -> Pixel {
  Pixel { x: @x + F64(toward.dx) * distance, y: @y + F64(toward.dy) * distance }
}

pub fn Pixel.distance(self, other: Pixel) -> F64 { (@x - other.x).hypot(@y - other.y) }
