// Positions on the lake are measured in cells, from its top left corner.
import ../rules/grid { Cell, Edge }
import ../rules/motion { Direction }

pub data Point { x: F64, y: F64 }

pub fn Point.moved(self, toward: Direction, distance: F64) -> Point {
  Point { x: @x + F64(toward.dx) * distance, y: @y + F64(toward.dy) * distance }
}

pub fn Point.distance(self, other: Point) -> F64 { (@x - other.x).hypot(@y - other.y) }

// The distance to whichever part of the edge is nearest.
pub fn Point.distance_to_edge(self, edge: Edge) -> F64 {
  (a, b) = ends(edge)
  @distance(Point {
    x: @x.clamp(min(a.x, b.x), max(a.x, b.x)),
    y: @y.clamp(min(a.y, b.y), max(a.y, b.y)),
  })
}

// The point that's this share of the way to another.
pub fn Point.toward(self, other: Point, share: F64) -> Point {
  Point { x: @x + (other.x - @x) * share, y: @y + (other.y - @y) * share }
}

pub fn Point.cell(self) -> Cell { Cell { x: whole(@x.floor()), y: whole(@y.floor()) } }

// A drag can go far past the lake, and it doesn't matter how far.
fn whole(value: F64) -> Int { value.to_int_clamped(-1000, 1000) }

pub fn center(cell: Cell) -> Point { Point { x: F64(cell.x) + 0.5, y: F64(cell.y) + 0.5 } }

pub fn middle(edge: Edge) -> Point { center(edge.near).moved(edge.side, 0.5) }

// An edge's two ends, in the order of a clockwise walk round its near cell.
pub fn ends(edge: Edge) -> (Point, Point) {
  along = edge.side.clockwise()
  (middle(edge).moved(along, -0.5), middle(edge).moved(along, 0.5))
}

// A number from 0 to 1 that looks random, and is always the same for the same arguments.
pub fn scatter(a: F64, b: F64) -> F64 { fraction((a * 127.1 + b * 311.7).sin() * 43758.5453) }

pub fn fraction(value: F64) -> F64 { value - value.floor() }

expect Point { x: -0.2, y: 1.9 }.cell() == Cell { x: -1, y: 1 }

expect ends(Edge { near: Cell { x: 2, y: 0 }, side: :east })
  == (Point { x: 3.0, y: 0.0 }, Point { x: 3.0, y: 1.0 })
