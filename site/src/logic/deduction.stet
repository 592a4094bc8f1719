// One step of reasoning, with enough of its grounds for a hint to explain it.
import ../rules/grid { Cell }
import ../rules/motion { Direction }
import ../rules/puzzle { Seam }
import ../rules/sketch { Sketch }

// Something that limits a plate's motion: a seam as it's seen from that plate's side, or a
// neighbor whose direction is known.
pub type Limit = seam(Seam) | neighbor(Int)

// A cell that a plate can't take, because its motion wouldn't suit the limit that it would meet.
pub data Bar { plate: Int, cell: Cell, limit: Limit }

pub type Grounds =
  | no_other_reaches
  // Each of the plate's possible shapes covers the cells. `duties` are the cells that no other
  // plate can reach, which a shape has to include.
  | in_every_shape(shapes: List<List<Cell>>, duties: List<Cell>)

pub data Growth { plate: Int, cells: List<Cell>, grounds: Grounds }
pub data Narrowing { plate: Int, left: List<Direction>, limit: Limit }

pub type Deduction = narrow(Narrowing) | grow(Growth, bars: List<Bar>)

pub fn Narrowing.apply(self, edit sketch: Sketch) {
  // Another narrowing may have been applied since this one was found.
  left = sketch.plates[@plate].options.filter(direction => @left.has(direction))
  sketch.allow_only(@plate, left)
}

pub fn Growth.apply(self, edit sketch: Sketch) { sketch.extend_over(@plate, @cells) }

pub fn Deduction.apply(self, edit sketch: Sketch) {
  match self {
    :narrow(narrowing) => narrowing.apply(edit sketch)
    :grow(growth, _) => growth.apply(edit sketch)
  }
}
