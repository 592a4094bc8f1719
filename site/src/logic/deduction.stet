// What the solver deduces, with enough of the grounds for a hint to explain it.
import ../rules/answer { completes, gives }
import ../rules/grid { Cell }
import ../rules/motion { Direction, seam_kind }
import ../rules/puzzle { Seam }
import ../rules/sketch { Sketch }

// Something that limits a plate's motion: a seam as it's seen from that plate's side, a neighbor
// whose direction is known, or a cell's note.
pub type Limit = seam(Seam) | neighbor(Int) | note(Cell)

pub spec fn Limit.bears_on(self, sketch: Sketch, cell: Cell) -> Bool {
  match self {
    :seam(face) => sketch.puzzle.has_face(face) and face.edge.near == cell
    :neighbor(other) => 0 <= other < sketch.plates.size
      and any own in sketch.plates[other].cells { own.is_beside(cell) }
    :note(noted) => noted == cell and sketch.notes.has(cell)
  }
}

// Whether this plate would be subject to the limit if it had this cell.
pub spec fn Limit.applies(self, sketch: Sketch, id: Int, cell: Cell) -> Bool {
  self != :neighbor(id) and @bears_on(sketch, cell)
}

// Whether a plate that's subject to the limit could drift this way, as far as the sketch shows.
pub spec fn Limit.allows(self, sketch: Sketch, direction: Direction) -> Bool {
  match self {
    :seam(face) => any theirs: Direction {
      seam_kind(direction, theirs, face.edge.side) == face.kind
        and (every cell, left in sketch.notes.written {
          if face.edge.leads_to(cell) { left.has(theirs) }
        })
        and every plate in sketch.plates {
          every cell in plate.cells {
            if face.edge.leads_to(cell) { plate.options.has(theirs) }
          }
        }
    }
    :neighbor(other) =>
      0 <= other < sketch.plates.size and sketch.plates[other].direction() != direction
    :note(cell) => sketch.notes.allow(cell, direction)
  }
}

// A cell that a plate can't take, because its motion wouldn't suit the limit that it would meet.
pub data Bar { plate: Int, cell: Cell, limit: Limit }

pub type Grounds =
  | no_other_reaches
  // Each of the plate's possible shapes covers the cells. `duties` are the cells that no other
  // plate can reach, which a shape has to include.
  | in_every_shape(shapes: List<List<Cell>>, duties: List<Cell>)

pub data Growth { plate: Int, cells: List<Cell>, grounds: Grounds }

// What a plate touches that can narrow its directions. A note under it has already done so.
pub type Contact = seam(Seam) | neighbor(Int)

pub fn Contact.limit(self) -> Limit {
  match self {
    :seam(face) => :seam(face)
    :neighbor(other) => :neighbor(other)
  }
}

pub data Narrowing { plate: Int, left: List<Direction>, contact: Contact }

// A limit is only cited where it applies, and only rules out what it doesn't allow.
pub spec fn Narrowing.is_grounded(self, sketch: Sketch) -> Bool {
  plate = sketch.plates.get(@plate) else return false
  limit = @contact.limit()
  (any cell in plate.cells { limit.applies(sketch, @plate, cell) }) and every direction: Direction {
    @left.has(direction) == (plate.options.has(direction) and limit.allows(sketch, direction))
  }
}

pub spec fn Bar.is_grounded(self, sketch: Sketch) -> Bool {
  plate = sketch.plates.get(@plate) else return false
  @limit.applies(sketch, @plate, @cell)
    and every direction in plate.options { not @limit.allows(sketch, direction) }
}

pub spec fn Bar.holds_in(self, answer: Sketch) -> Bool { not gives(answer, @plate, @cell) }

pub spec fn Growth.holds_in(self, answer: Sketch) -> Bool {
  every cell in @cells { gives(answer, @plate, cell) }
}

pub spec fn Narrowing.holds_in(self, answer: Sketch) -> Bool {
  0 <= @plate < answer.plates.size and @left.has(answer.plates[@plate].options[0])
}

// A step is sound if it holds in every answer that completes the sketch.
pub spec fn Bar.is_sound(self, sketch: Sketch) -> Bool {
  every answer: Sketch {
    if completes(answer, sketch) { @holds_in(answer) }
  }
}

pub spec fn Growth.is_sound(self, sketch: Sketch) -> Bool {
  every answer: Sketch {
    if completes(answer, sketch) { @holds_in(answer) }
  }
}

pub spec fn Narrowing.is_sound(self, sketch: Sketch) -> Bool {
  every answer: Sketch {
    if completes(answer, sketch) { @holds_in(answer) }
  }
}

pub proof fn answers_keep_limits(
  answer: Sketch,
  sketch: Sketch,
  limit: Limit,
  id: Int,
  cell: Cell,
) {
  require completes(answer, sketch) and gives(answer, id, cell) and limit.applies(sketch, id, cell)
  claim limit.allows(sketch, answer.plates[id].options[0])

  if limit is :seam(face) {
    // The plate across the seam has the direction that makes it.
    prove any far in answer.plates {
      (any own in far.cells { face.edge.leads_to(own) })
        and seam_kind(answer.plates[id].options[0], far.options[0], face.edge.side) == face.kind
    }
  }
}

pub proof fn narrowing_is_sound(narrowing: Narrowing, sketch: Sketch, answer: Sketch) {
  require narrowing.is_grounded(sketch) and completes(answer, sketch)
  claim narrowing.holds_in(answer)

  (id, limit) = (narrowing.plate, narrowing.contact.limit())
  if sketch.plates[id].cells.first_where(own => limit.applies(sketch, id, own)) is some(cell) {
    answers_keep_limits(answer, sketch, limit, id, cell)
  }
}

pub proof fn bar_is_sound(bar: Bar, sketch: Sketch, answer: Sketch) {
  require bar.is_grounded(sketch) and completes(answer, sketch)
  claim bar.holds_in(answer)

  if gives(answer, bar.plate, bar.cell) {
    answers_keep_limits(answer, sketch, bar.limit, bar.plate, bar.cell)
  }
}

pub fn Narrowing.apply(self, edit sketch: Sketch) {
  claim sketch.keeps_all_but(old sketch, @plate) and sketch.keeps_cells(old sketch)
  claim identical(sketch.notes, old sketch.notes)
  claim every answer: Sketch {
    if completes(answer, old sketch) and @holds_in(answer) { completes(answer, sketch) }
  }

  // Another narrowing may have been applied since this one was found.
  sketch.narrow(@plate, @left)
}

pub fn Growth.apply(self, edit sketch: Sketch) {
  claim sketch.keeps_all_but(old sketch, @plate) and sketch.keeps_choices(old sketch)
  claim every answer: Sketch {
    if completes(answer, old sketch) and @holds_in(answer) { completes(answer, sketch) }
  }

  sketch.extend_over(@plate, @cells)
}
