// What a hint can deduce. That's whatever the solver can, and a note on a bare cell.
import ../logic/deduction { Bar, Growth, Limit, Narrowing, answers_keep_limits }
import ../rules/answer { completes }
import ../rules/grid { Cell }
import ../rules/motion { Direction }
import ../rules/puzzle { Seam }
import ../rules/sketch { Sketch }

// The directions that a seam leaves the bare cell on its near side.
pub data Noting { seam: Seam, left: List<Direction> }

// What a hint says keeps a plate from a cell: that cell's note, or a neighbor that drifts alike.
// A seam that would do so gets a step of its own, which leaves a note.
pub type Obstacle = note | neighbor(Int)

pub data CitedBar { plate: Int, cell: Cell, obstacle: Obstacle }

pub fn CitedBar.bar(self) -> Bar {
  limit: Limit = match @obstacle {
    :note => :note(@cell)
    :neighbor(other) => :neighbor(other)
  }

  Bar { plate: @plate, cell: @cell, limit }
}

pub type Step = narrow(Narrowing) | note(Noting) | grow(Growth, bars: List<CitedBar>)

// It also says something that the cell's note doesn't already.
pub spec fn Noting.is_grounded(self, sketch: Sketch) -> Bool {
  cell = @seam.edge.near
  sketch.puzzle.has_face(@seam)
    and sketch.is_bare(cell)
    and (any direction: Direction {
      sketch.notes.allow(cell, direction) and not @left.has(direction)
    })
    and every direction: Direction {
      @left.has(direction)
        == (sketch.notes.allow(cell, direction) and Limit.seam(@seam).allows(sketch, direction))
    }
}

pub spec fn Step.is_grounded(self, sketch: Sketch) -> Bool {
  match self {
    :narrow(narrowing) => narrowing.is_grounded(sketch)
    :note(noting) => noting.is_grounded(sketch)
    :grow(_, bars) => every cited in bars { cited.bar().is_grounded(sketch) }
  }
}

pub spec fn Noting.holds_in(self, answer: Sketch) -> Bool {
  every plate in answer.plates {
    if plate.cells.has(@seam.edge.near) { @left.has(plate.options[0]) }
  }
}

pub spec fn Step.holds_in(self, answer: Sketch) -> Bool {
  match self {
    :narrow(narrowing) => narrowing.holds_in(answer)
    :note(noting) => noting.holds_in(answer)
    :grow(growth, bars) => growth.holds_in(answer)
      and every cited in bars { cited.bar().holds_in(answer) }
  }
}

pub proof fn noting_is_sound(noting: Noting, sketch: Sketch, answer: Sketch) {
  require noting.is_grounded(sketch) and completes(answer, sketch)
  claim noting.holds_in(answer)

  cell = noting.seam.edge.near
  if answer.owner(cell) is some(id) {
    answers_keep_limits(answer, sketch, :seam(noting.seam), id, cell)
  }
}

// Whether all that has changed is the plate or the note that the step is about.
pub spec fn Step.changes_no_more(self, before: Sketch, after: Sketch) -> Bool {
  keeps_notes = identical(after.notes, before.notes)
  match self {
    :narrow(narrowing) => after.keeps_all_but(before, narrowing.plate) and keeps_notes
    :note(noting) => identical(after.plates, before.plates)
      and after.notes.keep_all_but(before.notes, noting.seam.edge.near)
    :grow(growth, _) => after.keeps_all_but(before, growth.plate) and keeps_notes
  }
}

pub fn Step.apply(self, edit sketch: Sketch) {
  claim @changes_no_more(old sketch, sketch)
  claim every answer: Sketch {
    if completes(answer, old sketch) and @holds_in(answer) { completes(answer, sketch) }
  }

  match self {
    :narrow(narrowing) => narrowing.apply(edit sketch)
    :note(noting) => sketch.note(noting.seam.edge.near, noting.left)
    :grow(growth, _) => growth.apply(edit sketch)
  }
}
