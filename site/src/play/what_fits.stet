// Keep what fits: the move that copies a seam's chart onto its two sides.
import ../rules/answer { completes }
import ../rules/grid { Cell }
import ../rules/motion { Direction, fitting, seam_kind }
import ../rules/puzzle { Seam }
import ../rules/sketch { Sketch }

// Whether this pair is in the seam's chart, and makes the seam.
spec fn is_lit(sketch: Sketch, seam: Seam, near: Direction, far: Direction) -> Bool {
  sketch.options_at(seam.edge.near).has(near)
    and sketch.options_at(seam.edge.far()).has(far)
    and seam_kind(near, far, seam.edge.side) == seam.kind
}

spec fn has_lit_pair(sketch: Sketch, seam: Seam) -> Bool {
  any near: Direction {
    any far: Direction { is_lit(sketch, seam, near, far) }
  }
}

// Whether the seam's two sides have exactly the directions that were in a lit pair.
spec fn has_just_what_fits(sketch: Sketch, before: Sketch, seam: Seam) -> Bool {
  every kept: Direction {
    sketch.options_at(seam.edge.near).has(kept)
        == (any far: Direction { is_lit(before, seam, kept, far) })
      and sketch.options_at(seam.edge.far()).has(kept)
        == (any near: Direction { is_lit(before, seam, near, kept) })
  }
}

// The directions that are in a lit pair, on the near side and on the far side.
fn lit_directions(sketch: Sketch, seam: Seam) -> (List<Direction>, List<Direction>) {
  claim every kept: Direction {
    result.0.has(kept) == any other: Direction { is_lit(sketch, seam, kept, other) }
  }

  claim every kept: Direction {
    result.1.has(kept) == any other: Direction { is_lit(sketch, seam, other, kept) }
  }

  (near, far) = (sketch.options_at(seam.edge.near), sketch.options_at(seam.edge.far()))
  side = seam.edge.side
  (fitting(near, far, side, seam.kind), fitting(far, near, side.opposite(), seam.kind))
}

// If no pair is lit, nothing can be kept, since a plate or a note always has a direction left.
pub fn can_keep_what_fits(sketch: Sketch, seam: Seam) -> Bool {
  claim result == (has_lit_pair(sketch, seam) and not has_just_what_fits(sketch, sketch, seam))

  (near, far) = lit_directions(sketch, seam)
  all_fit = sketch.options_at(seam.edge.near).all(direction => near.has(direction))
    and sketch.options_at(seam.edge.far()).all(direction => far.has(direction))
  prove near.is_empty() or near.has(near[0])
  not near.is_empty() and not all_fit
}

pub fn keep_what_fits(edit sketch: Sketch, seam: Seam) {
  require sketch.puzzle.seams.has(seam) and sketch.puzzle.is_inner(seam.edge)

  spec before = old sketch
  claim if has_lit_pair(before, seam) { has_just_what_fits(sketch, before, seam) }
  claim identical(sketch, before) == not can_keep_what_fits(before, seam)

  // No cell moves, and only the plates and the bare cells on the seam's two sides change.
  claim sketch.keeps_cells(before)
  claim every id, plate in before.plates {
    plate.lies_beside(seam.edge) or identical(sketch.plates[id], plate)
  }

  claim every cell: Cell {
    (before.is_bare(cell) and (cell == seam.edge.near or seam.edge.leads_to(cell)))
      or sketch.notes.written.get(cell) == before.notes.written.get(cell)
  }

  // A board without mistakes still has none.
  claim every answer: Sketch {
    if completes(answer, before) { completes(answer, sketch) }
  }

  if not can_keep_what_fits(sketch, seam) { return }
  (near, far) = lit_directions(sketch, seam)

  prove every answer: Sketch {
    if completes(answer, before) {
      has_true_drift(near, answer, seam.edge.near) and has_true_drift(far, answer, seam.edge.far())
    }
  } by {
    the_true_pair_is_lit(answer, before, seam)
  }

  narrow_side(edit sketch, seam.edge.near, near)

  // No plate is on both sides of a seam, so narrowing one side leaves the other alone.
  prove every plate in sketch.plates {
    not (plate.cells.has(seam.edge.near) and plate.cells.has(seam.edge.far()))
  }

  narrow_side(edit sketch, seam.edge.far(), far)
  prove every kept: Direction {
    sketch.options_at(seam.edge.near).has(kept) == near.has(kept)
  }
}

proof fn the_true_pair_is_lit(answer: Sketch, sketch: Sketch, seam: Seam) {
  require completes(answer, sketch) and sketch.puzzle.seams.has(seam)
  claim any near in answer.plates {
    any far in answer.plates {
      near.cells.has(seam.edge.near)
        and far.cells.has(seam.edge.far())
        and is_lit(sketch, seam, near.options[0], far.options[0])
    }
  }
}

spec fn has_true_drift(directions: [Direction], answer: Sketch, cell: Cell) -> Bool {
  every plate in answer.plates {
    if plate.cells.has(cell) { directions.has(plate.options[0]) }
  }
}

fn narrow_side(edit sketch: Sketch, cell: Cell, kept: [Direction]) {
  proved require sketch.puzzle.cells.has(cell) and not kept.is_empty()
  proved require every direction in kept { sketch.options_at(cell).has(direction) }

  spec before = old sketch
  claim every direction: Direction {
    sketch.options_at(cell).has(direction) == kept.has(direction)
  }

  claim sketch.keeps_cells(before) and sketch.notes.keep_all_but(before.notes, cell)
  claim before.is_bare(cell) or identical(sketch.notes, before.notes)
  claim every id, plate in before.plates {
    plate.cells.has(cell) or identical(sketch.plates[id], plate)
  }

  claim every answer: Sketch {
    if completes(answer, before) and has_true_drift(kept, answer, cell) {
      completes(answer, sketch)
    }
  }

  prove sketch.options_at(cell).has(kept[0])
  if sketch.owner(cell) is some(id) { sketch.narrow(id, kept) } else { sketch.note(cell, kept) }
}
