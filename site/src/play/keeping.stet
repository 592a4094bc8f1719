// Keep what fits: the move that copies a seam's chart onto its two sides.
import ../rules/answer { completes }
import ../rules/grid { Cell }
import ../rules/motion { Direction, fitting, seam_kind }
import ../rules/puzzle { Seam }
import ../rules/sketch { Sketch }

// Whether this pair is in the seam's chart, and makes the seam.
spec fn is_lit(sketch: Sketch, seam: Seam, near: Direction, far: Direction) -> Bool {
  sketch.options_at(seam.edge.near).has(near)
    and sketch.options_at(seam.edge.far()).has(far)
    and seam_kind(near, far, seam.edge.side) == seam.kind
}

// The directions that are in a lit pair, on the near side and on the far side.
fn lit_directions(sketch: Sketch, seam: Seam) -> (List<Direction>, List<Direction>) {
  (near, far) = (sketch.options_at(seam.edge.near), sketch.options_at(seam.edge.far()))
  side = seam.edge.side
  (fitting(near, far, side, seam.kind), fitting(far, near, side.opposite(), seam.kind))
}

// If no pair is lit, nothing can be kept, since a plate or a note always has a direction left.
pub fn can_keep_what_fits(sketch: Sketch, seam: Seam) -> Bool {
  (near, far) = lit_directions(sketch, seam)
  all_fit = sketch.options_at(seam.edge.near).all(direction => near.has(direction))
    and sketch.options_at(seam.edge.far()).all(direction => far.has(direction))
  not near.is_empty() and not all_fit
}

pub fn keep_what_fits(edit sketch: Sketch, seam: Seam) {
  require sketch.puzzle.seams.has(seam)

  spec before = old sketch
  spec has_lit_pair = any mine: Direction {
    any theirs: Direction { is_lit(before, seam, mine, theirs) }
  }

  claim if has_lit_pair {
    every kept: Direction {
      sketch.options_at(seam.edge.near).has(kept)
          == (any other: Direction { is_lit(before, seam, kept, other) })
        and sketch.options_at(seam.edge.far()).has(kept)
          == (any other: Direction { is_lit(before, seam, other, kept) })
    }
  } else {
    identical(sketch, before)
  }

  claim identical(sketch, before) == not can_keep_what_fits(before, seam)

  // No cell moves, and only the plates and the bare cells on the seam's two sides change.
  claim sketch.keeps_cells(before)
  claim every id, plate in before.plates {
    plate.lies_beside(seam.edge) or identical(sketch.plates[id], plate)
  }

  claim every cell: Cell {
    (before.is_bare(cell) and (cell == seam.edge.near or seam.edge.leads_to(cell)))
      or sketch.notes.written.get(cell) == before.notes.written.get(cell)
  }

  // A board without mistakes still has none.
  claim every answer: Sketch {
    if completes(answer, before) { completes(answer, sketch) }
  }

  if not can_keep_what_fits(sketch, seam) { return }
  (near, far) = lit_directions(sketch, seam)
  narrow_side(edit sketch, seam.edge.near, near)
  narrow_side(edit sketch, seam.edge.far(), far)
}

fn narrow_side(edit sketch: Sketch, cell: Cell, kept: [Direction]) {
  if sketch.owner(cell) is some(id) { sketch.narrow(id, kept) } else { sketch.note(cell, kept) }
}
