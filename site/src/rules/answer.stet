// What claims mean by a lake's answer. None of this is built into the page.
import ./grid { Cell }
import ./puzzle { Puzzle }
import ./sketch { Sketch }
import ./verdict { obeys_the_rules }

pub spec fn bears_out_notes(answer: Sketch, sketch: Sketch) -> Bool {
  every plate in answer.plates {
    every cell in plate.cells { sketch.notes.allow(cell, plate.options[0]) }
  }
}

// Whether this is an answer that has every cell where the sketch has it, and no direction that the
// sketch has ruled out for a plate or a cell.
pub spec fn completes(answer: Sketch, sketch: Sketch) -> Bool {
  identical(answer.puzzle, sketch.puzzle)
    and obeys_the_rules(answer)
    and bears_out_notes(answer, sketch)
    and every id, plate in sketch.plates {
      plate.options.has(answer.plates[id].options[0])
        and every cell in plate.cells { answer.plates[id].cells.has(cell) }
    }
}

pub spec fn loses_no_answer(before: Sketch, after: Sketch) -> Bool {
  identical(after.puzzle, before.puzzle) and every answer: Sketch {
    if completes(answer, before) { completes(answer, after) }
  }
}

pub spec fn gives(answer: Sketch, id: Int, cell: Cell) -> Bool {
  0 <= id < answer.plates.size and answer.plates[id].cells.has(cell)
}

pub spec fn is_answer(answer: Sketch, puzzle: Puzzle) -> Bool {
  identical(answer.puzzle, puzzle) and obeys_the_rules(answer)
}

// Each plate has the same cells and the same drift in both, in whatever order it was laid out.
pub spec fn are_alike(a: Sketch, b: Sketch) -> Bool {
  a.plates.size == b.plates.size and every id in 0..a.plates.size {
    a.plates[id].options == b.plates[id].options
      and every cell: Cell { gives(a, id, cell) == gives(b, id, cell) }
  }
}

pub spec fn is_the_only_answer(answer: Sketch, puzzle: Puzzle) -> Bool {
  is_answer(answer, puzzle) and every other: Sketch {
    if is_answer(other, puzzle) { are_alike(other, answer) }
  }
}

pub spec fn has_one_answer(puzzle: Puzzle) -> Bool {
  any answer: Sketch { is_the_only_answer(answer, puzzle) }
}

// A solved sketch leaves nothing to add, so only it can complete itself.
pub proof fn a_solved_sketch_is_final(solved: Sketch, other: Sketch) {
  require obeys_the_rules(solved) and completes(other, solved)
  claim are_alike(other, solved)

  prove every id in 0..solved.plates.size {
    every cell in other.plates[id].cells { solved.plates[id].cells.has(cell) }
  } by {
    pigeonhole(solved.plates[id].cells, own => own, other.plates[id].cells)
  }
}
