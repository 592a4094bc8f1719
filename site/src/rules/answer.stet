// What claims mean by a lake's answer. None of this is built into the page.
import ./grid { Cell }
import ./sketch { Sketch }
import ./verdict { obeys_the_rules }

// Whether this is an answer that has every cell where the sketch has it, and no direction that the
// sketch has ruled out.
pub spec fn completes(answer: Sketch, sketch: Sketch) -> Bool {
  identical(answer.puzzle, sketch.puzzle)
    and obeys_the_rules(answer)
    and every id, plate in sketch.plates {
      plate.options.has(answer.plates[id].options[0])
        and every cell in plate.cells { answer.plates[id].cells.has(cell) }
    }
}

pub spec fn gives(answer: Sketch, id: Int, cell: Cell) -> Bool {
  0 <= id < answer.plates.size and answer.plates[id].cells.has(cell)
}
