// The lemmas that show that reasoning about shapes never overlooks an answer.
part of shape_logic

proof fn an_answer_could_be_grown(
  answer: Sketch,
  sketch: Sketch,
  id: Int,
  bare: Set<Cell>,
  barred: [Cell],
  rivals: Rivals,
) {
  require completes(answer, sketch) and 0 <= id < sketch.plates.size and rivals.are_true(sketch)
  require every cell in sketch.puzzle.cells {
    if sketch.is_bare(cell) { bare.has(cell) }
  }

  require every cell in barred { not gives(answer, id, cell) }
  claim could_become(sketch.plates[id], answer.plates[id], bare, barred, rivals)
}

// A part of a whole leaves room for only so many of the whole's other cells.
proof fn leaves_room(whole: [Cell], some_cells: [Cell], others: [Cell]) {
  require some_cells.all_distinct(cell => cell) and others.all_distinct(cell => cell)
  require (every cell in some_cells { whole.has(cell) })
    and every cell in others { whole.has(cell) }
  claim some_cells.size + count_outside(others, some_cells) <= whole.size

  pigeonhole(some_cells + others.filter(cell => not some_cells.has(cell)), cell => cell, whole)
}

proof fn a_duty_is_done(survey: Survey, sketch: Sketch, answer: Sketch, id: Int, cell: Cell) {
  require survey.allows_for(sketch, answer) and 0 <= id < survey.reaches.size
  require every other, reach in survey.reaches { reach.has(cell) == (other == id) }
  claim gives(answer, id, cell)

  prove survey.reaches[id].has(cell)
  prove answer.puzzle.cells.has(cell) and sketch.is_bare(cell)

  if answer.plates.find_where(plate => plate.cells.has(cell)) is some(owner) {
    // Some plate of the answer has the cell, and only this one reaches it.
    prove survey.reaches[owner].has(cell)
  }
}

spec fn Search.can_go_on(self, shape: [Cell], open: [Cell]) -> Bool {
  shape.size + count_outside(@duties, shape) <= @size
    and (shape.size == @size or any next in open {
      any own in shape { own.is_beside(next) }
    })
}

// A search that's bound for a plate never gives up on the way.
proof fn a_search_goes_on(
  search: Search,
  plate: Plate,
  rivals: Rivals,
  shape: [Cell],
  open: [Cell],
) {
  require search.is_bound_for(plate, rivals, shape, open)
  claim search.can_go_on(shape, open)

  leaves_room(plate.cells, shape, search.duties)
  if plate.cells.find_where(cell => not shape.has(cell)) is some(first) {
    // The first cell that the shape lacks touches an earlier one, which the shape has.
    prove open.has(plate.cells[first]) and any own in shape { own.is_beside(plate.cells[first]) }
  } else {
    pigeonhole(plate.cells, cell => cell, shape)
  }
}
