// Choosing and crossing off directions, on a plate's compass or in a bare cell's note.
part of board

// Choosing a plate's direction a second time opens its compass again. Choosing one that some of
// its notes forbid rubs those out.
pub fn Board.choose(edit self, id: Int, direction: Direction) {
  spec before = old @sketch
  spec was = before.plates[id]
  spec reopens = was.direction() == direction
    and (was.compass.size == 1 or any other: Direction {
      other != direction and before.notes.all_allow(was.cells, other)
    })

  claim @sketch.keeps_all_but(before, id) and @sketch.keeps_cells(before)
  claim every other: Direction {
    @sketch.plates[id].compass.has(other) == (reopens or other == direction)
  }

  claim reopens or @sketch.plates[id].direction() == direction
  claim @sketch.notes.gave_way(before.notes, was.cells, direction)
  claim identical(@drawn_borders, old @drawn_borders)

  // A direction that the notes alone hold the plate to hasn't been chosen yet.
  plate = copy @sketch.plates[id]
  is_free =
    Direction.all.any(other => other != direction and @sketch.notes.all_allow(plate.cells, other))
  is_chosen = plate.direction() == direction and (plate.compass.size == 1 or is_free)
  prove is_chosen == reopens

  @sketch.rub_out_against(id, direction)
  left = Direction.all.filter(other => is_chosen or other == direction)
  prove left.has(direction) and @sketch.notes.all_allow(@sketch.plates[id].cells, direction)
  @sketch.allow_only(id, left)
}

// Crosses a direction off a plate's own compass, or restores one that's crossed off. Crossing off
// its last direction brings back all that its notes allow.
pub fn Board.cross_off(edit self, id: Int, direction: Direction) {
  spec before = old @sketch
  spec was = before.plates[id]
  spec is_last = every left in was.options { left == direction }
  claim @sketch.keeps_all_but(before, id) and @sketch.keeps_cells(before)
  claim every other: Direction {
    @sketch.plates[id].compass.has(other)
      == (is_last or was.compass.has(other) != (other == direction))
  }

  claim identical(@sketch.notes, before.notes) and identical(@drawn_borders, old @drawn_borders)

  plate = copy @sketch.plates[id]
  if plate.options.all(left => left == direction) {
    prove Direction.all.has(direction) and @sketch.notes.all_allow(plate.cells, plate.options[0])
    @sketch.allow_only(id, Direction.all)
  } else {
    @sketch.allow_only(id, toggled(plate.compass, direction))
  }
}

fn toggled(directions: [Direction], direction: Direction) -> List<Direction> {
  claim every other: Direction {
    result.has(other) == (directions.has(other) != (other == direction))
  }

  Direction.all.filter(other => directions.has(other) != (other == direction))
}

spec fn Board.keeps_all_but_note(self, before: Board, cell: Cell) -> Bool {
  identical(@sketch.plates, before.sketch.plates)
    and identical(@drawn_borders, before.drawn_borders)
    and @sketch.notes.keep_all_but(before.sketch.notes, cell)
}

// Choosing a bare cell's direction a second time leaves it no note.
pub fn Board.choose_note(edit self, cell: Cell, direction: Direction) {
  claim @keeps_all_but_note(old self, cell)
  claim if @sketch.puzzle.cells.has(cell) and @sketch.is_bare(cell) {
    every other: Direction {
      @sketch.notes.allow(cell, other)
        == (other == direction or (old @sketch).notes.at(cell) == [direction])
    }
  }

  is_chosen = @sketch.notes.at(cell) == [direction]
  @sketch.note(cell, Direction.all.filter(other => is_chosen or other == direction))
}

// Crosses a direction off a bare cell's note, or restores it. Crossing off the last leaves no note.
pub fn Board.cross_off_note(edit self, cell: Cell, direction: Direction) {
  spec before = old @sketch.notes
  spec is_last = every other: Direction { other == direction or not before.allow(cell, other) }
  claim @keeps_all_but_note(old self, cell)
  claim if @sketch.puzzle.cells.has(cell) and @sketch.is_bare(cell) {
    every other: Direction {
      @sketch.notes.allow(cell, other)
        == (is_last or before.allow(cell, other) != (other == direction))
    }
  }

  left = toggled(@sketch.notes.at(cell), direction)
  @sketch.note(cell, if left.is_empty() { Direction.all } else { left })
}
