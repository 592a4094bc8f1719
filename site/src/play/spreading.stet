// Giving cells to plates.
part of board

// Spreads a plate over a cell, taking it from another plate if need be.
pub fn Board.spread(edit self, id: Int, cell: Cell) -> ignorable Refusal? {
  spec before = old @sketch
  spec is_numbered = any clue in before.puzzle.clues { clue.home == cell }
  claim (result is none)
    == (before.plates[id].cells.has(cell) or (before.may_take(id, cell) and not is_numbered))
  claim every own: Cell {
    @sketch.plates[id].cells.has(own)
      == (before.plates[id].cells.has(own) or (own == cell and result is none))
  }

  claim @sketch.keeps_choices(before)
  claim every other, plate in before.plates {
    other == id or plate.cells.has(cell) or identical(@sketch.plates[other], plate)
  }

  claim if result is not none { identical(self, old self) }
  claim every edge in old @drawn_borders {
    @drawn_borders.has(edge) or before.plates[id].faces(cell, edge)
  }

  if @sketch.owner(cell) == id { return none }
  var sketch = @sketch
  sketch.release(cell)
  if sketch.extend(id, cell) is some(refusal) { return refusal }
  @sketch = sketch
  for side in Direction.all {
    edge = Edge { near: cell, side }
    if @sketch.owner(edge.far()) == id { @drawn_borders.swap_remove(edge.normalized()) }
  }

  none
}

// Whether a border has been drawn between a plate and a cell. `spread` rubs out no others.
spec fn Board.borders_off(self, id: Int, cell: Cell) -> Bool {
  plate = @sketch.plates.get(id) else return false
  any edge in @drawn_borders { plate.faces(cell, edge) }
}

spec fn Board.is_open_to(self, id: Int, cell: Cell) -> Bool {
  @sketch.is_bare(cell) and @sketch.may_take(id, cell) and not @borders_off(id, cell)
}

fn Board.can_tap_into(self, id: Int, cell: Cell) -> Bool {
  claim result == @is_open_to(id, cell)

  @sketch.refusal(id, cell) is none and not @has_border_between(id, cell)
}

fn Board.has_border_between(self, id: Int, cell: Cell) -> Bool {
  own = @sketch.plates[id].cells
  @drawn_borders.any(edge => {
    (edge.near == cell and own.has(edge.far())) or (edge.far() == cell and own.has(edge.near))
  })
}

// The plate that a tap gives a bare cell to: the preferred one, or else the only one that can have
// it.
pub fn Board.taker(self, cell: Cell, preferred: Int? = none) -> Int? {
  claim if result is some(id) { @is_open_to(id, cell) }
  claim if preferred is some(id) and @is_open_to(id, cell) { result == id }

  ids = List.filled_by(@sketch.plates.size, id => id)
  able = ids.filter(id => @can_tap_into(id, cell))
  prove every id in 0..ids.size { ids[id] == id and able.has(id) == @is_open_to(id, cell) }

  if able.size == 1 { able[0] } else { able.first_where(id => preferred == id) }
}

// For a tap that found no taker, the plate that was only kept from the cell by its note.
pub fn Board.refused_taker(self, cell: Cell, preferred: Int? = none) -> Int? {
  ids = List.filled_by(@sketch.plates.size, id => id)
  refused = ids.filter(
    id => @sketch.refusal(id, cell) == :against_note(cell) and not @has_border_between(id, cell)
  )
  is_in_doubt = ids.any(id => @can_tap_into(id, cell))
  if preferred is some(id) and refused.has(id) { return id }
  if is_in_doubt { none } else { refused.first() }
}
