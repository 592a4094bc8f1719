// Giving cells to plates.
part of board

// Spreads a plate over a cell, taking it from another plate if need be.
pub fn Board.spread(edit self, id: Int, cell: Cell) -> ignorable Refusal? {
  spec before = old @sketch
  spec is_numbered = any clue in before.puzzle.clues { clue.home == cell }
  claim (result is none)
    == (before.plates[id].cells.has(cell) or (before.may_take(id, cell) and not is_numbered))
  claim every own: Cell {
    @sketch.plates[id].cells.has(own)
      == (before.plates[id].cells.has(own) or (own == cell and result is none))
  }

  claim @sketch.keeps_choices(before)
  claim every other, plate in before.plates {
    other == id or plate.cells.has(cell) or identical(@sketch.plates[other], plate)
  }

  claim if result is not none { identical(self, old self) }
  claim every edge in old @drawn_borders {
    @drawn_borders.has(edge) or before.plates[id].faces(cell, edge)
  }

  if @sketch.owner(cell) == id { return none }
  var sketch = @sketch
  sketch.release(cell)
  if sketch.extend(id, cell) is some(refusal) { return refusal }
  @sketch = sketch
  for side in Direction.all {
    edge = Edge { near: cell, side }
    if @sketch.owner(edge.far()) == id { @drawn_borders.swap_remove(edge.normalized()) }
  }

  none
}

// Whether a border has been drawn between a plate and a cell. `spread` rubs out no others.
spec fn Board.borders_off(self, id: Int, cell: Cell) -> Bool {
  plate = @sketch.plates.get(id) else return false
  any edge in @drawn_borders { plate.faces(cell, edge) }
}

spec fn Board.is_open_to(self, id: Int, cell: Cell) -> Bool {
  @sketch.is_bare(cell) and @sketch.may_take(id, cell) and not @borders_off(id, cell)
}

fn Board.has_border_between(self, id: Int, cell: Cell) -> Bool {
  own = @sketch.plates[id].cells
  @drawn_borders.any(edge => {
    (edge.near == cell and own.has(edge.far())) or (edge.far() == cell and own.has(edge.near))
  })
}

// What comes of tapping a bare cell. A plate is `kept_out_by_note` if nothing else is in its way.
pub type Taker = plate(Int) | kept_out_by_note(plate: Int) | unclear

// The cell goes to the preferred plate, or else to the only one that can have it.
pub fn Board.taker(self, cell: Cell, preferred: Int? = none) -> Taker {
  claim if result is :plate(id) { @is_open_to(id, cell) }
  claim if preferred is some(id) and @is_open_to(id, cell) { result == :plate(id) }
  claim every id: Int {
    if every other: Int { @is_open_to(other, cell) == (other == id) } { result == :plate(id) }
  }

  var able = List<Int>(), kept_out = List<Int>()
  for id in 0..@sketch.plates.size {
    invariant able.all_distinct(other => other)
    invariant every other: Int { able.has(other) == (other < id and @is_open_to(other, cell)) }

    match @sketch.refusal(id, cell) {
      none if not @has_border_between(id, cell) => able.push(id)
      some(:against_note(_)) if not @has_border_between(id, cell) => kept_out.push(id)
      else => {}
    }
  }

  prove able.size < 2 or (able.has(able[0]) and able.has(able[1]) and able[0] != able[1])
  if able.size == 1 { return :plate(able[0]) }
  if preferred is some(id) and able.has(id) { return :plate(id) }
  if preferred is some(id) and kept_out.has(id) { return :kept_out_by_note(id) }
  if able.is_empty() and kept_out.first() is some(id) { return :kept_out_by_note(id) }
  :unclear
}
