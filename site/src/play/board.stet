// The player's work on a lake, and the moves that change it.
import ../rules/flooding { flood }
import ../rules/grid { Cell, Edge, outer_edges }
import ../rules/motion { Direction }
import ../rules/puzzle { Puzzle }
import ../rules/sketch { Refusal, Sketch }

// A border is one edge that the player has drawn, or that lies along a finished plate. A fence is a
// whole ring of borders, seams and shore. Borders are only a way to mark plates out, and aren't
// judged. The drawn ones are kept normalized.
pub data Board { sketch: Sketch, drawn_borders: Set<Edge> = Set() }

pub fn Board.new(take puzzle: Puzzle) -> Board { Board { sketch: Sketch(puzzle) } }

// Spreads a plate over a cell, taking it from another plate if need be.
pub fn Board.spread(edit self, id: Int, cell: Cell) -> ignorable Refusal? {
  spec before = old @sketch
  spec is_numbered = any clue in before.puzzle.clues { clue.home == cell }
  claim (result is none)
    == (before.plates[id].cells.has(cell) or (before.may_take(id, cell) and not is_numbered))
  claim every own: Cell {
    @sketch.plates[id].cells.has(own)
      == (before.plates[id].cells.has(own) or (own == cell and result is none))
  }

  claim @sketch.keeps_choices(before)
  claim every other, plate in before.plates {
    other == id or plate.cells.has(cell) or identical(@sketch.plates[other], plate)
  }

  claim if result is not none { identical(self, old self) }
  claim every edge in old @drawn_borders {
    @drawn_borders.has(edge) or before.plates[id].faces(cell, edge)
  }

  if @sketch.owner(cell) == id { return none }
  var sketch = @sketch
  sketch.release(cell)
  if sketch.extend(id, cell) is some(refusal) { return refusal }
  @sketch = sketch
  for side in Direction.all {
    edge = Edge { near: cell, side }
    if @sketch.owner(edge.far()) == id { @drawn_borders.swap_remove(edge.normalized()) }
  }

  none
}

// Whether a border has been drawn between a plate and a cell. `spread` rubs out no others.
spec fn Board.borders_off(self, id: Int, cell: Cell) -> Bool {
  plate = @sketch.plates.get(id) else return false
  any edge in @drawn_borders { plate.faces(cell, edge) }
}

spec fn Board.is_open_to(self, id: Int, cell: Cell) -> Bool {
  @sketch.is_bare(cell) and @sketch.may_take(id, cell) and not @borders_off(id, cell)
}

fn Board.can_tap_into(self, id: Int, cell: Cell) -> Bool {
  claim result == @is_open_to(id, cell)

  @sketch.refusal(id, cell) is none and not @has_border_between(id, cell)
}

fn Board.has_border_between(self, id: Int, cell: Cell) -> Bool {
  own = @sketch.plates[id].cells
  @drawn_borders.any(edge => {
    (edge.near == cell and own.has(edge.far())) or (edge.far() == cell and own.has(edge.near))
  })
}

// The plate that a tap gives a bare cell to: the preferred one, or else the only one that can have
// it.
pub fn Board.taker(self, cell: Cell, preferred: Int? = none) -> Int? {
  claim if result is some(id) { @is_open_to(id, cell) }
  claim if preferred is some(id) and @is_open_to(id, cell) { result == id }

  ids = List.filled_by(@sketch.plates.size, id => id)
  able = ids.filter(id => @can_tap_into(id, cell))
  prove every id in 0..ids.size { ids[id] == id and able.has(id) == @is_open_to(id, cell) }

  if able.size == 1 { able[0] } else { able.first_where(id => preferred == id) }
}

// For a tap that found no taker, the plate that was only kept from the cell by its note.
pub fn Board.refused_taker(self, cell: Cell, preferred: Int? = none) -> Int? {
  ids = List.filled_by(@sketch.plates.size, id => id)
  refused = ids.filter(
    id => @sketch.refusal(id, cell) == :against_note(cell) and not @has_border_between(id, cell)
  )
  is_in_doubt = ids.any(id => @can_tap_into(id, cell))
  if preferred is some(id) and refused.has(id) { return id }
  if is_in_doubt { none } else { refused.first() }
}

// Choosing a plate's direction a second time opens its compass again. Choosing one that some of
// its notes forbid rubs those out.
pub fn Board.choose(edit self, id: Int, direction: Direction) {
  spec before = old @sketch
  spec was = before.plates[id]
  spec reopens = was.direction() == direction
    and (was.compass.size == 1 or any other: Direction {
      other != direction and before.notes.all_allow(was.cells, other)
    })

  claim @sketch.keeps_all_but(before, id) and @sketch.keeps_cells(before)
  claim every other: Direction {
    @sketch.plates[id].compass.has(other) == (reopens or other == direction)
  }

  claim reopens or @sketch.plates[id].direction() == direction
  claim @sketch.notes.gave_way(before.notes, was.cells, direction)
  claim identical(@drawn_borders, old @drawn_borders)

  // A direction that the notes alone hold the plate to hasn't been chosen yet.
  plate = copy @sketch.plates[id]
  is_free =
    Direction.all.any(other => other != direction and @sketch.notes.all_allow(plate.cells, other))
  is_chosen = plate.direction() == direction and (plate.compass.size == 1 or is_free)
  prove is_chosen == reopens

  @sketch.rub_out_against(id, direction)
  left = Direction.all.filter(other => is_chosen or other == direction)
  prove left.has(direction) and @sketch.notes.all_allow(@sketch.plates[id].cells, direction)
  @sketch.allow_only(id, left)
}

// Crosses a direction off a plate's own compass, or restores one that's crossed off. Crossing off
// its last direction brings back all that its notes allow.
pub fn Board.cross_off(edit self, id: Int, direction: Direction) {
  spec before = old @sketch
  spec was = before.plates[id]
  spec is_last = every left in was.options { left == direction }
  claim @sketch.keeps_all_but(before, id) and @sketch.keeps_cells(before)
  claim every other: Direction {
    @sketch.plates[id].compass.has(other)
      == (is_last or was.compass.has(other) != (other == direction))
  }

  claim identical(@sketch.notes, before.notes) and identical(@drawn_borders, old @drawn_borders)

  plate = copy @sketch.plates[id]
  if plate.options.all(left => left == direction) {
    prove Direction.all.has(direction) and @sketch.notes.all_allow(plate.cells, plate.options[0])
    @sketch.allow_only(id, Direction.all)
  } else {
    @sketch.allow_only(id, toggled(plate.compass, direction))
  }
}

fn toggled(directions: [Direction], direction: Direction) -> List<Direction> {
  claim every other: Direction {
    result.has(other) == (directions.has(other) != (other == direction))
  }

  Direction.all.filter(other => directions.has(other) != (other == direction))
}

spec fn Board.keeps_all_but_note(self, before: Board, cell: Cell) -> Bool {
  identical(@sketch.plates, before.sketch.plates)
    and identical(@drawn_borders, before.drawn_borders)
    and @sketch.notes.keep_all_but(before.sketch.notes, cell)
}

// Choosing a bare cell's direction a second time leaves it no note.
pub fn Board.choose_note(edit self, cell: Cell, direction: Direction) {
  claim @keeps_all_but_note(old self, cell)
  claim if @sketch.puzzle.cells.has(cell) and @sketch.is_bare(cell) {
    every other: Direction {
      @sketch.notes.allow(cell, other)
        == (other == direction or (old @sketch).notes.at(cell) == [direction])
    }
  }

  is_chosen = @sketch.notes.at(cell) == [direction]
  @sketch.note(cell, Direction.all.filter(other => is_chosen or other == direction))
}

// Crosses a direction off a bare cell's note, or restores it. Crossing off the last leaves no note.
pub fn Board.cross_off_note(edit self, cell: Cell, direction: Direction) {
  spec before = old @sketch.notes
  spec is_last = every other: Direction { other == direction or not before.allow(cell, other) }
  claim @keeps_all_but_note(old self, cell)
  claim if @sketch.puzzle.cells.has(cell) and @sketch.is_bare(cell) {
    every other: Direction {
      @sketch.notes.allow(cell, other)
        == (is_last or before.allow(cell, other) != (other == direction))
    }
  }

  left = toggled(@sketch.notes.at(cell), direction)
  @sketch.note(cell, if left.is_empty() { Direction.all } else { left })
}

pub fn Board.is_border(self, edge: Edge) -> Bool {
  @drawn_borders.has(edge.normalized())
    or @sketch.full_owner(edge.near) != @sketch.full_owner(edge.far())
}

// The shore and the seams are given, so they can't be drawn or erased.
pub fn Board.can_draw_on(self, edge: Edge) -> Bool {
  @sketch.puzzle.is_inner(edge) and @sketch.puzzle.seam_at(edge) is none
}

// A plate loses whatever the new border cuts off from its number.
pub fn Board.draw_border(edit self, edge: Edge) {
  claim @sketch.keeps_choices(old @sketch)
  claim every other, before in old @sketch.plates {
    before.cells.has(edge.near) or identical(@sketch.plates[other], before)
  }

  claim every other: Edge {
    @drawn_borders.has(other) == ((old @drawn_borders).has(other) or other == edge.normalized())
  }

  @drawn_borders.add(edge.normalized())
  id = @sketch.owner(edge.near) else return
  plate = @sketch.plates[id]
  kept = flood([plate.clue.home], plate.clue.size, step => {
    plate.cells.has(step.far()) and not @drawn_borders.has(step.normalized())
  })

  if kept.size < plate.cells.size { @sketch.reshape(id, kept) }
}

// A finished plate that's opened up drains back to its number, and leaves the rest of its outline.
pub fn Board.erase_border(edit self, edge: Edge) {
  claim @sketch.keeps_choices(old @sketch)
  claim every other, before in old @sketch.plates {
    (before.is_full() and before.lies_beside(edge)) or identical(@sketch.plates[other], before)
  }

  claim not @drawn_borders.has(edge.normalized())
  claim every other in old @drawn_borders {
    @drawn_borders.has(other) or other == edge.normalized()
  }

  for cell in [edge.near, edge.far()] {
    id = @sketch.full_owner(cell) else continue
    outline = outer_edges(@sketch.plates[id].cells).map(outer => outer.normalized())
    if not outline.has(edge.normalized()) { continue }
    drawable = outline.filter(outer => @can_draw_on(outer))
    @drawn_borders.extend(drawable)
    @sketch.reshape(id, [])
  }

  @drawn_borders.swap_remove(edge.normalized())
}

pub fn Board.toggle_border(edit self, edge: Edge) {
  claim @sketch.keeps_choices(old @sketch)
  claim every id, before in old @sketch.plates {
    if before.is_full() and not before.lies_beside(edge) { identical(@sketch.plates[id], before) }
  }

  claim every other in old @drawn_borders {
    @drawn_borders.has(other) or other == edge.normalized()
  }

  if not @can_draw_on(edge) { return }
  if @is_border(edge) { @erase_border(edge) } else { @draw_border(edge) }
  @fill_fences()
}

// A plate that has changed was unfinished. It's now full, or has lost a cell to a plate that is.
spec fn only_fills(before: Sketch, after: Sketch) -> Bool {
  after.keeps_choices(before) and every id, plate in before.plates {
    if not identical(after.plates[id], plate) {
      not plate.is_full() and any filled in after.plates {
        filled.is_full() and any cell in plate.cells { filled.cells.has(cell) }
      }
    }
  }
}

// Fills each area that's fenced in round one number, if it's the right size. A plate that's filled
// may complete the fence round another.
pub fn Board.fill_fences(edit self) {
  claim only_fills(old @sketch, @sketch)
  claim identical(@drawn_borders, old @drawn_borders)

  for id in 0..@sketch.plates.size {
    @sketch = @with_fence_filled(id) else continue
    return @fill_fences()
  }
}

// The plates whose fences would fill, but for the notes inside them.
pub fn Board.blocked_fences(self) -> List<Int> {
  var unnoted = copy self
  for cell, _ in @sketch.notes.written { unnoted.sketch.rub_out(cell) }
  List.filled_by(@sketch.plates.size, id => id).filter(id => {
    unnoted.with_fence_filled(id) is not none and @with_fence_filled(id) is none
  })
}

fn Board.with_fence_filled(self, id: Int) -> Sketch? {
  claim if result is some(filled) { only_fills(@sketch, filled) }

  plate = @sketch.plates[id]
  if plate.is_full() { return none }
  area = flood([plate.clue.home], plate.clue.size, edge => {
    @can_draw_on(edge) and not @is_border(edge)
  })

  if area.size != plate.clue.size { return none }

  // A finished plate's outline is a border, so the flood never got into one.
  prove every at in 0..area.size { @sketch.full_owner(area[at]) is none }

  var sketch = @sketch
  for cell in area {
    invariant sketch.keeps_choices(@sketch)
    invariant every other, before in @sketch.plates {
      identical(sketch.plates[other], before) or any own in before.cells { area.has(own) }
    }

    sketch.release(cell)
  }

  sketch.reshape(id, area)
  proof pigeonhole(sketch.plates[id].cells, cell => cell, area)
  if sketch.plates[id].is_full() { sketch } else { none }
}
