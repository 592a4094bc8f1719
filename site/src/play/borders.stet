// Drawing and erasing borders, and filling the fences that they make. A border is one edge, which
// was drawn or lies along a finished plate. A fence is a whole ring of borders, seams and shore.
part of board

pub fn Board.is_border(self, edge: Edge) -> Bool {
  @drawn_borders.has(edge.normalized())
    or @sketch.full_owner(edge.near) != @sketch.full_owner(edge.far())
}

// The shore and the seams are given, so they can't be drawn or erased.
pub fn Board.can_draw_on(self, edge: Edge) -> Bool {
  @sketch.puzzle.is_inner(edge) and @sketch.puzzle.seam_at(edge) is none
}

// A plate loses whatever the new border cuts off from its number.
pub fn Board.draw_border(edit self, edge: Edge) {
  claim @sketch.keeps_choices(old @sketch)
  claim every other, before in old @sketch.plates {
    before.cells.has(edge.near) or identical(@sketch.plates[other], before)
  }

  claim every other: Edge {
    @drawn_borders.has(other) == ((old @drawn_borders).has(other) or other == edge.normalized())
  }

  @drawn_borders.add(edge.normalized())
  id = @sketch.owner(edge.near) else return
  plate = @sketch.plates[id]
  kept = flood([plate.clue.home], plate.clue.size, step => {
    plate.cells.has(step.far()) and not @drawn_borders.has(step.normalized())
  })

  if kept.size < plate.cells.size { @sketch.reshape(id, kept) }
}

// A finished plate that's opened up drains back to its number, and leaves the rest of its outline.
pub fn Board.erase_border(edit self, edge: Edge) {
  claim @sketch.keeps_choices(old @sketch)
  claim every other, before in old @sketch.plates {
    (before.is_full() and before.lies_beside(edge)) or identical(@sketch.plates[other], before)
  }

  claim not @drawn_borders.has(edge.normalized())
  claim every other in old @drawn_borders {
    @drawn_borders.has(other) or other == edge.normalized()
  }

  for cell in [edge.near, edge.far()] {
    id = @sketch.full_owner(cell) else continue
    outline = outer_edges(@sketch.plates[id].cells).map(outer => outer.normalized())
    if not outline.has(edge.normalized()) { continue }
    drawable = outline.filter(outer => @can_draw_on(outer))
    @drawn_borders.extend(drawable)
    @sketch.reshape(id, [])
  }

  @drawn_borders.swap_remove(edge.normalized())
}

pub fn Board.toggle_border(edit self, edge: Edge) {
  claim @sketch.keeps_choices(old @sketch)
  claim every id, before in old @sketch.plates {
    if before.is_full() and not before.lies_beside(edge) { identical(@sketch.plates[id], before) }
  }

  claim every other in old @drawn_borders {
    @drawn_borders.has(other) or other == edge.normalized()
  }

  if not @can_draw_on(edge) { return }
  if @is_border(edge) { @erase_border(edge) } else { @draw_border(edge) }
  @fill_fences()
}

// A plate that has changed was unfinished. It's now full, or has lost a cell to a plate that is.
spec fn only_fills(before: Sketch, after: Sketch) -> Bool {
  after.keeps_choices(before) and every id, plate in before.plates {
    if not identical(after.plates[id], plate) {
      not plate.is_full() and any filled in after.plates {
        filled.is_full() and any cell in plate.cells { filled.cells.has(cell) }
      }
    }
  }
}

// Fills each area that's fenced in round one number, if it's the right size. A plate that's filled
// may complete the fence round another.
pub fn Board.fill_fences(edit self) {
  claim only_fills(old @sketch, @sketch)
  claim identical(@drawn_borders, old @drawn_borders)

  for id in 0..@sketch.plates.size {
    @sketch = @with_fence_filled(id) else continue
    return @fill_fences()
  }
}

// The plates whose fences would fill, but for the notes inside them.
pub fn Board.blocked_fences(self) -> List<Int> {
  var unnoted = copy self
  for cell, _ in @sketch.notes.written { unnoted.sketch.rub_out(cell) }
  List.filled_by(@sketch.plates.size, id => id).filter(id => {
    unnoted.with_fence_filled(id) is not none and @with_fence_filled(id) is none
  })
}

fn Board.with_fence_filled(self, id: Int) -> Sketch? {
  claim if result is some(filled) { only_fills(@sketch, filled) }

  plate = @sketch.plates[id]
  if plate.is_full() { return none }
  area = flood([plate.clue.home], plate.clue.size, edge => {
    @can_draw_on(edge) and not @is_border(edge)
  })

  if area.size != plate.clue.size { return none }

  // A finished plate's outline is a border, so the flood never got into one.
  prove every at in 0..area.size { @sketch.full_owner(area[at]) is none }

  var sketch = @sketch
  for cell in area {
    invariant sketch.keeps_choices(@sketch)
    invariant every other, before in @sketch.plates {
      identical(sketch.plates[other], before) or any own in before.cells { area.has(own) }
    }

    sketch.release(cell)
  }

  sketch.reshape(id, area)
  proof pigeonhole(sketch.plates[id].cells, cell => cell, area)
  if sketch.plates[id].is_full() { sketch } else { none }
}
