// A lake that's partly worked out, whether by the player or by the solver.
import ./flooding { flood }
import ./grid { Cell, Edge }
import ./motion { Direction }
import ./notes { Notes }
import ./plate { Plate }
import ./puzzle { Puzzle }

pub type Sketch {
  pub readonly puzzle: Frozen<Puzzle>,
  pub readonly plates: List<Plate>,
  pub readonly notes: Notes,
}
  claim @plates.size == @puzzle.clues.size
  claim every id in 0..@plates.size { @plates[id].clue == @puzzle.clues[id] }
  // Plates stay on the lake, and never overlap.
  claim every plate in @plates {
    every cell in plate.cells { @puzzle.cells.has(cell) }
  }
  claim every id in 0..@plates.size {
    every other in 0..@plates.size {
      every cell in @plates[id].cells { id == other or not @plates[other].cells.has(cell) }
    }
  }
  // No plate lies on both sides of a seam, even by going round it.
  claim every plate in @plates {
    every a in plate.cells {
      every b in plate.cells { not @puzzle.has_seam_between(a, b) }
    }
  }
  // A plate has just the directions that its own compass and every note under it allow.
  claim every plate in @plates { plate.obeys(@notes) }
  claim every plate in @plates { not @notes.has(plate.clue.home) }

// For claims about what a move leaves alone.
pub spec fn Sketch.keeps_all_but(self, before: Sketch, id: Int) -> Bool {
  identical(@puzzle, before.puzzle) and every other in 0..@plates.size {
    other == id or identical(@plates[other], before.plates[other])
  }
}

// No note or compass has changed, so a plate's directions only have if it gained or lost a note.
pub spec fn Sketch.keeps_choices(self, before: Sketch) -> Bool {
  identical(@puzzle, before.puzzle)
    and identical(@notes, before.notes)
    and every id in 0..@plates.size { @plates[id].compass == before.plates[id].compass }
}

pub spec fn Sketch.keeps_cells(self, before: Sketch) -> Bool {
  identical(@puzzle, before.puzzle)
    and every id in 0..@plates.size { @plates[id].cells == before.plates[id].cells }
}

pub spec fn Sketch.is_blank(self) -> Bool {
  @notes.written.is_empty() and every plate in @plates {
    plate.cells.size == 1 and every direction: Direction { plate.options.has(direction) }
  }
}

// Each plate starts as just the cell that has its number.
pub fn Sketch.new(take puzzle: Puzzle) -> Sketch {
  require every later in 0..puzzle.clues.size {
    puzzle.cells.has(puzzle.clues[later].home)
      and every earlier in 0..later { puzzle.clues[earlier].home != puzzle.clues[later].home }
  }

  claim identical(result.puzzle, old puzzle) and result.is_blank()

  Sketch {
    puzzle: Frozen.of(puzzle),
    plates: puzzle.clues.map(clue => Plate(clue)),
    notes: Notes(),
  }
}

pub fn Sketch.owner(self, cell: Cell) -> Int? {
  claim (result is none) == @is_bare(cell)
  claim every id: Int {
    (result == id) == (0 <= id < @plates.size and @plates[id].cells.has(cell))
  }

  @plates.find_where(plate => plate.cells.has(cell))
}

// The cell's plate, if that has all its cells.
pub fn Sketch.full_owner(self, cell: Cell) -> Int? {
  @plates.find_where(plate => plate.is_full() and plate.cells.has(cell))
}

pub fn Sketch.covered_count(self) -> Int { @plates.sum(plate => plate.cells.size) }

pub fn Sketch.bare_cells(self) -> Set<Cell> {
  claim every cell: Cell {
    result.has(cell) == (@puzzle.cells.has(cell) and @is_bare(cell))
  }

  covered = Set.of(@plates.flat_map(plate => plate.cells))
  @puzzle.cells.filter(cell => not covered.has(cell))
}

// The directions in which a cell might be drifting. A bare cell goes by its note.
pub fn Sketch.options_at(self, cell: Cell) -> List<Direction> {
  claim every direction: Direction {
    result.has(direction)
      == (@notes.allow(cell, direction) and every plate in @plates {
        if plate.cells.has(cell) { plate.options.has(direction) }
      })
  }

  id = @owner(cell) else return @notes.at(cell)
  @plates[id].options
}

pub fn Sketch.direction_at(self, cell: Cell) -> Direction? { @plates[try @owner(cell)].direction() }

pub spec fn Sketch.is_bare(self, cell: Cell) -> Bool {
  every plate in @plates { not plate.cells.has(cell) }
}

// Whether the rules would let a plate have this cell, if no plate had it.
pub spec fn Sketch.may_take(self, id: Int, cell: Cell) -> Bool {
  plate = @plates.get(id) else return false
  @puzzle.cells.has(cell)
    and plate.cells.size < plate.clue.size
    and (any own in plate.cells { own.is_beside(cell) })
    and (any direction in plate.options { @notes.allow(cell, direction) })
    and every own in plate.cells { not @puzzle.has_seam_between(cell, own) }
}

// Why a plate can't have a cell.
pub type Refusal = off_the_lake | taken | apart | across_a_seam | full | against_note(Cell)

pub fn Sketch.refusal(self, id: Int, cell: Cell) -> Refusal? {
  claim (result is none) == (@is_bare(cell) and @may_take(id, cell))

  plate = @plates[id]
  if not @puzzle.cells.has(cell) { return :off_the_lake }
  if @owner(cell) is not none { return :taken }
  if not plate.touches(cell) { return :apart }
  for side in Direction.all {
    edge = Edge { near: cell, side }
    if plate.cells.has(edge.far()) and @puzzle.seam_at(edge) is not none { return :across_a_seam }
  }

  if plate.is_full() { return :full }
  if plate.suits(cell, @notes) { none } else { :against_note(cell) }
}

// Gives a plate a bare cell, or says why it can't have it.
pub fn Sketch.extend(edit self, id: Int, cell: Cell) -> ignorable Refusal? {
  claim (result is none) == ((old self).is_bare(cell) and (old self).may_take(id, cell))
  claim @keeps_all_but(old self, id) and @keeps_choices(old self)
  claim if result is none { @plates[id].cells == old @plates[id].cells + [cell] }
  claim if result is not none { identical(self, old self) }

  refusal = @refusal(id, cell)
  if refusal is none { @plates[id].add(cell, @notes) }
  refusal
}

// Gives a plate these cells, in whichever order joins them on. It skips any that are refused.
pub fn Sketch.extend_over(edit self, id: Int, cells: [Cell]) {
  claim @keeps_all_but(old self, id) and @keeps_choices(old self)
  claim every cell in old @plates[id].cells { @plates[id].cells.has(cell) }
  claim every cell in @plates[id].cells { cells.has(cell) or (old @plates[id].cells).has(cell) }

  for cell in flood(@plates[id].cells, cells.size, edge => cells.has(edge.far())) {
    @extend(id, cell)
  }
}

// Lays a plate out afresh, over those of the cells that join up with its number.
pub fn Sketch.reshape(edit self, id: Int, cells: [Cell]) {
  claim @keeps_all_but(old self, id) and @keeps_choices(old self)
  claim every cell in @plates[id].cells { cells.has(cell) or cell == @plates[id].clue.home }

  @plates[id].drain()
  @extend_over(id, cells)
}

// Bares a cell, and any others that were joined to their number only through it.
pub fn Sketch.release(edit self, cell: Cell) {
  claim @keeps_choices(old self)
  claim every id, before in old @plates { before.cells.has(cell) or identical(@plates[id], before) }
  claim every id, before in old @plates {
    every kept in @plates[id].cells {
      before.cells.has(kept) and (kept != cell or kept == before.clue.home)
    }
  }

  id = @owner(cell) else return
  @reshape(id, @plates[id].cells.filter(other => other != cell))
}

// Sets a plate's own compass, unless its notes would then leave it no direction.
pub fn Sketch.allow_only(edit self, id: Int, directions: [Direction]) {
  claim @keeps_all_but(old self, id) and @keeps_cells(old self) and identical(@notes, old @notes)
  claim if any left in directions { @notes.all_allow(@plates[id].cells, left) } {
    every direction: Direction {
      @plates[id].compass.has(direction) == directions.has(direction)
    }
  } else {
    identical(self, old self)
  }

  @plates[id].allow_only(directions, @notes)
}

// Crosses off those of a plate's directions that aren't among these. What only a note rules out
// stays on the compass, to come back if the note goes.
pub fn Sketch.narrow(edit self, id: Int, kept: [Direction]) {
  spec was = old @plates[id]
  claim @keeps_all_but(old self, id) and @keeps_cells(old self) and identical(@notes, old @notes)
  claim if any direction in kept { was.options.has(direction) } {
    every direction: Direction {
      @plates[id].options.has(direction) == (was.options.has(direction) and kept.has(direction))
    }
  }

  plate = @plates[id]
  left = plate.compass.filter(direction => kept.has(direction) or not plate.options.has(direction))
  @allow_only(id, left)
}

// Only a bare cell can be noted. Under a plate, a note can only be rubbed out.
pub fn Sketch.note(edit self, cell: Cell, directions: [Direction]) {
  claim identical(@puzzle, old @puzzle) and identical(@plates, old @plates)
  claim @notes.keep_all_but(old @notes, cell)
  claim if @puzzle.cells.has(cell) and @is_bare(cell) and not directions.is_empty() {
    every direction: Direction { @notes.allow(cell, direction) == directions.has(direction) }
  } else {
    identical(self, old self)
  }

  if @puzzle.cells.has(cell) and @owner(cell) is none { @notes.set(cell, directions) }
}

pub fn Sketch.rub_out(edit self, cell: Cell) {
  claim @keeps_cells(old self) and @notes.keep_all_but(old @notes, cell) and not @notes.has(cell)
  claim every id, before in old @plates { @plates[id].compass == before.compass }
  claim every id, before in old @plates { before.cells.has(cell) or identical(@plates[id], before) }

  owner = @owner(cell)
  @notes.set(cell, Direction.all)
  if owner is some(id) { @plates[id].regain(@notes) }
}

// Rubs out just those of the notes under a plate that forbid this direction.
pub fn Sketch.rub_out_against(edit self, id: Int, direction: Direction) {
  claim @keeps_all_but(old self, id) and @keeps_cells(old self)
  claim @notes.gave_way(old @notes, @plates[id].cells, direction)

  cells = copy @plates[id].cells
  for at, cell in cells {
    invariant @keeps_all_but(old self, id) and @keeps_cells(old self)
    invariant @notes.gave_way(old @notes, cells[..at], direction)

    if not @notes.allow(cell, direction) { @rub_out(cell) }
  }
}

// No move that lays out cells changes a compass or a note. So however a plate has gained and lost
// cells, once it has the same ones again, it has the same directions.
pub proof fn the_same_cells_leave_the_same_directions(before: Sketch, after: Sketch, id: Int) {
  require after.keeps_choices(before) and 0 <= id < before.plates.size
  require every cell: Cell {
    after.plates[id].cells.has(cell) == before.plates[id].cells.has(cell)
  }

  claim every direction: Direction {
    after.plates[id].options.has(direction) == before.plates[id].options.has(direction)
  }
}
