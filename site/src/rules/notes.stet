// What's been written down about how cells drift, whichever plates they turn out to be in.
import ./grid { Cell }
import ./motion { Direction }

pub type Notes { pub readonly written: Map<Cell, List<Direction>> = Map() }
  // A note always has a direction left, and four would be no note.
  claim every _, left in @written { 1 <= left.size < 4 }

pub fn Notes.new() -> Notes { Notes {} }

pub fn Notes.has(self, cell: Cell) -> Bool { @written.has(cell) }

pub fn Notes.allow(self, cell: Cell, direction: Direction) -> Bool {
  left = @written.get(cell) else return true
  left.has(direction)
}

pub fn Notes.all_allow(self, cells: [Cell], direction: Direction) -> Bool {
  cells.all(cell => @allow(cell, direction))
}

// The directions that are left for a cell, which is all four if it has no note.
pub fn Notes.at(self, cell: Cell) -> List<Direction> {
  claim every direction: Direction { result.has(direction) == @allow(cell, direction) }

  @written.get(cell) else return Direction.all
}

pub spec fn Notes.keep_all_but(self, before: Notes, cell: Cell) -> Bool {
  every other: Cell {
    other == cell or @written.get(other) == before.written.get(other)
  }
}

// Whether the notes on these cells that forbade the direction are gone, and the rest are as before.
pub spec fn Notes.gave_way(self, before: Notes, cells: [Cell], direction: Direction) -> Bool {
  every cell: Cell {
    if cells.has(cell) and not before.allow(cell, direction) {
      not @has(cell)
    } else {
      @written.get(cell) == before.written.get(cell)
    }
  }
}

// The last direction can't be ruled out, so this does nothing if none would be left.
pub fn Notes.set(edit self, cell: Cell, directions: [Direction]) {
  claim @keep_all_but(old self, cell)
  claim if directions.is_empty() { identical(self, old self) }
  claim if not directions.is_empty() {
    (every direction: Direction { @allow(cell, direction) == directions.has(direction) })
      and @has(cell) == any direction: Direction { not directions.has(direction) }
  }

  left = Direction.all.filter(direction => directions.has(direction))
  if left.is_empty() { return }
  if left.size == 4 { @written.swap_remove(cell) } else { @written[cell] = left }
}
