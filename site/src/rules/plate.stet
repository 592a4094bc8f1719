// One plate, as far as it's known. Its type keeps its cells connected, and the direction belongs
// to the plate and not to its cells, so they can't help sharing it.
import ./grid { Cell, Edge }
import ./motion { Direction }
import ./notes { Notes }
import ./puzzle { Clue }

pub type Plate {
  pub readonly clue: Clue,
  pub readonly cells: List<Cell>,
  // The directions that haven't been crossed off. To choose one is to cross off the rest.
  pub readonly compass: List<Direction>,
  // Those of them that the notes under the plate allow too.
  pub readonly options: List<Direction>,
}
  claim 1 <= @cells.size <= @clue.size and @cells[0] == @clue.home
  // Each cell touches an earlier one, so there's a path through the plate from any cell to its
  // home.
  claim every later in 1..@cells.size {
    any earlier in 0..later { @cells[earlier].is_beside(@cells[later]) }
  }
  claim every later in 1..@cells.size {
    every earlier in 0..later { @cells[earlier] != @cells[later] }
  }
  claim not @compass.is_empty() and not @options.is_empty()

pub fn Plate.new(clue: Clue) -> Plate {
  Plate { clue, cells: [clue.home], compass: Direction.all, options: Direction.all }
}

pub spec fn Plate.obeys(self, notes: Notes) -> Bool {
  every direction: Direction {
    @options.has(direction)
      == (@compass.has(direction) and every cell in @cells { notes.allow(cell, direction) })
  }
}

// How many more cells the plate needs.
pub fn Plate.shortfall(self) -> Int { @clue.size - @cells.size }

pub fn Plate.is_full(self) -> Bool { @cells.size == @clue.size }

pub fn Plate.direction(self) -> Direction? {
  if @options.size == 1 { @options[0] } else { none }
}

pub fn Plate.touches(self, cell: Cell) -> Bool { @cells.any(own => own.touches(cell)) }

pub fn Plate.borders(self, other: Plate) -> Bool { other.cells.any(cell => @touches(cell)) }

pub spec fn Plate.lies_beside(self, edge: Edge) -> Bool {
  any own in @cells { edge.near == own or edge.leads_to(own) }
}

// Whether the edge has this plate on one side, and the cell on the other.
pub spec fn Plate.faces(self, cell: Cell, edge: Edge) -> Bool {
  any own in @cells {
    (edge.near == own and edge.leads_to(cell)) or (edge.near == cell and edge.leads_to(own))
  }
}

pub fn Plate.can_add(self, cell: Cell) -> Bool {
  not @is_full() and not @cells.has(cell) and @touches(cell)
}

// Whether the cell's note would leave the plate a direction.
pub fn Plate.suits(self, cell: Cell, notes: Notes) -> Bool {
  @options.any(direction => notes.allow(cell, direction))
}

pub fn Plate.add(edit self, cell: Cell, notes: Notes) {
  proved require @can_add(cell) and @suits(cell, notes)

  @cells.push(cell)
  if notes.has(cell) {
    @options = @options.filter(direction => notes.allow(cell, direction))
  }
}

// A number's cell is never bare, so it has no note.
pub fn Plate.drain(edit self) {
  @cells = [@clue.home]
  @options = copy @compass
}

// The last direction can't be ruled out, so this does nothing if none would be left.
pub fn Plate.allow_only(edit self, directions: [Direction], notes: Notes) {
  compass = Direction.all.filter(direction => directions.has(direction))
  options = compass.filter(direction => notes.all_allow(@cells, direction))
  if options.is_empty() { return }
  @compass = compass
  @options = options
}

// Gives back the directions that only a note that's gone had ruled out.
pub fn Plate.regain(edit self, notes: Notes) {
  proved require @compass.has(@options[0]) and notes.all_allow(@cells, @options[0])
  claim @obeys(notes) and @clue == old @clue and @cells == old @cells and @compass == old @compass

  @options = @compass.filter(direction => notes.all_allow(@cells, direction))
}
