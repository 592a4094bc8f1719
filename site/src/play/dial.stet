// What a compass shows and what its arrows do, whether it's a plate's or a bare cell's.
import ../rules/grid { Cell }
import ../rules/motion { Direction }
import ../rules/puzzle { letter }
import ../rules/sketch { Sketch }
import ./board { Board }
import ./words

// What a compass sets the directions of.
pub type Subject = plate(Int) | note(Cell)

pub fn subject_at(sketch: Sketch, cell: Cell) -> Subject {
  :plate(sketch.owner(cell) else return :note(cell))
}

pub data Dial {
  middle: Cell,
  name: Text,
  letter: Text? = none,
  // The directions that haven't been crossed off here, and those of them that notes allow too.
  own: List<Direction>,
  left: List<Direction>,
  forbidden: List<Direction> = [],
}

// Returns none for a plate that this lake doesn't have.
pub fn Subject.dial(self, sketch: Sketch) -> Dial? {
  match self {
    :plate(id) => {
      plate = try sketch.plates.get(id)
      Dial {
        middle: plate.clue.home,
        name: "plate {letter(id)}",
        letter: Text(letter(id)),
        own: plate.compass,
        left: plate.options,
        forbidden: Direction.all.filter(
          direction => not sketch.notes.all_allow(plate.cells, direction)
        ),
      }
    }
    :note(cell) => {
      noted = sketch.notes.at(cell)
      Dial { middle: cell, name: words.place(cell), own: noted, left: noted }
    }
  }
}

pub fn Subject.steer(self, edit board: Board, direction: Direction, crosses_off: Bool) {
  match self {
    :plate(id) if crosses_off => board.cross_off(id, direction)
    :plate(id) => board.choose(id, direction)
    :note(cell) if crosses_off => board.cross_off_note(cell, direction)
    :note(cell) => board.choose_note(cell, direction)
  }
}
