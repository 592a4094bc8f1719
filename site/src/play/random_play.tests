// Boards that a player could have made, which several files' tests share.
import ../logic/generator { Recipe }
import ../logic/lakes
import ../logic/solver
import ../rules/grid { Edge }
import ../rules/motion { Direction }
import ./board { Board }
import ./what_fits { keep_what_fits }

pub type Move =
  | spread(plate: u8, from: u8, side: Direction)
  | release(cell: u8)
  | border(cell: u8, side: Direction)
  | choose(plate: u8, direction: Direction)
  | cross_off(plate: u8, direction: Direction)
  | choose_note(cell: u8, direction: Direction)
  | cross_off_note(cell: u8, direction: Direction)
  | keep_what_fits(seam: u8)
  // Left to chance, few notes would end up under a plate.
  | spread_over_note(plate: u8, from: u8, side: Direction, noted: (Direction, Direction))

fn Move.make(self, edit board: Board) {
  cells = board.sketch.puzzle.cells.keys()
  seams = copy board.sketch.puzzle.seams
  count = board.sketch.plates.size
  match self {
    :spread(plate, from, side) => {
      own = board.sketch.plates[plate % count].cells
      board.spread(plate % count, own[from % own.size].step(side))
    }
    :release(cell) => board.sketch.release(cells[cell % cells.size])
    :border(cell, side) => board.toggle_border(Edge { near: cells[cell % cells.size], side })
    :choose(plate, direction) => board.choose(plate % count, direction)
    :cross_off(plate, direction) => board.cross_off(plate % count, direction)
    :choose_note(cell, direction) => board.choose_note(cells[cell % cells.size], direction)
    :cross_off_note(cell, direction) => board.cross_off_note(cells[cell % cells.size], direction)
    :keep_what_fits(seam) => keep_what_fits(edit board.sketch, seams[seam % seams.size])
    :spread_over_note(plate, from, side, noted) => {
      own = board.sketch.plates[plate % count].cells
      cell = own[from % own.size].step(side)
      board.sketch.note(cell, [noted.0, noted.1])
      board.spread(plate % count, cell)
    }
  }
}

// A small lake that may need all of the solver's skill, after these moves.
pub fn played(seed: Int, moves: [Move]) -> Board {
  var board =
    Board(generator.generate(Recipe { ..lakes.recipe(:masaya), skill: solver.expert }, seed))
  for move in moves { move.make(edit board) }
  board
}
