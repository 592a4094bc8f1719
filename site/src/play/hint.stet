// Chooses what to tell a player who's stuck: a mistake to take back, or else the next deduction.
import ../logic/deduction { Deduction }
import ../logic/solver
import ../rules/grid { Cell, Edge }
import ../rules/motion { Direction }
import ../rules/puzzle { Seam }
import ../rules/sketch { Sketch }
import ../rules/verdict
import ./board { Board }

pub type Mistake =
  | stray_cell(plate: Int, cell: Cell)
  | lost_direction(plate: Int)
  | stray_border(Edge)

// A rule that a mistake visibly breaks.
pub type Symptom = false_seam(Seam) | alike(plate: Int, neighbor: Int)

pub type Hint = mistake(Mistake, Symptom?) | step(Deduction)

// `answer` is only used to find mistakes. A deduction comes from what's on the board.
pub fn find(board: Board, answer: Sketch) -> Hint? {
  sketch = board.sketch
  symptom = first_symptom(sketch)
  suspects: List<Int> = match symptom {
    some(:false_seam(seam)) =>
      [seam.edge.near, seam.edge.far()].filter_map(cell => sketch.owner(cell))
    some(:alike(plate, neighbor)) => [plate, neighbor]
    none => List.filled_by(sketch.plates.size, id => id)
  }

  for id in suspects {
    if mistake_in(sketch, answer, id) is some(mistake) { return :mistake(mistake, symptom) }
  }

  for edge in board.cracks {
    if answer.owner(edge.near) == answer.owner(edge.far()) {
      return :mistake(:stray_border(edge), none)
    }
  }

  :step(try solver.next_step(sketch))
}

fn first_symptom(sketch: Sketch) -> Symptom? {
  for seam in sketch.puzzle.seams {
    if verdict.standing(sketch, seam) == :broken { return :false_seam(seam) }
  }

  (plate, neighbor) = try verdict.first_clash(sketch)
  :alike(plate, neighbor)
}

fn mistake_in(sketch: Sketch, answer: Sketch, id: Int) -> Mistake? {
  plate = sketch.plates[id]
  if plate.cells.first_where(cell => answer.owner(cell) != id) is some(cell) {
    return :stray_cell(id, cell)
  }

  if plate.options.any(option => answer.plates[id].direction() == option) { return none }
  :lost_direction(id)
}

pub fn Hint.apply(self, edit board: Board) {
  match self {
    :mistake(:stray_cell(_, cell), _) => board.sketch.release(cell)
    :mistake(:lost_direction(id), _) => board.sketch.allow_only(id, Direction.all)
    :mistake(:stray_border(edge), _) => board.cracks.swap_remove(edge)
    :step(deduction) => deduction.apply(edit board.sketch)
  }
}
