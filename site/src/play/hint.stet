// Chooses what to tell a player who's stuck: a mistake to take back, or else the next deduction.
import ../rules/answer { bears_out_notes, completes, gives, is_answer }
import ../rules/grid { Cell, Edge }
import ../rules/motion { Direction }
import ../rules/puzzle { Seam }
import ../rules/sketch { Sketch }
import ../rules/verdict
import ./board { Board }
import ./next_step
import ./step { Step }

pub type Mistake =
  | stray_cell(plate: Int, cell: Cell)
  | lost_direction(plate: Int)
  | wrong_note(Cell)
  | stray_border(Edge)

// A rule that a mistake visibly breaks.
pub type Symptom = false_seam(Seam) | alike(plate: Int, neighbor: Int)

pub type Hint = mistake(Mistake, Symptom?) | step(Step)

spec fn Symptom.shows_on(self, sketch: Sketch) -> Bool {
  count = sketch.plates.size
  match self {
    :false_seam(seam) => sketch.puzzle.seams.has(seam) and verdict.standing(sketch, seam) == :broken
    :alike(id, other) => 0 <= id < count and 0 <= other < count and verdict.clash(sketch, id, other)
  }
}

// Whether the board has this, and the answer doesn't.
spec fn Mistake.is_real(self, board: Board, answer: Sketch) -> Bool {
  match self {
    :stray_cell(id, cell) => gives(board.sketch, id, cell) and not gives(answer, id, cell)
    :lost_direction(id) => board.sketch.plates.get(id) is some(plate)
      and answer.plates.get(id) is some(right)
      and every option in plate.options { right.direction() != option }
    :wrong_note(cell) => is_misnoted(board.sketch, answer, cell)
    :stray_border(edge) =>
      board.drawn_borders.has(edge) and answer.owner(edge.near) == answer.owner(edge.far())
  }
}

// `answer` is only used to find mistakes. A deduction comes from what's on the board.
pub fn find(board: Board, answer: Sketch) -> Hint? {
  claim if result is some(:mistake(mistake, _)) { mistake.is_real(board, answer) }
  claim if result is some(:mistake(_, some(seen))) { seen.shows_on(board.sketch) }
  claim if result is some(:step(step)) { step.is_grounded(board.sketch) }

  // A hint never builds on a mistake, and never leads into one.
  claim if result is some(:step(step)) and is_answer(answer, board.sketch.puzzle) {
    completes(answer, board.sketch) and step.holds_in(answer)
  }

  sketch = board.sketch
  symptom = first_symptom(sketch)
  suspects: List<Int> = match symptom {
    some(:false_seam(seam)) =>
      [seam.edge.near, seam.edge.far()].filter_map(cell => sketch.owner(cell))
    some(:alike(plate, neighbor)) => [plate, neighbor]
    none => List.filled_by(sketch.plates.size, id => id)
  }

  for id in suspects {
    if mistake_in(sketch, answer, id) is some(mistake) { return :mistake(mistake, symptom) }
  }

  if symptom is some(:false_seam(seam))
      and first_misnoted(sketch, answer, [seam.edge.near, seam.edge.far()]) is some(cell) {
    return :mistake(:wrong_note(cell), symptom)
  }

  prove if is_answer(answer, sketch.puzzle) {
    every id in suspects { is_right(sketch, answer, id) }
  }

  prove if is_answer(answer, sketch.puzzle) { symptom is none } by {
    if symptom is some(:false_seam(seam)) {
      prove if sketch.owner(seam.edge.near) is some(near) { suspects.has(near) }
      prove if sketch.owner(seam.edge.far()) is some(far) { suspects.has(far) }
      prove is_right_at(sketch, answer, seam.edge.near)
        and is_right_at(sketch, answer, seam.edge.far())
      a_false_seam_has_a_cause(sketch, answer, seam)
    }
  }

  prove if is_answer(answer, sketch.puzzle) {
    every id in 0..sketch.plates.size { suspects[id] == id and is_right(sketch, answer, id) }
  }

  if first_misnoted(sketch, answer, sketch.puzzle.cells.keys()) is some(cell) {
    return :mistake(:wrong_note(cell), none)
  }

  prove if is_answer(answer, sketch.puzzle) { bears_out_notes(answer, sketch) }

  for edge in board.drawn_borders {
    if answer.owner(edge.near) == answer.owner(edge.far()) {
      return :mistake(:stray_border(edge), none)
    }
  }

  :step(try next_step.find(sketch))
}

fn first_symptom(sketch: Sketch) -> Symptom? {
  claim if result is some(seen) { seen.shows_on(sketch) }

  // The fewer motions that a false seam has left, the plainer it is to see.
  plainest = sketch.puzzle.seams
    .filter(seam => verdict.standing(sketch, seam) == :broken)
    .min_by(
      seam => sketch.options_at(seam.edge.near).size + sketch.options_at(seam.edge.far()).size
    )
  if plainest is some(seam) { return :false_seam(seam) }

  (plate, neighbor) = try verdict.first_clash(sketch)
  :alike(plate, neighbor)
}

spec fn is_right(sketch: Sketch, answer: Sketch, id: Int) -> Bool {
  plate = sketch.plates.get(id) else return false
  right = answer.plates.get(id) else return false
  plate.options.has(right.options[0]) and every cell in plate.cells { right.cells.has(cell) }
}

// Whether the cell's true drift is still open.
spec fn is_right_at(sketch: Sketch, answer: Sketch, cell: Cell) -> Bool {
  every right in answer.plates {
    if right.cells.has(cell) { sketch.options_at(cell).has(right.options[0]) }
  }
}

// Two sides that are both right can't break the seam between them.
proof fn a_false_seam_has_a_cause(sketch: Sketch, answer: Sketch, seam: Seam) {
  require is_answer(answer, sketch.puzzle) and sketch.puzzle.seams.has(seam)
  claim if verdict.standing(sketch, seam) == :broken {
    not (is_right_at(sketch, answer, seam.edge.near)
      and is_right_at(sketch, answer, seam.edge.far()))
  }
}

// Whether the cell's note rules out its true drift.
spec fn is_misnoted(sketch: Sketch, answer: Sketch, cell: Cell) -> Bool {
  any right in answer.plates {
    right.cells.has(cell)
      and right.options.size == 1
      and not sketch.notes.allow(cell, right.options[0])
  }
}

fn first_misnoted(sketch: Sketch, answer: Sketch, cells: [Cell]) -> Cell? {
  claim if result is some(cell) { is_misnoted(sketch, answer, cell) and cells.has(cell) }
  claim if result is none {
    every cell in cells { not is_misnoted(sketch, answer, cell) }
  }

  cells.first_where(
    cell => answer.direction_at(cell) is some(drift) and not sketch.notes.allow(cell, drift)
  )
}

fn mistake_in(sketch: Sketch, answer: Sketch, id: Int) -> Mistake? {
  claim if is_answer(answer, sketch.puzzle) { (result is none) == is_right(sketch, answer, id) }

  plate = sketch.plates[id]
  if plate.cells.first_where(cell => answer.owner(cell) != id) is some(cell) {
    return :stray_cell(id, cell)
  }

  if first_misnoted(sketch, answer, plate.cells) is some(cell) { return :wrong_note(cell) }

  if plate.options.any(option => answer.plates[id].direction() == option) { return none }
  :lost_direction(id)
}

pub fn Hint.apply(self, edit board: Board) {
  spec before = old board.sketch
  claim match self {
    :mistake(:stray_cell(id, cell), _) => if gives(before, id, cell) {
      board.sketch.keeps_all_but(before, id)
    }
    :mistake(:lost_direction(id), _) => board.sketch.keeps_all_but(before, id)
    :mistake(:wrong_note(cell), _) => board.sketch.keeps_cells(before)
      and every id, plate in before.plates {
        plate.cells.has(cell) or identical(board.sketch.plates[id], plate)
      }
    :mistake(:stray_border(_), _) => identical(board.sketch, before)
    :step(step) => step.changes_no_more(before, board.sketch)
  }

  claim match self {
    :mistake(:wrong_note(cell), _) =>
      board.sketch.notes.keep_all_but(before.notes, cell) and not board.sketch.notes.has(cell)
    :step(:note(noting)) => board.sketch.notes.keep_all_but(before.notes, noting.seam.edge.near)
    else => identical(board.sketch.notes, before.notes)
  }

  claim every edge: Edge {
    board.drawn_borders.has(edge)
      == ((old board.drawn_borders).has(edge)
        and not (self is :mistake(:stray_border(stray), _) and stray == edge))
  }

  // A board that agreed with the answer still does after a sound step.
  claim if self is :step(step) {
    every answer: Sketch {
      if completes(answer, before) and step.holds_in(answer) { completes(answer, board.sketch) }
    }
  }

  match self {
    :mistake(:stray_cell(_, cell), _) => board.sketch.release(cell)
    :mistake(:lost_direction(id), _) => board.sketch.allow_only(id, Direction.all)
    :mistake(:wrong_note(cell), _) => board.sketch.rub_out(cell)
    :mistake(:stray_border(edge), _) => board.drawn_borders.swap_remove(edge)
    :step(step) => step.apply(edit board.sketch)
  }
}
