import ../logic/lakes { Lake, Volcano }
import ../logic/solver
import ../rules/samples { at, pond, solved_pond }
import ./random_play { Move, played }

// Follows hints to the end. Once the mistakes are gone, no hint may lead to another. Each note
// that's offered has to be cited by the next step that isn't a note.
fn expect_hints_to_finish(take board: Board) {
  answer = solver.solve(Sketch(board.sketch.puzzle), solver.expert)
  var is_deducing = false, uncited = List<Cell>()
  while find(board, answer) is some(hint) {
    expect hint is :step(_) or not is_deducing
    is_deducing = hint is :step(_)
    if hint is :step(:note(noting)) {
      uncited.push(noting.seam.edge.near)
    } else {
      expect uncited.all(cell => cites(hint, cell))
      uncited.clear()
    }

    before = copy board
    hint.apply(edit board)
    expect board != before
  }

  expect verdict.is_solved(board.sketch)
}

fn cites(hint: Hint, noted: Cell) -> Bool {
  match hint {
    :step(:grow(_, bars)) => bars.any(bar => bar.obstacle == :note and bar.cell == noted)
    :step(:narrow(narrowing)) => narrowing.contact is :seam(seam) and seam.edge.far() == noted
    else => false
  }
}

test "hints lead to the answer, whatever the player has done" (seed: u16, moves: List<Move>) {
  expect_hints_to_finish(played(seed, moves))
}

test "hints alone finish a lake at every volcano" {
  expect_hints_to_finish(Board(Lake.wild(each(Volcano.all), each(1..=6)).puzzle()))
}

test "no note is left unused, even where one note opens another way on" {
  expect_hints_to_finish(Board(Lake.wild(:nyiragongo, each(16, 50)).puzzle()))
}

test "hints finish a lake with any notes at all on its cells" (
  seed: u16,
  notes: List<List<Direction>>,
) {
  var board = played(seed, [])
  for index, cell in board.sketch.bare_cells().keys() {
    if not notes.is_empty() { board.sketch.note(cell, notes[index % notes.size]) }
  }

  expect_hints_to_finish(board)
}

test "a false seam is traced to a mistake in one of its own plates" {
  var sketch = solved_pond()
  sketch.allow_only(0, [:east, :west])
  sketch.allow_only(1, [:east])
  expect find(Board { sketch }, solved_pond())
    == :mistake(:lost_direction(1), :false_seam(sketch.puzzle.seams[3]))
}

test "a mistake is pointed out before it has broken any rule" {
  var board = Board { sketch: pond() }
  for cell in [at(0, 1), at(1, 1)] { expect board.spread(0, cell) is none }
  expect find(board, solved_pond()) == :mistake(:stray_cell(0, at(1, 1)), none)
}

test "a border through the middle of a plate is pointed out as a mistake" {
  var board = Board { sketch: pond() }
  edge = Edge { near: at(0, 0), side: :east }
  board.toggle_border(edge)
  expect find(board, solved_pond()) == :mistake(:stray_border(edge), none)
}

test "a wrong note is a mistake, bare or under its plate, and only the note is taken back" {
  var board = Board(Lake.lesson(3).puzzle())
  var unnoted = copy board
  board.choose_note(at(2, 1), :west)
  if each(false, true) {
    board.spread(0, at(2, 1))
    unnoted.spread(0, at(2, 1))
    expect board.sketch.plates[0].options == [:west]
  }

  found = find(board, solver.answer_to(board.sketch.puzzle)) else panic("there's no hint")
  expect found == :mistake(:wrong_note(at(2, 1)), none)
  found.apply(edit board)
  expect board == unnoted
}
