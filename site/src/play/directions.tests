import ../rules/samples { at, pond }

fn drifts(board: Board) -> List<Direction> { board.sketch.plates[0].options }

test "choosing and crossing off both undo themselves" {
  var board = Board { sketch: pond() }
  board.choose(0, :east)
  expect board.sketch.plates[0].options == [:east]
  board.choose(0, :east)
  board.cross_off(0, :south)
  expect board.sketch.plates[0].options == [:north, :east, :west]
  board.cross_off(0, :south)
  expect board.sketch == pond()
}

test "a note is chosen and crossed off as a plate's drift is, and four directions are no note" {
  var board = noted(Direction.all)
  blank = copy board
  board.choose_note(below, :south)
  expect board.sketch.notes.at(below) == [:south]
  if each(true, false) {
    board.cross_off_note(below, :south)
  } else {
    board.choose_note(below, :south)
  }

  expect board == blank
  board.cross_off_note(below, :east)
  expect board.sketch.notes.at(below) == [:north, :south, :west]
  board.cross_off_note(below, :east)
  expect board == blank and not board.sketch.notes.has(below)
}

test "only bare crust can be noted" {
  var board = noted([:south, :west])
  board.spread(0, below)
  before = copy board
  for cell in [below, at(2, 0), at(3, 0)] {
    board.choose_note(cell, :north)
    board.cross_off_note(cell, :west)
  }

  expect board == before
}

test "a plate goes by a note for as long as it has the cell" {
  var board = noted([:south, :west])
  board.cross_off(0, :west)
  board.spread(0, below)
  expect drifts(board) == [:south]
  match each("let go", "cut off", "taken") {
    "let go" => board.sketch.release(below)
    "cut off" => board.toggle_border(Edge { near: below, side: :north })
    else => for cell in [at(0, 1), at(1, 1), below] { board.spread(1, cell) }
  }

  expect board.sketch.notes.at(below) == [:south, :west]
  expect drifts(board) == [:north, :east, :south]
}

test "choosing a direction rubs out just the notes that forbid it" {
  var board = noted([:south], second: [:east, :south])
  board.choose_note(at(1, 1), :south)
  for cell in [below, beside] { board.spread(0, cell) }
  board.choose(0, :east)
  expect drifts(board) == [:east]
  expect [below, beside, at(1, 1)].map(cell => board.sketch.notes.has(cell)) == [false, true, true]
}

test "a direction that a note forces can be made the plate's own" {
  var board = noted([:south])
  board.spread(0, below)
  board.choose(0, :south)
  board.sketch.release(below)
  expect drifts(board) == [:south]
}

test "crossing off the last direction, or choosing it again, brings back all that the notes allow" {
  var board = noted([:south, :west])
  board.cross_off(0, :west)
  board.spread(0, below)
  if each(true, false) { board.cross_off(0, :south) } else { board.choose(0, :south) }
  expect drifts(board) == [:south, :west]
}

test "crossing off the last direction of a plate with no note under it brings back all four" {
  var board = noted([:south])
  board.choose(0, :east)
  board.cross_off(0, :east)
  expect drifts(board) == [:north, :east, :south, :west]
}

test "a direction that's crossed off while a note rules it out stays off without the note" {
  var board = noted([:south, :west])
  board.spread(0, below)
  board.cross_off(0, :north)
  expect drifts(board) == [:south, :west]
  board.sketch.release(below)
  expect drifts(board) == [:east, :south, :west]
}
