import ../rules/samples { at, solved_pond }

test "a plate with room takes a cell from another, and a full one doesn't" {
  var board = Board { sketch: solved_pond() }
  expect board.spread(1, at(1, 1)) == :full
  expect sizes(board) == [3, 2, 4]
  board.sketch.release(at(1, 0))
  expect board.spread(0, at(1, 1)) is none
  expect sizes(board) == [3, 2, 3]
}

test "a number can't be taken" {
  var board = Board { sketch: samples.blank("2 1") }
  expect board.spread(0, at(1, 0)) == :taken
}

test "a plate is refused a cell whose note would leave it no direction" {
  var board = noted([:south], second: [:north, :east])
  board.spread(0, below)
  before = copy board
  expect board.spread(0, beside) == :against_note(beside) and board == before
}

test "a tap passes over a plate that the note keeps out, and only blames the note if that's why" {
  var board = Board { sketch: samples.blank("2 . 2\n\n  2") }
  cell = at(1, 0)
  board.choose_note(cell, :south)
  board.choose(0, :north)
  expect board.taker(cell, preferred: 0) == :kept_out_by_note(0)
  expect board.taker(cell) == :unclear
  board.choose(1, :east)
  expect board.taker(cell, preferred: 0) == :plate(2)
}
