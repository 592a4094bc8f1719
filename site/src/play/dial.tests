import ../rules/samples { at, pond }

test "a cell's compass is its own note until a plate takes it, and then it's the plate's" {
  var board = Board { sketch: pond() }
  cell = at(1, 0)
  subject_at(board.sketch, cell).steer(edit board, :north, true)
  noted: List<Direction> = [:east, :south, :west]
  expect subject_at(board.sketch, cell).dial(board.sketch)
    == Dial { middle: cell, name: "row 1, column 2", own: noted, left: noted }

  board.spread(0, cell)
  subject_at(board.sketch, cell).steer(edit board, :east, true)
  expect subject_at(board.sketch, cell).dial(board.sketch) == Dial {
    middle: at(0, 0),
    name: "plate A",
    letter: "A",
    own: [:north, :south, :west],
    left: [:south, :west],
    forbidden: [:north],
  }
}
