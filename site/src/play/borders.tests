import ../rules/samples { at, pond, solved_pond }

fn edge(x: Int, y: Int, side: Direction) -> Edge { Edge { near: at(x, y), side } }

test "a fence fills its plate, which may complete the next one's fence" {
  var board = Board { sketch: pond() }
  board.toggle_border(edge(1, 1, :west))
  expect sizes(board) == [3, 1, 1]
  board.toggle_border(edge(1, 1, :south))
  expect sizes(board) == [3, 2, 4]
}

test "a fence of the wrong size, or round two numbers, fills nothing" {
  var board = Board { sketch: samples.blank("3 2 . . .") }
  board.toggle_border(edge(each(2, 3), 0, :east))
  expect sizes(board) == [1, 1]
}

test "erasing a border opens the plates on both sides, and drawing it again closes them" {
  var board = Board { sketch: solved_pond() }
  board.toggle_border(edge(1, 1, :south))
  expect sizes(board) == [3, 1, 1]
  board.toggle_border(edge(1, 2, :north))
  expect sizes(board) == [3, 2, 4]
}

test "a border cuts a plate, and spreading across it heals it" {
  var board = Board { sketch: solved_pond() }
  board.toggle_border(edge(2, 0, :south))
  expect sizes(board) == [3, 2, 3]
  board.spread(2, at(2, 0))
  expect board.drawn_borders.is_empty()
}

test "the shore and the seams can't be drawn on" {
  var board = Board { sketch: pond() }
  board.toggle_border(edge(0, 0, :north))
  board.toggle_border(edge(2, 0, :west))
  expect board.drawn_borders.is_empty()
}

test "notes are only blamed for a fence that would fill without them" {
  var board = Board { sketch: samples.blank("2 .o3 .") }
  for id, cell in [at(1, 0), at(3, 0)] {
    board.choose(id, :north)
    board.choose_note(cell, :south)
  }

  before = copy board
  board.fill_fences()
  expect board == before and board.blocked_fences() == [0]
}
