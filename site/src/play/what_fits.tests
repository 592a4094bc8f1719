import ../logic/lakes { Lake }
import ../rules/grid { Edge }
import ../rules/samples { at }
import ./board { Board }
import ./comparison { Comparison }
import ./random_play { Move, played }

// In the third lesson, this is just below A's number, and across a closing seam from C's.
const between = at(2, 1)
const closing = Seam { edge: Edge { near: between, side: :south }, kind: :closing }

fn third_lesson() -> Sketch { Sketch(Lake.lesson(3).puzzle()) }

test "a note under a plate stays, and what only it ruled out comes back with the cell let go" {
  var sketch = third_lesson()
  sketch.note(between, [:north, :south])
  sketch.extend(0, between)
  keep_what_fits(edit sketch, closing)
  expect sketch.plates[0].options == [:south] and sketch.notes.at(between) == [:north, :south]
  sketch.release(between)
  expect sketch.plates[0].options == [:east, :south, :west]
}

test "a seam with no lit pair has nothing to keep" {
  var sketch = third_lesson()
  sketch.note(between, [:north])
  if each(false, true) { sketch.extend(0, between) }
  before = copy sketch
  keep_what_fits(edit sketch, closing)
  expect sketch == before and not can_keep_what_fits(before, closing)
}

// Reads the chart as a player would, and crosses off each row and column that has nothing lit.
fn copy_by_hand(edit board: Board, seam: Seam) {
  chart = Comparison(board.sketch, seam)
  if chart.fitting_pairs() == 0 { return }
  for near in chart.near.options {
    if chart.far.options.any(far => chart.outcome(near, far).fits) { continue }
    cross_off_by_hand(edit board, seam.edge.near, near)
  }

  for far in chart.far.options {
    if chart.near.options.any(near => chart.outcome(near, far).fits) { continue }
    cross_off_by_hand(edit board, seam.edge.far(), far)
  }
}

fn cross_off_by_hand(edit board: Board, cell: Cell, direction: Direction) {
  id = board.sketch.owner(cell) else return board.cross_off_note(cell, direction)
  board.cross_off(id, direction)
}

test "Keep what fits does just what copying the chart by hand would" (
  seed: u16,
  moves: List<Move>,
) {
  board = played(seed, moves)
  for seam in board.sketch.puzzle.seams {
    var kept = copy board, by_hand = copy board
    keep_what_fits(edit kept.sketch, seam)
    copy_by_hand(edit by_hand, seam)
    expect kept == by_hand
    expect can_keep_what_fits(board.sketch, seam) == (by_hand != board)
  }
}
