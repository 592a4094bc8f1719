import ../rules/motion { Direction }
import ../rules/puzzle { Clue, Puzzle }
import ../rules/samples { at, blank, pond }
import ./random_play { played }

fn dragged(board: Board, tool: Tool, path: [(F64, F64)]) -> Drag {
  var drag = Drag(board, tool, Point { x: path[0].0, y: path[0].1 })
  for (x, y) in path[1..] { drag.move_to(Point { x, y }) }
  drag
}

fn strip() -> Board { Board { sketch: blank("3 . . . . 3") } }

test "a quick drag takes every cell on its way, and stops when the plate is full" {
  drag = dragged(strip(), :fill, [(0.5, 0.5), (4.5, 0.5)])
  expect drag.finish().sketch.plates[0].cells == [at(0, 0), at(1, 0), at(2, 0)]
  expect drag.refusal == :full
}

test "a drag may run from bare crust toward the number" {
  drag = dragged(strip(), :fill, [(3.5, 0.5), (5.5, 0.5)])
  expect drag.finish().sketch.plates[1].is_full()
}

test "a finger that trembles over an edge is still a tap" {
  drag = dragged(strip(), :fill, [(0.9, 0.5), (1.1, 0.5)])
  expect drag.is_tap and drag.finish() == strip()
}

test "a drag that comes back to where it began isn't a tap" {
  expect not dragged(strip(), :fill, [(0.5, 0.5), (1.5, 0.5), (0.5, 0.5)]).is_tap
}

test "clipping a cell's corner doesn't take it" {
  drag = dragged(Board { sketch: pond() }, :fill, [(0.5, 0.5), (1.1, 0.95), (0.5, 1.5)])
  expect drag.finish().sketch.plates[0].cells == [at(0, 0), at(0, 1)]
}

test "a drag along the grid draws borders, and the same drag erases them" {
  path = [(1.0, 1.0), (1.1, 1.9), (2.0, 2.1)]
  drawn = dragged(Board { sketch: pond() }, :border, path).finish()
  expect drawn.sketch.covered_count() == 9
  erased = dragged(drawn, :border, path).finish()
  expect erased == Board { sketch: pond() }
}

test "a drag that a seam stops says so, from either end and however far it goes on" {
  board = Board { sketch: blank("3o. . 3") }
  paths: List<List<(F64, F64)>> = [[(1.5, 0.5), (0.5, 0.5)], [(0.5, 0.5), (3.5, 0.5)]]
  expect paths.map(path => dragged(board, :fill, path).refusal) == [:across_a_seam, :across_a_seam]
}

test "going on over the plate's own cells doesn't hide the reason" {
  full = dragged(strip(), :fill, [(0.5, 0.5), (2.5, 0.5)]).finish()
  expect dragged(full, :fill, [(3.5, 0.5), (0.5, 0.5)]).refusal == :full
}

// What a plate first runs into, if it grows straight out from its number as far as `end`.
fn first_obstacle(puzzle: Puzzle, clue: Clue, side: Direction, end: Cell) -> Refusal? {
  var near = clue.home
  while near != end {
    far = near.step(side)
    if puzzle.clues.any(other => other.home == far) { return :taken }
    if puzzle.seam_at(Edge { near, side }) is not none { return :across_a_seam }
    if far.distance(clue.home) == clue.size { return :full }
    near = far
  }

  none
}

fn reason_given(board: Board, from: Cell, to: Cell) -> Refusal? {
  dragged(board, :fill, [from, to].map(cell => (center(cell).x, center(cell).y))).refusal
}

test "any straight drag names the first thing in its plate's way" (seed: u16, side: Direction) {
  board = played(seed, [])
  lake = board.sketch.puzzle
  for clue in lake.clues {
    var end = clue.home.step(side), is_bare = true
    while lake.cells.has(end) {
      obstacle = first_obstacle(lake, clue, side, end)
      expect reason_given(board, clue.home, end) == obstacle

      // A drag from bare crust belongs to the first plate that it meets.
      is_bare = is_bare and board.sketch.owner(end) is none
      if is_bare { expect reason_given(board, end, clue.home) == obstacle }
      end = end.step(side)
    }
  }
}
