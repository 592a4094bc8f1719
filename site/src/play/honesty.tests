// Follows hints to the end of a lake, and checks what each one shows and says by brute force.
import ../logic/brute_force
import ../logic/deduction { Bar, Growth }
import ../logic/lakes { Lake, Volcano }
import ../logic/solver
import ../rules/grid { Cell }
import ../rules/puzzle { letter }
import ../rules/sketch { Sketch }
import ./board { Board }
import ./explanation { Explanation }
import ./hint
import ./random_play { Move, played }

fn open_shapes(sketch: Sketch, id: Int, bars: [Bar]) -> List<List<Cell>> {
  barred = bars.filter(bar => bar.plate == id).map(bar => bar.cell)
  brute_force.all_shapes(sketch.puzzle, sketch.puzzle.clues[id]).filter(shape => {
    sketch.plates[id].cells.all(cell => shape.has(cell))
      and shape.all(cell => (sketch.owner(cell) else id) == id and not barred.has(cell))
  })
}

fn expect_true_growth(sketch: Sketch, growth: Growth, bars: [Bar], told: Explanation) {
  focus = told.focus
  out_of_reach = if focus.shapes.is_empty() { focus.ringed } else { focus.dotted }
  for other, clue in sketch.puzzle.clues {
    is_close = out_of_reach.any(cell => cell.distance(clue.home) < clue.size)
    if other == growth.plate or not is_close { continue }
    expect open_shapes(sketch, other, bars)
      .all(shape => not shape.any(cell => out_of_reach.has(cell)))
  }

  if focus.shapes.is_empty() {
    expect told.lines.last()?.starts_with("No other plate can reach the ringed") == true
    return
  }

  fitting =
    open_shapes(sketch, growth.plate, bars).filter(shape => focus.dotted.all(dot => shape.has(dot)))
  shown = focus.shapes.map(shape => shape.sorted_by(cell => (cell.y, cell.x)))
  expect Set.of(shown) == Set.of(fitting) and shown.size == fitting.size
  expect fitting.all(shape => focus.ringed.all(cell => shape.has(cell)))
  count = if fitting.size == 1 { "Just one shape fits" } else { "Only {fitting.size} shapes fit" }
  expect told.lines.last()?.starts_with("{count} plate {letter(growth.plate)}") == true
}

fn expect_true_hints(take board: Board) {
  answer = solver.solve(Sketch(board.sketch.puzzle), solver.expert)
  while hint.find(board, answer) is some(found) {
    told = explanation.of_hint(board.sketch, found)
    if found is :step(:grow(growth, bars)) { expect_true_growth(board.sketch, growth, bars, told) }
    found.apply(edit board)
  }
}

test "every hint is true, whatever the player has done" (seed: u16, moves: List<Move>) {
  set_time_limit(120s)
  expect_true_hints(played(seed, moves))
}

test "so is every hint for a lake at each volcano" {
  set_time_limit(120s)
  expect_true_hints(Board(Lake.wild(each(Volcano.all), each(1..=2)).puzzle()))
}
