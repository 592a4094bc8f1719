import ../rules/samples { at, blank, pond, solved_pond }
import ../rules/verdict

test "the pond is worked out to the answer that was found by hand" {
  answer = solve(pond(), expert)
  expect verdict.is_solved(answer)
  for cell in answer.puzzle.cells {
    expect answer.owner(cell) == solved_pond().owner(cell)
    expect answer.direction_at(cell) == solved_pond().direction_at(cell)
  }
}

test "the solver doesn't guess between two answers" {
  answer = solve(blank("2 .\n\n. 2"), expert)
  expect answer.covered_count() == 2
  expect solve(blank("1=1"), expert).plates.all(plate => plate.options == [:north, :south])
}

test "a neighbor's direction is ruled out" {
  var sketch = blank("1 1")
  sketch.allow_only(0, [:east])
  expect solve(sketch, expert).plates[1].options == [:north, :south, :west]
}

test "a plate keeps away from another that has its direction" {
  var sketch = blank("2 . 1\n\n. 2")
  sketch.allow_only(0, [:east])
  sketch.allow_only(1, [:east])
  expect solve(sketch, expert).owner(at(1, 0)) == 2
}

// These have one answer, two answers and none.
expect can_finish(pond().puzzle, expert)
expect not can_finish(blank("1=1").puzzle, expert)
expect not can_finish(blank("2o.").puzzle, expert)
