import ../logic/solver { Skill, expert, solve }
import ../rules/samples { at, blank }

test "a hint doesn't guess between two answers" {
  expect find(solve(blank("2 .\n\n. 2"), expert)) is none
}

test "a plate's motion keeps it away from a seam that it wouldn't suit" {
  var sketch = blank("2 .o1\n\n. 2")
  sketch.allow_only(0, [:east])
  sketch = solve(sketch, Skill { ..expert, uses_bars: false })
  first = find(sketch) else panic("there's no next step")
  expect first is :note(noting)
    and (noting.seam.edge.near, noting.left) == (at(1, 0), [:north, :south, :west])
  first.apply(edit sketch)
  expect find(sketch) is some(:grow(growth, bars))
    and (growth.plate, growth.cells) == (0, [at(0, 1)])
    and bars.map(bar => (bar.plate, bar.cell)) == [(0, at(1, 0))]
}

test "paring keeps the earliest reasons that are enough, even of one that's listed twice" {
  expect pared_down([1, 2, 1, 3], kept => kept.has(2) and kept.has(3)) == [2, 3]
  expect pared_down([1, 2, 1, 3], kept => kept.has(1) or kept.has(2)) == [1]
  expect pared_down([1, 2, 1, 3], kept => kept.has(4)) is none
}
