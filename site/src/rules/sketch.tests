import ./samples { at, pond, solved_pond }

test "a plate is told why it can't have a cell" {
  var sketch = pond()
  expect sketch.extend(0, at(-1, 0)) == :off_the_lake
  expect sketch.extend(0, at(0, 2)) == :taken
  expect sketch.extend(0, at(1, 1)) == :apart
  expect sketch.extend(1, at(0, 1)) == :across_a_seam
  expect sketch == pond()
  expect sketch.extend(1, at(1, 2)) is none
  expect sketch.extend(1, at(1, 1)) == :full
}

test "a plate can't reach the far side of a seam by going round it" {
  var sketch = samples.blank("4x.\n\n. .")
  sketch.extend_over(0, [at(0, 1), at(1, 1)])
  expect sketch.extend(0, at(1, 0)) == :across_a_seam
}

test "releasing a cell drops whatever hung from it, and keeps the direction" {
  var sketch = solved_pond()
  sketch.release(at(2, 1))
  expect sketch.plates[2].cells == [at(2, 2)]
  expect sketch.plates[2].direction() == :south
}

test "a number's own cell can't be released" {
  var sketch = solved_pond()
  sketch.release(at(2, 2))
  expect sketch.plates[2].is_full()
}

test "ruling out three directions chooses the fourth, which can't be ruled out" {
  var sketch = pond()
  sketch.allow_only(0, [:west, :east])
  expect sketch.direction_at(at(0, 0)) is none
  sketch.allow_only(0, [:west, :west])
  sketch.allow_only(0, [])
  expect sketch.direction_at(at(0, 0)) == :west
}
