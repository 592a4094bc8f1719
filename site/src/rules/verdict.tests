import ./samples { at, pond, solved_pond }

fn standings(sketch: Sketch) -> List<Standing> {
  sketch.puzzle.seams.map(seam => standing(sketch, seam))
}

expect is_solved(solved_pond())
expect not is_solved(pond())
expect standings(pond()).all(found => found == :undecided)

test "a wrong direction breaks just the seams that it changes" {
  var sketch = solved_pond()
  sketch.allow_only(1, [:east])
  expect standings(sketch) == [:matched, :matched, :matched, :broken]
  expect not is_solved(sketch)
}

test "a lake isn't solved while a cell is bare or a direction is open" {
  var sketch = samples.blank("2 .")
  sketch.allow_only(0, [:east])
  expect not is_solved(sketch)
  sketch.extend(0, at(1, 0))
  expect is_solved(sketch)
  sketch.allow_only(0, [:east, :west])
  expect not is_solved(sketch)
}

test "plates may share a direction across a corner, but not across a side" {
  var sketch = samples.blank("1 1\n\n  1")
  sketch.allow_only(0, [:north])
  sketch.allow_only(1, [:east])
  sketch.allow_only(2, [:north])
  expect is_solved(sketch)
  sketch.allow_only(2, [:east])
  expect first_clash(sketch) == (1, 2)
  expect not is_solved(sketch)
}

test "a seam is broken once no remaining pair could make it, and notes never match it" {
  var sketch = samples.blank("2 .o. 2")
  seam = sketch.puzzle.seams[0]
  sketch.note(seam.edge.near, [:east])
  expect standing(sketch, seam) == :broken
  sketch.note(seam.edge.near, [:north, :south])
  expect standing(sketch, seam) == :undecided
  sketch.note(seam.edge.far(), [:north, :south, :west])
  expect standing(sketch, seam) == :broken
  sketch.note(seam.edge.near, [:west])
  sketch.note(seam.edge.far(), [:east])
  expect standing(sketch, seam) == :undecided and not is_solved(sketch)
  sketch.extend(0, seam.edge.near)
  expect standing(sketch, seam) == :undecided
  sketch.extend(1, seam.edge.far())
  expect standing(sketch, seam) == :matched and is_solved(sketch)
}
