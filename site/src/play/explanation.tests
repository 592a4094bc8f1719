import ../logic/lakes { Lake }
import ../logic/solver
import ../rules/samples { at, blank, solved_pond }
import ../rules/verdict
import ./board { Board }
import ./next_step

fn next_words(sketch: Sketch) -> List<Text> {
  told = of_hint(sketch, :step(next_step.find(sketch) else panic("there's no next step")))
  [told.title] + told.lines
}

expect next_words(blank("1o1")) == [
  "Plate A can't drift east",
  "The circled seam is separating. If plate A drifted east, the seam would be closing.",
]

test "a hint compares a plate's motion with what's known across the seam" {
  var sketch = blank("1x1")
  sketch.allow_only(0, [:north])
  expect next_words(sketch) == [
    "Plate B drifts west",
    "The circled seam is closing. If plate B drifted north, east or south, with plate A going north, the seam would be separating or slipping, or not there at all.",
  ]
}

test "a hint goes by the note across a seam" {
  var sketch = blank("1x. 2")
  sketch.note(at(1, 0), [:north])
  told = next_words(sketch)
  expect told[0] == "Plate A drifts east" and told[1].contains("with the noted cell going north")
}

test "plates that would move as one make no seam" {
  var sketch = blank("1=1")
  sketch.allow_only(0, [:north])
  sketch.allow_only(1, [:north, :south])
  expect next_words(sketch)[1].ends_with("with plate A going north, they would move as one.")
}

test "a hint explains the motion that keeps a plate out of a cell" {
  var sketch = blank("2 .o1\n\n. 2")
  sketch.allow_only(0, [:east])
  sketch.allow_only(1, [:north, :south])
  expect next_words(sketch) == [
    "The ringed cell drifts west",
    "The circled seam is separating. If the ringed cell drifted north, east or south, with plate B going north or south, the seam would be closing or slipping.",
    "So note row 1, column 2 as west.",
  ]
  sketch.note(at(1, 0), [:west])
  expect next_words(sketch) == [
    "Plate A takes the ringed cell",
    "Plate A can't take the crossed cell in row 1, column 2, whose note says west.",
    "Just one shape fits plate A.",
  ]
}

test "a hint shows the shapes that it speaks of" {
  sketch = blank("3 . . 3\n\n  . .")
  told = of_hint(sketch, :step(next_step.find(sketch) else panic("there's no next step")))
  expect told.lines == [
    "Plate A has to cover each dot, since no other plate can reach there.",
    "Just one shape fits plate A.",
  ]
  expect told.focus.dotted == [at(1, 1)] and told.focus.shapes == [[at(0, 0), at(1, 0), at(1, 1)]]
}

test "a false seam is explained by the motions that were chosen" {
  var sketch = solved_pond()
  sketch.allow_only(1, [:east])
  found = hint.find(Board { sketch }, solved_pond()) else panic("there's no hint")
  expect of_hint(sketch, found).lines == [
    "The circled seam is separating. If plate B drifted east, with plate C going south, the seam would be closing.",
    "Plate B doesn't drift east.",
  ]
}

test "a seam that a note makes false is explained from the note's side" {
  var sketch = samples.pond()
  sketch.note(at(1, 1), [:north])
  found = hint.find(Board { sketch }, solved_pond()) else panic("there's no hint")
  expect of_hint(sketch, found).lines == [
    "The circled seam is separating. If the noted cell drifted north, the seam would be closing.",
    "The note in row 2, column 2 says north, but that cell drifts another way.",
  ]
}

test "Nyiragongo 11's hints cite a note once against four plates, and never argue from two seams" {
  var board = Board(Lake.wild(:nyiragongo, 11).puzzle()), said = List<Text>()
  answer = solver.answer_to(board.sketch.puzzle)
  while hint.find(board, answer) is some(found) {
    told = of_hint(board.sketch, found)
    expect told.lines.count(line => line.contains("seam is")) <= 1 and told.focus.edges.size <= 1
    said.extend(told.lines.filter(line => line.contains("row 2, column 5")))
    found.apply(edit board)
  }

  expect verdict.is_solved(board.sketch)
  expect said == [
    "So note row 2, column 5 as north.",
    "Plates B and J can't take the crossed cell in row 2, column 5, whose note says north.",
    "Plates B, C, G and J can't take the ringed cell in row 2, column 5, whose note says north.",
  ]
}
