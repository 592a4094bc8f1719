// Links and saved drafts name a lake by its number, and a draft names a plate by its position. So a
// change that moves a cell, a number or a seam of any lake should be a choice.
import codec
import sha256
import ../rules/grid { Cell, Edge }
import ../rules/motion { SeamKind }
import ../rules/puzzle { Puzzle }
import ./lakes { Lake, Volcano }

table seam_mark(kind: SeamKind?) -> Str {
  some(:separating) => "o"
  some(:closing)    => "x"
  some(:slipping)   => "="
  none              => " "
}

fn cell_mark(puzzle: Puzzle, cell: Cell) -> Text {
  if puzzle.clues.first_where(clue => clue.home == cell) is some(clue) { return "{clue.size}" }
  if puzzle.cells.has(cell) { "." } else { " " }
}

// Draws a lake as `from_picture` reads it, and makes sure that the picture leaves nothing out.
fn picture(lake: Lake) -> Text {
  drawn = lake.puzzle()
  var lines = List<Text>()
  for y in 0..drawn.rows() {
    var row = "", below = ""
    for x in 0..drawn.columns() {
      near = Cell { x, y }
      row.add(cell_mark(drawn, near))
      row.add(seam_mark(drawn.seam_at(Edge { near, side: :east })?.kind))
      below.add("{seam_mark(drawn.seam_at(Edge { near, side: :south })?.kind)} ")
    }

    lines.extend([Text(row.trim_end()), Text(below.trim_end())])
  }

  text = Text(lines.join("\n").trim_end())
  reread = puzzle.from_picture(text)
  expect reread.cells == drawn.cells and reread.clues == drawn.clues
  expect Set.of(reread.seams) == Set.of(drawn.seams) and reread.seams.size == drawn.seams.size
  text
}

expect picture(:lesson(1)) == """
    . 5=.
      o
  . . . .

  . . 5
  """

expect picture(:lesson(2)) == """
    . . .
      =
  3 . .x4
        o
    3 . .
  """

expect picture(:lesson(3)) == """
  . . 4
    o
  . . . .
      x
  5 .o5 .
  =
  . . .
  """

expect picture(:wild(:erebus, 1)) == """
    . 5 .
        =
  4x. . . 3
        o
  . . .x4 .

    . . .
  """

expect picture(:wild(:masaya, 1)) == """
    . 4 . 3

  . . . . . .
  o     =
  3o. . . 3 4
      o
  . . . 5 .=.

    4 . . .
  """

expect picture(:wild(:ambrym, 1)) == """
    . . 6 . 5

  .o. . . . . .
          o o
  . . 4 .o. 4 .
    x x o
  5 . . .x5 . .
    x       x
  . 3 . .=.=. .

    . 3 .x3 .
  """

expect picture(:wild(:kilauea, 1)) == """
    3 . .o. . .
    o     o
  . . . . . 5=. .

  7 . 5 . . . . 4
              x
  . . . . . . . .
        o o
  . . . 7 . . 7 .
    x x     =
  . 6 .o. .x4 . .
    =       o
    . . 4x. . .
  """

expect picture(:wild(:nyiragongo, 1)) == """
      7 . 6o. .

    . .x. .o. 6o.
    x         o
  . .=. . .o. . . .
        o
  5 . . . 5 .o7 . .
      x
  . 3 .o. . . . . .
              o
  . . . . . .o. .x6
          x
    .o. 7 .=. . . .
          o
      . . . 7 .o3
  """

fn fingerprint(volcano: Volcano) -> Text {
  numbers = List.filled_by(24, index => index + 1) + [1000, 999_999_999]
  pictures = numbers.map(number => picture(:wild(volcano, number)))
  codec.hex(sha256.sha256(pictures.join("\n-\n"))[..8])
}

table published(volcano: Volcano) -> Str {
  :erebus     => "5bef75159ef58fa3"
  :masaya     => "f3a8eb02bd7bf9e1"
  :ambrym     => "d2de717cfa16e398"
  :kilauea    => "b2e5a5e0a0a5c730"
  :nyiragongo => "aec505a518b4c2fa"
}

test "each volcano's first three rows of lakes, and two far ones, stay as they were published" {
  set_time_limit(120s)  // It generates 26 lakes in a run.
  volcano = each(Volcano.all)
  expect fingerprint(volcano) == published(volcano)
}
