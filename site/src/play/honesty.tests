// Checks what hints show and say against brute force, and against seams that are measured.
import ../logic/brute_force
import ../logic/deduction { Growth, Narrowing }
import ../logic/lakes { Lake, Volcano }
import ../logic/solver
import ../rules/grid { Cell, Edge }
import ../rules/motion { Direction, SeamKind }
import ../rules/puzzle { Seam, letter }
import ../rules/sketch { Sketch }
import ./board { Board }
import ./comparison { Bank, Comparison }
import ./explanation { Explanation }
import ./hint
import ./random_play { Move, played }
import ./step { CitedBar, Noting }

fn open_shapes(sketch: Sketch, id: Int, bars: [CitedBar]) -> List<List<Cell>> {
  barred = bars.filter(bar => bar.plate == id).map(bar => bar.cell)
  brute_force.all_shapes(sketch.puzzle, sketch.puzzle.clues[id]).filter(shape => {
    sketch.plates[id].cells.all(cell => shape.has(cell))
      and shape.all(cell => (sketch.owner(cell) else id) == id and not barred.has(cell))
  })
}

fn expect_true_growth(sketch: Sketch, growth: Growth, bars: [CitedBar], told: Explanation) {
  focus = told.focus
  out_of_reach = if focus.shapes.is_empty() { focus.ringed } else { focus.dotted }
  for other, clue in sketch.puzzle.clues {
    is_close = out_of_reach.any(cell => cell.distance(clue.home) < clue.size)
    if other == growth.plate or not is_close { continue }
    expect open_shapes(sketch, other, bars)
      .all(shape => not shape.any(cell => out_of_reach.has(cell)))
  }

  if focus.shapes.is_empty() {
    expect told.lines.last()?.starts_with("No other plate can reach the ringed") == true
    return
  }

  fitting =
    open_shapes(sketch, growth.plate, bars).filter(shape => focus.dotted.all(dot => shape.has(dot)))
  shown = focus.shapes.map(shape => shape.sorted_by(cell => (cell.y, cell.x)))
  expect Set.of(shown) == Set.of(fitting) and shown.size == fitting.size
  expect fitting.all(shape => focus.ringed.all(cell => shape.has(cell)))
  count = if fitting.size == 1 { "Just one shape fits" } else { "Only {fitting.size} shapes fit" }
  expect told.lines.last()?.starts_with("{count} plate {letter(growth.plate)}") == true
}

fn directions_in(words: Str) -> List<Direction> {
  Direction.all.filter(direction => words.contains(direction.name))
}

fn name_of(bank: Bank) -> Text {
  id = bank.plate
    else return if bank.options == Direction.all { "bare crust" } else { "the noted cell" }
  "plate {letter(id)}"
}

// Takes apart a sentence such as "If plate A drifted east, with plate B going north, the seam
// would be closing."
fn expect_true_supposition(sentence: Str, edge: Edge, near: Bank, far: Bank) {
  (condition, some(upshot)) = sentence.cut_text(", the") else panic("there's no upshot")
  (mine, theirs) = condition.cut_text(", with ")
  expect mine.starts_with("If {name_of(near)} drifted ")
  expect directions_in(mine) == near.options
  expect (theirs is none) == (far.options.size == 4)
  if theirs is some(words) {
    expect directions_in(words) == far.options
    name: Text = if near.plate == far.plate { "the one across the seam" } else { name_of(far) }

    expect words.starts_with("{name} going ")
  }

  made = near.options.flat_map(own => {
    far.options
      .filter(other => other != own)
      .map(other => brute_force.measured_kind(edge, own, other))
  })

  expect SeamKind.all.all(kind => upshot.contains(kind.name) == made.has(kind))
  expect upshot.contains("move as one") == made.is_empty()
  has_no_seam = near.options.any(own => far.options == [own])
  expect upshot.contains("not there at all") == (has_no_seam and not made.is_empty())
}

fn some_directions(bits: Int) -> List<Direction> {
  Direction.all.filter(direction => ((bits >> Int(direction)) & 1) == 1)
}

test "a supposition names just the kinds that its motions make, for any motions on any side" {
  edge = Edge { near: Cell { x: 0, y: 0 }, side: each(Direction.all) }
  near = Bank { plate: 0, options: some_directions(each(1..16)) }
  far = Bank { plate: 1, options: some_directions(each(1..16)) }
  for kind in SeamKind.all {
    compared = Comparison {
      seam: Seam { edge, kind },
      near: Bank { ..near, options: Direction.all },
      far,
    }

    expect_true_supposition(compared.supposing(near.options), edge, near, far)
  }
}

fn expect_seam_rules_out(sketch: Sketch, edge: Edge, id: Int?, directions: [Direction], line: Str) {
  kind = sketch.puzzle.seam_at(edge)?.kind else panic("the lake has no such seam")
  (clue, some(supposition)) = line.cut_text(". ") else panic("there's only one sentence")
  expect clue.ends_with("seam is {kind.name}") and not supposition.contains(kind.name)
  far = Bank { plate: sketch.owner(edge.far()), options: sketch.options_at(edge.far()) }
  expect id is none or far.plate != id
  expect_true_supposition(supposition, edge, Bank { plate: id, options: directions }, far)
}

fn expect_true_narrowing(sketch: Sketch, narrowing: Narrowing, line: Str) {
  plate = sketch.plates[narrowing.plate]
  lost = plate.options.filter(option => not narrowing.left.has(option))
  match narrowing.contact {
    :seam(seam) => {
      expect plate.cells.has(seam.edge.near)
      expect_seam_rules_out(sketch, seam.edge, narrowing.plate, lost, line)
    }
    :neighbor(other) => {
      expect plate.borders(sketch.plates[other]) and sketch.plates[other].options == lost
      expect line.starts_with("It touches plate {letter(other)}, which drifts {lost[0].name},")
    }
  }
}

fn expect_true_noting(sketch: Sketch, noting: Noting, told: Explanation) {
  cell = noting.seam.edge.near
  lost = sketch.notes.at(cell).filter(option => not noting.left.has(option))
  expect sketch.owner(cell) is none and not lost.is_empty() and told.focus.ringed == [cell]
  expect_seam_rules_out(
    sketch,
    noting.seam.edge,
    none,
    lost,
    told.lines[0].replace("the ringed cell", "the noted cell"),
  )
  expect told.lines[1].starts_with("So note row {cell.y + 1}, column {cell.x + 1} as ")
  expect directions_in(told.lines[1]) == noting.left
}

// Reads back every plate that's said to be kept from a cell.
fn expect_true_bars(sketch: Sketch, bars: [CitedBar], told: Explanation) {
  var said = List<CitedBar>()
  for line in told.lines {
    (names, some(reason)) = line.cut_text(" can't take ") else continue
    for name in names.replace(",", "").replace(" and", "").words().list()[1..] {
      bar = bars.first_where(it => {
        letter(it.plate) == name and reason.contains("row {it.cell.y + 1}, column {it.cell.x + 1}")
      }) else panic("the hint has no such bar")

      expect_true_bar(sketch, bar, line)
      said.push(bar)
    }
  }

  expect said.size == bars.size and bars.all(bar => said.has(bar))
}

fn expect_true_bar(sketch: Sketch, bar: CitedBar, line: Str) {
  options = sketch.plates[bar.plate].options
  match bar.obstacle {
    :note => {
      noted = sketch.notes.at(bar.cell)
      expect not options.any(option => noted.has(option))
      expect line.contains("whose note says") and directions_in(line) == noted
    }
    :neighbor(other) => {
      expect sketch.plates[other].touches(bar.cell) and sketch.plates[other].options == options
      expect line.ends_with("touch plate {letter(other)}, and both drift {options[0].name}.")
    }
  }
}

fn expect_true_hints(take board: Board) {
  answer = solver.solve(Sketch(board.sketch.puzzle), solver.expert)
  while hint.find(board, answer) is some(found) {
    told = explanation.of_hint(board.sketch, found)
    match found {
      :step(:grow(growth, bars)) => {
        expect_true_bars(board.sketch, bars, told)
        expect_true_growth(board.sketch, growth, bars, told)
      }
      :step(:narrow(narrowing)) => expect_true_narrowing(board.sketch, narrowing, told.lines[0])
      :step(:note(noting)) => expect_true_noting(board.sketch, noting, told)
      :mistake(_, some(:false_seam(seam))) => {
        is_open = board.sketch.options_at(seam.edge.near) == Direction.all
        edge = if is_open { seam.edge.flipped() } else { seam.edge }
        (id, options) = (board.sketch.owner(edge.near), board.sketch.options_at(edge.near))
        expect_seam_rules_out(board.sketch, edge, id, options, told.lines[0])
      }
      :mistake(_, _) => {}
    }

    found.apply(edit board)
  }
}

test "every hint is true, whatever the player has done" (seed: u16, moves: List<Move>) {
  expect_true_hints(played(seed, moves))
}

test "every hint is true, from a blank lake at each volcano" {
  expect_true_hints(Board(Lake.wild(each(Volcano.all), each(1..=2)).puzzle()))
}
