import ../logic/lakes { Lake }
import ../rules/samples { at, pond, solved_pond }
import ./random_play { Move, played }

test "unfinished work comes back just as it was" {
  var board = Board { sketch: pond() }, progress = Progress()
  board.spread(2, at(2, 1))
  board.cross_off(1, :east)
  board.toggle_border(Edge { near: at(0, 0), side: :east })
  progress.record("pond", board)
  reread = json.decode<Progress>(json.encode(progress))
  expect reread.resume("pond", Board { sketch: pond() }) == board
  expect not reread.has_solved("pond")
}

fn reloaded(board: Board) -> Board {
  var progress = Progress()
  progress.record("lake", board)
  reread = from_text(json.encode(progress)) else panic("nothing was read")
  reread.resume("lake", Board(board.sketch.puzzle))
}

test "any board that a player could make comes back as it was" (seed: u16, moves: List<Move>) {
  board = played(seed, moves)
  resumed = reloaded(board)
  expect if verdict.is_solved(board.sketch) {
    verdict.is_solved(resumed.sketch)
  } else {
    resumed == board
  }
}

test "taking a bare cell and letting it go changes no note or direction, even across a reload" (
  seed: u16,
  moves: List<Move>,
  noted: List<Direction>,
) {
  start = played(seed, moves)
  for id, plate in start.sketch.plates {
    for cell in start.sketch.bare_cells().filter(bare => plate.touches(bare)) {
      var board = copy start
      board.sketch.note(cell, noted)
      before = copy board.sketch
      board.spread(id, cell)
      board = reloaded(board)
      board.sketch.release(cell)
      expect board.sketch.notes == before.notes
      expect board.sketch.plates.map(it => (Set.of(it.cells), it.compass, it.options))
        == before.plates.map(it => (Set.of(it.cells), it.compass, it.options))
    }
  }
}

test "a draft from before there were notes still opens" {
  progress = json.decode<Progress>(`{"solved":[],"drafts":{"pond":` + sound_draft + "}}")
  var board = Board { sketch: pond() }
  board.spread(0, at(1, 0))
  board.choose(0, :west)
  expect progress.resume("pond", Board { sketch: pond() }) == board
}

test "a solved lake comes back solved, until it's started over" {
  var progress = Progress()
  blank = Board { sketch: pond() }
  progress.record("pond", Board { sketch: solved_pond() })
  expect verdict.is_solved(progress.resume("pond", blank).sketch)
  progress.record("pond", blank)
  expect progress.resume("pond", blank) == blank and progress.has_solved("pond")
}

test "any draft at all can be resumed" (draft: Draft) {
  var progress = Progress()
  progress.drafts["pond"] = draft
  board = progress.resume("pond", Board { sketch: pond() })
  expect board.drawn_borders.all(edge => board.can_draw_on(edge))
}

test "whatever is saved is read back whole" (progress: Progress) {
  expect from_text(json.encode(progress)) == progress
}

const sound_draft = `{"plates":[{"cells":[{"x":1,"y":0}],"options":["west"]}],"cracks":[]}`

fn expect_only_damage_lost(damage: Str) {
  text = `{"solved":["a",?,"b"],"drafts":{"bad":?,"pond":`.replace("?", damage) + sound_draft + "}}"
  kept = from_text(text) else panic("nothing was read")
  expect kept.has_solved("a") and kept.has_solved("b")
  expect kept.drafts.get("pond") == json.decode<Draft>(sound_draft)
}

test "a damaged draft or slug costs nothing else" {
  expect_only_damage_lost(
    each(
      sound_draft.replace("west", "up"),
      sound_draft.replace("1", "1e999"),
      sound_draft.replace("cracks", "plates"),
      sound_draft.replace("west", `\ud800`),
      "[".repeat(200) + "]".repeat(200),
    )
  )
}

test "any JSON in place of a draft or a slug costs nothing else" (damage: json.Sample) {
  expect_only_damage_lost(damage.tree().json())
}

test "wherever the text is cut, what came before is kept, and nothing is made up" (
  solved: (Lake, Lake, Lake),
) {
  var board = Board { sketch: pond() }
  board.toggle_border(Edge { near: at(1, 1), side: :west })
  board.cross_off_note(at(1, 1), :north)
  var progress = Progress { solved: Set.of([solved.0.slug(), solved.1.slug(), solved.2.slug()]) }
  for slug in ["pond-12", "pond-34"] { progress.record(slug, board) }

  text = json.encode(progress)
  for end in 0..text.size {
    left = text[..end]
    kept = from_text(left) else Progress()
    expect kept.solved.all(slug => progress.has_solved(slug))
    expect kept.drafts.all((slug, draft) => progress.drafts.get(slug)?.plates == draft.plates)
    expect kept.drafts.all((slug, draft) => progress.drafts.get(slug)?.notes == draft.notes)
    for slug in progress.solved {
      if has_passed(left, json.encode(slug)) { expect kept.has_solved(slug) }
    }

    for slug, draft in progress.drafts {
      if has_passed(left, "{json.encode(slug)}:{json.encode(draft)}") {
        expect kept.drafts.get(slug) == draft
      }
    }
  }
}

fn has_passed(text: Str, item: Str) -> Bool {
  text.contains("{item},") or text.contains("{item}],")
}

expect from_text(`{"solved":["a"],"drafts":7}`)?.has_solved("a") == true
expect from_text(`{"solved":7,"drafts":{"pond":` + sound_draft + "}}")?.drafts.size == 1
expect ["", "[]", `{"solved":["a"`].all(text => from_text(text) is none)
