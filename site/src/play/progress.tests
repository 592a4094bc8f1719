import ../rules/samples { at, pond, solved_pond }

test "unfinished work comes back just as it was" {
  var board = Board { sketch: pond() }, progress = Progress()
  board.spread(2, at(2, 1))
  board.cross_off(1, :east)
  board.toggle_border(Edge { near: at(0, 0), side: :east })
  progress.record("pond", board)
  reread = json.decode<Progress>(json.encode(progress))
  expect reread.resume("pond", Board { sketch: pond() }) == board
  expect not reread.has_solved("pond")
}

test "a solved lake comes back solved, until it's started over" {
  var progress = Progress()
  blank = Board { sketch: pond() }
  progress.record("pond", Board { sketch: solved_pond() })
  expect verdict.is_solved(progress.resume("pond", blank).sketch)
  progress.record("pond", blank)
  expect progress.resume("pond", blank) == blank and progress.has_solved("pond")
}

test "any draft at all can be resumed" (draft: Draft) {
  var progress = Progress()
  progress.drafts["pond"] = draft
  board = progress.resume("pond", Board { sketch: pond() })
  expect board.cracks.all(edge => board.can_draw_on(edge))
}

test "whatever is saved is read back whole" (progress: Progress) {
  expect from_text(json.encode(progress)) == progress
}

const sound_draft = `{"plates":[{"cells":[{"x":1,"y":0}],"options":["west"]}],"cracks":[]}`

fn expect_only_damage_lost(damage: Str) {
  text = `{"solved":["a",?,"b"],"drafts":{"bad":?,"pond":`.replace("?", damage) + sound_draft + "}}"
  kept = from_text(text) else panic("nothing was read")
  expect kept.has_solved("a") and kept.has_solved("b")
  expect kept.drafts.get("pond") == json.decode<Draft>(sound_draft)
}

test "a damaged draft or slug costs nothing else" {
  expect_only_damage_lost(
    each(
      sound_draft.replace("west", "up"),
      sound_draft.replace("1", "1e999"),
      sound_draft.replace("cracks", "plates"),
      sound_draft.replace("west", `\ud800`),
      "[".repeat(200) + "]".repeat(200),
    )
  )
}

test "nor does any other JSON in its place" (damage: json.Sample) {
  expect_only_damage_lost(damage.tree().json())
}

expect from_text(`{"solved":["a"],"drafts":7}`)?.has_solved("a") == true
expect from_text(`{"solved":7,"drafts":{"pond":` + sound_draft + "}}")?.drafts.size == 1
expect ["", "[]", `{"solved":["a"`].all(text => from_text(text) is none)
