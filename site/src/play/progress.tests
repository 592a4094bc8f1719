import ../rules/samples { at, pond, solved_pond }

test "unfinished work comes back just as it was" {
  var board = Board { sketch: pond() }, progress = Progress()
  board.spread(2, at(2, 1))
  board.cross_off(1, :east)
  board.toggle_border(Edge { near: at(0, 0), side: :east })
  progress.record("pond", board)
  reread = json.decode<Progress>(json.encode(progress))
  expect reread.resume("pond", Board { sketch: pond() }) == board
  expect not reread.has_solved("pond")
}

test "a solved lake comes back solved, until it's started over" {
  var progress = Progress()
  blank = Board { sketch: pond() }
  progress.record("pond", Board { sketch: solved_pond() })
  expect verdict.is_solved(progress.resume("pond", blank).sketch)
  progress.record("pond", blank)
  expect progress.resume("pond", blank) == blank and progress.has_solved("pond")
}

test "any draft at all can be resumed" (draft: Draft) {
  var progress = Progress()
  progress.drafts["pond"] = draft
  board = progress.resume("pond", Board { sketch: pond() })
  expect board.cracks.all(edge => board.can_draw_on(edge))
}
