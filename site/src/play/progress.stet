// What's kept between visits. Lakes are named by their slugs.
import json { Json }
import ../logic/solver
import ../rules/grid { Cell, Edge, inner_edges }
import ../rules/motion { Direction }
import ../rules/verdict
import ./board { Board }

// `options` is the plate's own compass, whatever its notes rule out.
data PlateDraft { cells: List<Cell>, options: List<Direction> }
PlateDraft is Json

data NoteDraft { cell: Cell, options: List<Direction> }
NoteDraft is Json

// `notes` isn't last, so a draft that's cut off in the middle of a note can't pass for a whole one.
// `cracks` is the name that drawn borders are saved under.
data Draft { plates: List<PlateDraft>, notes: List<NoteDraft> = [], cracks: List<Edge> }
Draft is Json

spec fn Draft.is_of(self, board: Board) -> Bool {
  @plates.size == board.sketch.plates.size
    and (every id, plate in board.sketch.plates {
      @plates[id].cells == plate.cells and @plates[id].options == plate.compass
    })
    and (every note in @notes { board.sketch.notes.written.get(note.cell) == note.options })
    and (every cell, _ in board.sketch.notes.written {
      any note in @notes { note.cell == cell }
    })
    and every edge: Edge { @cracks.has(edge) == board.drawn_borders.has(edge) }
}

// A solved lake needs no draft, since it has only one answer.
pub type Progress { solved: Set<Text> = Set(), drafts: Map<Text, Draft> = Map() }
pub Progress is Json { is_saved = true }

pub fn Progress.new() -> Progress { Progress {} }

pub fn from_text(text: Str) -> Progress? {
  json.try_decode<Progress>(text) else salvage(text) else salvage(try closed_off(text))
}

// Makes JSON of text that was cut off. It stops at the last comma, since what follows may be part
// of a name, and "erebus-1" is part of "erebus-12".
fn closed_off(text: Str) -> Text? { json.complete_partial(text[..try text.find_last(',')]) }

// Reads each solved lake and each draft by itself, so that a damaged one costs nothing else.
// Returns none if the text isn't a JSON object.
fn salvage(text: Str) -> Progress? {
  lenient = json.Options { allow_duplicates: true, keep_deeper_raw: true }
  saved = json.parse_with(text, lenient) catch _ { return none }
  if saved.root().as_object() is none { return none }

  var progress = Progress()
  for slug in saved.at("solved").as_list() else json.no_items {
    progress.solved.add(slug.as_text() else continue)
  }

  for entry in saved.at("drafts").as_object() else json.no_members {
    progress.drafts[entry.name] = entry.value.decode<Draft>() catch _ { continue }
  }

  progress
}

pub fn Progress.has_solved(self, slug: Str) -> Bool { @solved.has(slug) }

pub fn Progress.record(edit self, slug: Str, board: Board) {
  // Playing a lake again never takes away the credit for having solved it.
  claim every earlier in old @solved { @solved.has(earlier) }
  claim @solved.has(slug) == ((old @solved).has(slug) or verdict.is_solved(board.sketch))
  claim every other in @solved { other == slug or (old @solved).has(other) }
  claim every other: Text {
    other == slug or @drafts.get(other) == (old @drafts).get(other)
  }

  claim (@drafts.get(slug) is none) == verdict.is_solved(board.sketch)
  claim if @drafts.get(slug) is some(draft) { draft.is_of(board) }

  if verdict.is_solved(board.sketch) {
    @solved.add(slug)
    @drafts.swap_remove(slug)
  } else {
    plates =
      board.sketch.plates.map(plate => PlateDraft { cells: plate.cells, options: plate.compass })
    notes = board.sketch.notes.written.map((cell, options) => NoteDraft { cell, options })
    @drafts[slug] = Draft { plates, notes, cracks: board.drawn_borders.keys() }
  }
}

// Makes a draft's moves over again, so that one that was edited by hand can't break a rule.
pub fn Progress.resume(self, slug: Str, take blank: Board) -> Board {
  draft = @drafts.get(slug) else {
    if @has_solved(slug) {
      return Board { sketch: solver.answer_to(blank.sketch.puzzle) }
    }

    return blank
  }

  var board = blank
  for note in draft.notes { board.sketch.note(note.cell, note.options) }
  for id in 0..min(draft.plates.size, board.sketch.plates.size) {
    for cell in draft.plates[id].cells { board.sketch.extend(id, cell) }
    board.sketch.allow_only(id, draft.plates[id].options)
  }

  for edge in inner_edges(board.sketch.puzzle.cells) {
    if draft.cracks.has(edge) and board.can_draw_on(edge) { board.drawn_borders.add(edge) }
  }

  board
}
