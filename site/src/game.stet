// The state of play: which lake it is, the work that's been done on it, and its history.
import extra/undo
import router
import ./logic/lakes { Lake }
import ./play/board { Board }
import ./rules/verdict

// The lake that the page's address names, if it names one.
pub live addressed = lakes.from_slug(router.query("lake") else "")

pub var lake = @addressed else Lake.lesson(1)
pub var blank = Board(@lake.puzzle())
pub var work = @blank
var history = undo.History<Board>.new()

pub live is_solved = verdict.is_solved(@work.sketch)
pub live is_untouched = @work == @blank
pub live can_undo = @history.can_undo()
pub live can_redo = @history.can_redo()

pub fn open(opened: Lake) {
  @lake = opened
  @blank = Board(opened.puzzle())
  @work = @blank
  @history.clear()
}

// Makes one step that can be undone, unless nothing changes.
pub fn change(make_change: fn(edit Board)) {
  var changed = @work
  make_change(edit changed)
  if changed != @work { @history.record(replace(edit @work, changed)) }
}

pub fn step_back() { @history.undo(edit @work) }
pub fn step_forward() { @history.redo(edit @work) }
pub fn start_over() { change(it => it = copy @blank) }
