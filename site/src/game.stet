// The state of play: which lake it is, the work that's been done on it, and its history.
import extra/undo
import ./logic/lakes { Lake }
import ./play/board { Board }
import ./rules/verdict

pub var lake = Lake.lesson(1)
pub var blank = Board(@lake.puzzle())
pub var work = @blank
var history = undo.History<Board>.new()

pub live is_solved = verdict.is_solved(@work.sketch)
pub live is_untouched = @work == @blank
pub live can_undo = @history.can_undo()
pub live can_redo = @history.can_redo()

// Makes one step that can be undone, unless nothing changes.
pub fn change(make_change: fn(edit Board)) {
  var changed = @work
  make_change(edit changed)
  if changed != @work { @history.record(replace(edit @work, changed)) }
}

pub fn step_back() { @history.undo(edit @work) }
pub fn step_forward() { @history.redo(edit @work) }
pub fn start_over() { change(it => it = copy @blank) }
