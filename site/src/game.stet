// The state of play: which lake it is, the work that's been done on it, and its history.
import storage
import extra/undo
import ./address
import ./logic/lakes { Lake }
import ./play/board { Board }
import ./play/progress { Progress }
import ./rules/verdict

live saved = storage.slot(
  "lava-lake.progress",
  Progress(),
  from_text: progress.from_text,
  on.outside_change: catch_up(),
)

live last_opened = storage.slot("lava-lake.last", Text(""))

pub var lake = address.named_lake else lakes.from_slug(@last_opened.value) else Lake.lesson(1)
pub var blank = Board(@lake.puzzle())
pub var work: Board = @saved.value.resume(@lake.slug(), @blank)
var history = undo.History<Board>.new()

// In this tab, on any lake. Undo and Redo count as moves.
pub var moves_made = 0

pub live is_solved = verdict.is_solved(@work.sketch)
pub live is_untouched = @work == @blank
pub live can_undo = @history.can_undo()
pub live can_redo = @history.can_redo()

pub fn has_solved(some_lake: Lake) -> Bool { @saved.value.has_solved(some_lake.slug()) }

pub fn open(opened: Lake) {
  @lake = opened
  @blank = Board(opened.puzzle())
  @work = @saved.value.resume(opened.slug(), @blank)
  @history.clear()
  @last_opened.set(opened.slug())
}

// Makes one step that can be undone, unless nothing changes.
pub fn change(make_change: fn(edit Board)) {
  var changed = @work
  make_change(edit changed)
  if changed == @work { return }
  @history.record(replace(edit @work, changed))
  finish_move()
}

pub fn step_back() {
  if @history.undo(edit @work) { finish_move() }
}

pub fn step_forward() {
  if @history.redo(edit @work) { finish_move() }
}

pub fn start_over() { change(it => it = copy @blank) }

fn finish_move() {
  @moves_made += 1
  save()
}

fn save() {
  (slug, board) = (@lake.slug(), copy @work)
  @saved.change(it => it.record(slug, board))
  @last_opened.set(slug)
}

// If another tab has played this lake, an undo here would erase its work.
fn catch_up() {
  theirs = @saved.value.resume(@lake.slug(), @blank)

  // A solved lake has no draft, so it comes back without its borders and in the solver's order.
  if theirs == @work or (@is_solved and verdict.is_solved(theirs.sketch)) { return }
  @work = theirs
  @history.clear()
}
