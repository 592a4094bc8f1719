// The state of play: which lake it is, the work that's been done on it, and its history.
import router
import storage
import extra/undo
import ./logic/lakes { Lake }
import ./play/board { Board }
import ./play/progress { Progress }
import ./rules/verdict

live saved = storage.slot(
  "lava-lake.progress",
  Progress(),
  from_text: progress.from_text,
  on.outside_change: catch_up(),
)

live last_opened = storage.slot("lava-lake.last", Text(""))

// The name in the page's address, and the lake that has that name, if one does.
live addressed_name = router.query("lake") else ""
pub live addressed = lakes.from_slug(@addressed_name)

pub var lake = @addressed else lakes.from_slug(@last_opened.value) else Lake.lesson(1)
pub var blank = Board(@lake.puzzle())
pub var work: Board = @saved.value.resume(@lake.slug(), @blank)
var history = undo.History<Board>.new()

// Whether this lake was opened in place of a bad link's, and hasn't been played here since.
pub var is_stand_in = false

pub live is_solved = verdict.is_solved(@work.sketch)
pub live is_untouched = @work == @blank
pub live can_undo = @history.can_undo()
pub live can_redo = @history.can_redo()

pub fn has_solved(some_lake: Lake) -> Bool { @saved.value.has_solved(some_lake.slug()) }

pub fn stand_in_for_the_address() {
  if not @addressed_name.is_empty() { @is_stand_in = true }
}

pub fn open(opened: Lake) {
  @is_stand_in = false
  @lake = opened
  @blank = Board(opened.puzzle())
  @work = @saved.value.resume(opened.slug(), @blank)
  @history.clear()
  @last_opened.set(opened.slug())
}

// Makes one step that can be undone, unless nothing changes.
pub fn change(make_change: fn(edit Board)) {
  var changed = @work
  make_change(edit changed)
  if changed == @work { return }
  @history.record(replace(edit @work, changed))
  save()
}

pub fn step_back() {
  if @history.undo(edit @work) { save() }
}

pub fn step_forward() {
  if @history.redo(edit @work) { save() }
}

pub fn start_over() { change(it => it = copy @blank) }

fn save() {
  @is_stand_in = false
  (slug, board) = (@lake.slug(), copy @work)
  @saved.change(it => it.record(slug, board))
  @last_opened.set(slug)
}

// If another tab has played this lake, an undo here would erase its work.
fn catch_up() {
  theirs = @saved.value.resume(@lake.slug(), @blank)

  // A solved lake has no draft, so it comes back without its borders and in the solver's order.
  if theirs == @work or (@is_solved and verdict.is_solved(theirs.sketch)) { return }
  @work = theirs
  @history.clear()
}
