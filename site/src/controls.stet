// What the player is in the middle of, and how their gestures become moves.
import ./advice
import ./game
import ./geometry/point { Point }
import ./play/drag { Drag }
import ./play/target { Target, Tool, target_at }
import ./play/words
import ./rules/grid { Cell, Edge }
import ./rules/motion { Direction }
import ./rules/sketch { Refusal }

type Press { pointer: Int, drag: Drag }

// What a compass sets the directions of.
pub type Subject = plate(Int) | note(Cell)

type OpenCompass { subject: Subject, tapped: Cell, is_crossing_off: Bool = false }

pub var tool = Tool.fill
var compass: OpenCompass? = none

// Why the last move did nothing.
pub var notice = ""
var press: Press? = none

// A tapped cell goes to this plate, if it can.
var last_plate: Int? = none

// The plate or the bare cell whose compass is open.
pub live steered = @compass?.subject

// The cell that opened it. With Note, that can be any of a plate's.
pub live opened_from = @compass?.tapped
pub live is_crossing_off = @compass?.is_crossing_off else false
pub live is_pressed = @press is not none
pub live shown = @press?.drag.board else game.work

// A drag works on a copy of the board, so finishing it would erase any change made since it began.
task drop_a_stale_press {
  restart on game.work

  @press = none
}

// Another tab may give a plate the cell that's being noted.
task close_a_stale_compass {
  restart on game.work

  if @steered is some(:note(cell)) and game.work.sketch.owner(cell) is not none { @compass = none }
}

pub fn subject_at(cell: Cell) -> Subject {
  :plate(game.work.sketch.owner(cell) else return :note(cell))
}

pub fn pick_tool(picked: Tool) { @tool = picked }

// Abandons whatever is half done.
pub fn let_go() {
  @press = none
  @compass = none
  @notice = ""
}

// A plate's id means nothing on another lake.
pub fn leave_lake() {
  let_go()
  @last_plate = none
}

pub fn pointer_down(pointer: Int, spot: Point) {
  if game.is_solved or (@press is some(held) and held.pointer != pointer) { return }
  @press = Press { pointer, drag: Drag(game.work, @tool, spot) }
  @notice = ""
}

pub fn pointer_move(pointer: Int, spot: Point) {
  if edit @press is some(held) and held.pointer == pointer {
    held.drag.move_to(spot)
    if not held.drag.is_tap { @compass = none }
  }
}

pub fn pointer_up(pointer: Int) {
  if @press?.pointer != pointer { return }
  finished = (@press.take() else return).drag
  if finished.is_tap {
    return tap(target_at(game.work.sketch.puzzle, @tool, finished.start))
  }

  game.change(it => it = finished.finish())
  if finished.has_worked_on_borders() { explain_fences() }
  id = finished.plate else return
  @last_plate = id
  if finished.refusal is some(refusal) { @notice = words.refusal(game.work.sketch, id, refusal) }
}

pub fn pointer_cancel(pointer: Int) {
  if @press?.pointer == pointer { @press = none }
}

pub fn tap(tapped: Target?) {
  // A tap that closes the compass shouldn't also change the lake.
  was_steering = @compass.take() is not none
  match tapped else return {
    :number(id) => open_compass(game.work.sketch.plates[id].clue.home)
    :drift(cell) => open_compass(cell)
    :seam(seam) => advice.ask_about(seam)
    :cell(cell) => if not was_steering { toggle_cell(cell) }
    :edge(edge) => if not was_steering { toggle_border(edge) }
  }
}

fn open_compass(tapped: Cell) {
  subject = subject_at(tapped)
  @compass = OpenCompass { subject, tapped }
  if subject is :plate(id) { @last_plate = id }
}

fn toggle_border(edge: Edge) {
  game.change(it => it.toggle_border(edge))
  explain_fences()
}

fn explain_fences() { @notice = words.blocked_fences(game.work.blocked_fences()) }

fn toggle_cell(cell: Cell) {
  sketch = game.work.sketch
  if sketch.owner(cell) is not none { return game.change(it => it.sketch.release(cell)) }

  match game.work.taker(cell, preferred: @last_plate) {
    :plate(id) => {
      @last_plate = id
      game.change(it => it.spread(id, cell))
    }
    :kept_out_by_note(id) => @notice = words.refusal(sketch, id, :against_note(cell))
    :unclear => @notice = "Drag from a plate to say which one this cell joins."
  }
}

// The keyboard's version of a drag. Returns true if the cursor should follow a plate over the edge.
pub fn use_tool_across(edge: Edge) -> Bool {
  if game.work.sketch.puzzle.seam_at(edge) is some(seam) {
    tap(:seam(seam))
    return false
  }

  if @tool == :border {
    tap(:edge(edge))
    return false
  }

  if @tool == :note { return true }
  id = game.work.sketch.owner(edge.near) else return true
  @last_plate = id
  var refusal: Refusal? = none
  game.change(it => refusal = it.spread(id, edge.far()))
  if refusal is some(reason) { @notice = words.refusal(game.work.sketch, id, reason) }
  refusal is none
}

pub fn toggle_crossing_off() {
  if edit @compass is some(open) { open.is_crossing_off = not open.is_crossing_off }
}

// After a direction is crossed off, the compass stays open for more, until only one is left.
pub fn steer(subject: Subject, direction: Direction, always_crosses_off: Bool) {
  crosses_off = always_crosses_off or @is_crossing_off
  @press = none
  if subject is :plate(id) { @last_plate = id }
  game.change(it => match subject {
    :plate(id) => if crosses_off { it.cross_off(id, direction) } else { it.choose(id, direction) }
    :note(cell) => if crosses_off {
      it.cross_off_note(cell, direction)
    } else {
      it.choose_note(cell, direction)
    }
  })

  left = match subject {
    :plate(id) => game.work.sketch.plates[id].options.size
    :note(cell) => game.work.sketch.notes.at(cell).size
  }

  if not crosses_off or left == 1 { let_go() }
}
