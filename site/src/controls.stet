// What the player is in the middle of, and how their gestures become moves.
import ./advice
import ./compass
import ./game
import ./geometry/point { Point }
import ./play/dial { Subject, subject_at }
import ./play/drag { Drag }
import ./play/target { Target, Tool, target_at }
import ./play/words
import ./rules/grid { Cell, Edge }
import ./rules/motion { Direction }
import ./rules/sketch { Refusal }

type Press { pointer: Int, drag: Drag }

pub var tool = Tool.fill

// Why the last move did nothing.
pub var notice = ""
var press: Press? = none

// A tapped cell goes to this plate, if it can.
var last_plate: Int? = none

pub live is_pressed = @press is not none
pub live shown = @press?.drag.board else game.work

// A drag works on a copy of the board, so finishing it would erase any change made since it began.
task drop_a_stale_press {
  restart on game.work

  @press = none
}

pub fn pick_tool(picked: Tool) { @tool = picked }

// Drops a drag that's under way, the open compass and the reason for the last refusal.
pub fn abandon_gesture() {
  @press = none
  compass.close()
  @notice = ""
}

// A plate's id means nothing on another lake.
pub fn leave_lake() {
  abandon_gesture()
  @last_plate = none
}

pub fn pointer_down(pointer: Int, spot: Point) {
  if game.is_solved or (@press is some(held) and held.pointer != pointer) { return }
  @press = Press { pointer, drag: Drag(game.work, @tool, spot) }
  @notice = ""
}

pub fn pointer_move(pointer: Int, spot: Point) {
  if edit @press is some(held) and held.pointer == pointer {
    held.drag.move_to(spot)
    if not held.drag.is_tap { compass.close() }
  }
}

pub fn pointer_up(pointer: Int) {
  if @press?.pointer != pointer { return }
  finished = (@press.take() else return).drag
  if finished.is_tap {
    return tap(target_at(game.work.sketch.puzzle, @tool, finished.start))
  }

  game.change(it => it = finished.finish())
  if finished.has_worked_on_borders() { explain_fences() }
  id = finished.plate else return
  @last_plate = id
  if finished.refusal is some(refusal) { @notice = words.refusal(game.work.sketch, id, refusal) }
}

pub fn pointer_cancel(pointer: Int) {
  if @press?.pointer == pointer { @press = none }
}

pub fn tap(tapped: Target?) {
  // A tap that closes the compass shouldn't also change the lake.
  was_steering = compass.is_open
  compass.close()
  match tapped else return {
    :number(id) => open_compass(game.work.sketch.plates[id].clue.home)
    :drift(cell) => open_compass(cell)
    :seam(seam) => advice.ask_about(seam)
    :cell(cell) => if not was_steering { toggle_cell(cell) }
    :edge(edge) => if not was_steering { toggle_border(edge) }
  }
}

fn open_compass(tapped: Cell) {
  subject = subject_at(game.work.sketch, tapped)
  work_on(subject)
  compass.open(subject, tapped)
}

// An arrow of the compass, or its key.
pub fn steer(subject: Subject, direction: Direction, always_crosses_off: Bool) {
  @press = none
  work_on(subject)
  is_settled = compass.steer(subject, direction, always_crosses_off)
  if is_settled { abandon_gesture() }
}

fn work_on(subject: Subject) {
  if subject is :plate(id) { @last_plate = id }
}

fn toggle_border(edge: Edge) {
  game.change(it => it.toggle_border(edge))
  explain_fences()
}

fn explain_fences() { @notice = words.blocked_fences(game.work.blocked_fences()) }

fn toggle_cell(cell: Cell) {
  sketch = game.work.sketch
  if sketch.owner(cell) is not none { return game.change(it => it.sketch.release(cell)) }

  match game.work.taker(cell, preferred: @last_plate) {
    :plate(id) => {
      @last_plate = id
      game.change(it => it.spread(id, cell))
    }
    :kept_out_by_note(id) => @notice = words.refusal(sketch, id, :against_note(cell))
    :unclear => @notice = "Drag from a plate to say which one this cell joins."
  }
}

// The keyboard's version of a drag. Returns true if the cursor should follow a plate over the edge.
pub fn use_tool_across(edge: Edge) -> Bool {
  if game.work.sketch.puzzle.seam_at(edge) is some(seam) {
    tap(:seam(seam))
    return false
  }

  if @tool == :border {
    tap(:edge(edge))
    return false
  }

  if @tool == :note { return true }
  id = game.work.sketch.owner(edge.near) else return true
  @last_plate = id
  var refusal: Refusal? = none
  game.change(it => refusal = it.spread(id, edge.far()))
  if refusal is some(reason) { @notice = words.refusal(game.work.sketch, id, reason) }
  refusal is none
}
