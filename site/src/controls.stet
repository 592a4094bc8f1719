// What the player is in the middle of, and how their gestures become moves.
import ./advice
import ./game
import ./geometry/point { Point }
import ./play/drag { Drag }
import ./play/target { Target, Tool, target_at }
import ./play/words
import ./rules/grid { Cell }
import ./rules/motion { Direction }

type Press { pointer: Int, drag: Drag }

pub var tool = Tool.fill

// The plate whose compass is open.
pub var steered: Int? = none

// Why the last move did nothing.
pub var notice = ""
var press: Press? = none

// A tapped cell goes to this plate, if it can.
var last_plate: Int? = none

pub live shown = @press?.drag.board else game.work

pub fn pick_tool(picked: Tool) { @tool = picked }

// Abandons whatever is half done.
pub fn let_go() {
  @press = none
  @steered = none
  @notice = ""
}

pub fn pointer_down(pointer: Int, spot: Point) {
  if game.is_solved or (@press is some(held) and held.pointer != pointer) { return }
  @press = Press { pointer, drag: Drag(game.work, @tool, spot) }
  @notice = ""
}

pub fn pointer_move(pointer: Int, spot: Point) {
  if edit @press is some(held) and held.pointer == pointer {
    held.drag.move_to(spot)
    if not held.drag.is_tap { @steered = none }
  }
}

pub fn pointer_up(pointer: Int) {
  if @press?.pointer != pointer { return }
  finished = (@press.take() else return).drag
  if finished.is_tap {
    return tap(target_at(game.work.sketch.puzzle, @tool, finished.start))
  }

  game.change(it => it = finished.finish())
  id = finished.plate else return
  @last_plate = id
  if finished.refusal is some(refusal) { @notice = words.refusal(game.work.sketch, id, refusal) }
}

pub fn pointer_cancel(pointer: Int) {
  if @press?.pointer == pointer { @press = none }
}

fn tap(tapped: Target?) {
  // A tap that closes the compass shouldn't also change the lake.
  was_steering = @steered.take() is not none
  match tapped else return {
    :number(id) => {
      @steered = id
      @last_plate = id
    }
    :seam(seam) => advice.ask_about(seam)
    :cell(cell) => if not was_steering { toggle_cell(cell) }
    :edge(edge) => if not was_steering { game.change(it => it.toggle_border(edge)) }
  }
}

fn toggle_cell(cell: Cell) {
  sketch = game.work.sketch
  if sketch.owner(cell) is not none { return game.change(it => it.sketch.release(cell)) }

  id = game.work.taker(cell, preferred: @last_plate) else {
    @notice = "Drag from a plate to say which one this cell joins."
    return
  }

  @last_plate = id
  game.change(it => it.spread(id, cell))
}

pub fn choose(id: Int, direction: Direction) {
  let_go()
  game.change(it => it.choose(id, direction))
}

// The compass stays open for more, until only one direction is left.
pub fn cross_off(id: Int, direction: Direction) {
  @press = none
  game.change(it => it.cross_off(id, direction))
  if game.work.sketch.plates[id].direction() is not none { let_go() }
}
