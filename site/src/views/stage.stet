// The canvas that shows the lake.
import browser
import ../advice
import ../compass
import ../controls
import ../drawing/painter { Painter, Scene }
import ../game
import ../geometry/frame { Frame }
import ../geometry/point { Point }
import ../keyboard
import ../play/target { Target, target_at }
import ../play/words
import ./compass_ring { CompassRing }

// For someone who has asked for less motion, the clock stands at this many seconds.
const still_moment = 4.0

var width = 800.0
var height = 600.0
var hover: Point? = none

live frame = Frame(game.work.sketch.puzzle, @width, @height)

live aim: Target? = if @hover is some(spot) and not game.is_solved {
  target_at(game.work.sketch.puzzle, controls.tool, spot)
} else {
  none
}

live scene = Scene {
  sketch: controls.shown.sketch,
  drawn_borders: controls.shown.drawn_borders,
  frame: @frame,
  focus: advice.told?.focus,
  aim: @aim,
  cursor: keyboard.cursor,
}

fn measure(canvas: HTMLCanvasElement) {
  @width = F64(max(canvas.client_width, 1))
  @height = F64(max(canvas.client_height, 1))
}

fn animate(canvas: HTMLCanvasElement) {
  var painter = Painter(canvas.get_context("2d") else return)
  measure(canvas)
  ResizeObserver(_ => measure(canvas)).observe(canvas)
  var solved_at: F64? = none
  loop {
    now = await Window.next_frame() / 1000.0
    solved_at = if game.is_solved { solved_at else now } else { none }
    if Window.matches_media("(prefers-reduced-motion: reduce)") {
      painter.draw(@scene, still_moment, solved_at.map(_ => still_moment))
    } else {
      painter.draw(@scene, now, solved_at.map(start => now - start))
    }
  }
}

fn press(event: PointerEvent) {
  if event.button != 0 { return }
  @hover = none
  keyboard.hide_cursor()
  controls.pointer_down(event.id, @frame.to_lake(event.x, event.y))
}

fn move(event: PointerEvent) {
  spot = @frame.to_lake(event.x, event.y)
  @hover = if event.touch or controls.is_pressed { none } else { spot }
  controls.pointer_move(event.id, spot)
}

fn close_compass() {
  controls.abandon_gesture()
  Window.focus("lake")
}

pub view Stage() {
  <div class="stage" on.keydown={keyboard.press(event)}>
    <canvas
      id="lake"
      class.aimed={@aim is not none}
      role="application"
      aria-label="The lava lake. Move with the arrow keys."
      tabindex="0"
      on.mount={await animate(element)}
      on.pointerdown={press(event)}
      on.pointermove={move(event)}
      on.pointerup={controls.pointer_up(event.id)}
      on.pointercancel={controls.pointer_cancel(event.id)}
      on.pointerleave={@hover = none}
      // Otherwise a finger's tap goes on to click the compass that it has just opened.
      on.touchend={event.prevent_default()}
    ></canvas>
    if compass.steered is some(subject) {
      <CompassRing key={subject} subject={subject} frame={@frame} on.close={close_compass()}/>
    }
    <p class="notice" class.silent={controls.notice.is_empty()} role="status">{controls.notice}</p>
    <Narration/>
  </div>
}

// What the canvas shows, for a screen reader.
view Narration() {
  sketch = game.work.sketch

  <p class="cursor sr-only" role="status">
    if keyboard.cursor is some(cell) { {words.surroundings(sketch, cell)} }
  </p>
  <ul class="plates sr-only" aria-label="Plates">
    for id in 0..sketch.plates.size { <li>{words.plate(sketch, id)}</li> }
  </ul>
  <ul class="noted sr-only" aria-label="Notes">
    for index, cell in sketch.puzzle.cells.keys() key index {
      if sketch.notes.has(cell) { <li>"{words.note(sketch, cell)}."</li> }
    }
  </ul>
}
