// The canvas that shows the lake.
import browser
import ../advice
import ../controls
import ../drawing/painter { Painter, Scene }
import ../game
import ../geometry/frame { Frame }
import ../geometry/point { Point }
import ../play/words
import ./compass { Compass }

// For someone who has asked for less motion, the clock stands at this many seconds.
const still_moment = 4.0

var width = 800.0
var height = 600.0

live frame = Frame(game.work.sketch.puzzle, @width, @height)
live scene = Scene { sketch: controls.shown.sketch, cracks: controls.shown.cracks, frame: @frame, focus: advice.told?.focus }

fn measure(canvas: HTMLCanvasElement) {
  @width = F64(max(canvas.client_width, 1))
  @height = F64(max(canvas.client_height, 1))
}

fn animate(canvas: HTMLCanvasElement) {
  var painter = Painter(canvas.get_context("2d") else return)
  measure(canvas)
  ResizeObserver(_ => measure(canvas)).observe(canvas)
  var solved_at: F64? = none
  loop {
    now = await Window.next_frame() / 1000.0
    solved_at = if game.is_solved { solved_at else now } else { none }
    if Window.matches_media("(prefers-reduced-motion: reduce)") {
      painter.draw(@scene, still_moment, solved_at.map(_ => still_moment))
    } else {
      painter.draw(@scene, now, solved_at.map(start => now - start))
    }
  }
}

fn spot_of(event: PointerEvent) -> Point { @frame.to_lake(event.x, event.y) }

pub view Stage() {
  <div class="stage">
    <canvas
      role="img"
      aria-label="The lava lake"
      on.mount={await animate(element)}
      on.pointerdown={if event.button == 0 { controls.pointer_down(event.id, spot_of(event)) }}
      on.pointermove={controls.pointer_move(event.id, spot_of(event))}
      on.pointerup={controls.pointer_up(event.id)}
      on.pointercancel={controls.pointer_cancel(event.id)}
    ></canvas>
    if controls.steered is some(id) {
      <Compass key={id} id={id} frame={@frame} on.close={controls.let_go()}/>
    }
    <p class="notice" class.silent={controls.notice.is_empty()} role="status">{controls.notice}</p>
    <ul class="plates sr-only" aria-label="Plates">
      for id in 0..game.work.sketch.plates.size { <li>{words.plate(game.work.sketch, id)}</li> }
    </ul>
  </div>
}
