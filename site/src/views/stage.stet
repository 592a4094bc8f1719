// The canvas that shows the lake.
import browser
import ../drawing/painter { Painter, Scene }
import ../game
import ../geometry/frame { Frame }

var width = 800.0
var height = 600.0

live frame = Frame(game.sketch.puzzle, @width, @height)
live scene = Scene { sketch: game.sketch, frame: @frame }

fn measure(canvas: HTMLCanvasElement) {
  @width = F64(max(canvas.client_width, 1))
  @height = F64(max(canvas.client_height, 1))
}

fn animate(canvas: HTMLCanvasElement) {
  var painter = Painter(canvas.get_context("2d") else return)
  measure(canvas)
  ResizeObserver(_ => measure(canvas)).observe(canvas)
  loop {
    now = await Window.next_frame()
    painter.draw(@scene, now / 1000.0)
  }
}

pub view Stage() {
  <div class="stage">
    <canvas role="img" aria-label="The lava lake" on.mount={await animate(element)}></canvas>
  </div>
}
