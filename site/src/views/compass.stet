// The ring of arrows that opens round a plate's number.
import icons { Icon }
import ../controls
import ../drawing/colors
import ../game
import ../geometry/frame { Frame }
import ../geometry/point { center }
import ../rules/motion { Direction }
import ../rules/puzzle { letter }

pub view Compass(id: Int, frame: Frame, on.close) {
  fn pick(direction: Direction, always_crosses_off: Bool) {
    controls.steer(id, direction, always_crosses_off)
    if controls.steered is none { on.close() }
  }

  plate = game.work.sketch.plates.get(id) else return
  (x, y) = frame.to_pixels(center(plate.clue.home))

  <div
    class="compass"
    role="group"
    aria-label="Drift of plate {letter(id)}"
    style.--x="{x}px"
    style.--y="{y}px"
  >
    <button class="plain hub" aria-label="Close the compass" autofocus on.click={on.close()}>
      {letter(id)}
    </button>
    for direction in Direction.all {
      <button
        class="plain point {direction.name}"
        class.crossed-off={not plate.options.has(direction)}
        style.--tint={colors.of_arrow(direction)}
        aria-label={
          if controls.is_crossing_off {
            "Cross off {direction.name}"
          } else {
            "Drift {direction.name}"
          }
        }
        aria-pressed={
          if controls.is_crossing_off {
            not plate.options.has(direction)
          } else {
            plate.direction() == direction
          }
        }
        on.click={pick(direction, event.shift)}
        on.contextmenu.prevent={pick(direction, true)}
      >
        <Icon name={icons.arrow_up}/>
      </button>
    }
    <button
      class="plain mode"
      aria-pressed={controls.is_crossing_off}
      on.click={controls.toggle_crossing_off()}
    >
      <Icon name={icons.pencil}/>"Cross off"
    </button>
  </div>
}
