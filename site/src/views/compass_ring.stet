// The ring of arrows that opens round a plate's number, or round a bare cell.
import icons { Icon }
import ../compass
import ../controls
import ../drawing/colors
import ../game
import ../geometry/compass_layout { Layout, button_width, cross_off_gap, ring_padding }
import ../geometry/frame { Frame }
import ../geometry/point { center }
import ../play/dial { Subject }
import ../play/words
import ../rules/motion { Direction }

pub view CompassRing(subject: Subject, frame: Frame, on.close) {
  fn pick(direction: Direction, always_crosses_off: Bool) {
    controls.steer(subject, direction, always_crosses_off)
    if not compass.is_open { on.close() }
  }

  dial = subject.dial(game.work.sketch) else return
  opener = compass.opened_from else return
  tapped = frame.to_pixels(center(opener))
  Layout { ring, hub } = Layout(frame, frame.to_pixels(center(dial.middle)), tapped)

  <div
    class="compass"
    role="group"
    aria-label="Drift of {dial.name}"
    style.left="{ring.x}px"
    style.top="{ring.y}px"
    style.--button-width="{button_width}px"
    style.--ring-padding="{ring_padding}px"
    style.--cross-off-gap="{cross_off_gap}px"
  >
    if opener != dial.middle {
      <div
        class="second-tap"
        role="presentation"
        style.width="{0.5 * frame.scale}px"
        style.translate="{tapped.x - ring.x}px {tapped.y - ring.y}px"
        on.click={on.close()}
      ></div>
    }
    <button
      class="plain hub"
      class.aside={hub != ring}
      style.translate="{hub.x - ring.x}px {hub.y - ring.y}px"
      aria-label="Close the compass"
      autofocus
      on.click={on.close()}
    >
      if dial.letter is some(letter) { {letter} } else { <Icon name={icons.sticky_note}/> }
    </button>
    for direction in Direction.all {
      <button
        class="plain point {direction.name}"
        class.chosen={dial.left == [direction]}
        class.crossed-off={not dial.own.has(direction)}
        class.forbidden={dial.forbidden.has(direction)}
        style.--tint={colors.of_arrow(direction)}
        aria-describedby={if dial.forbidden.has(direction) { "forbidden" }}
        aria-label={
          if compass.is_crossing_off {
            "Cross off {direction.name}"
          } else {
            "Drift {direction.name}"
          }
        }
        aria-pressed={
          if compass.is_crossing_off {
            not dial.own.has(direction)
          } else {
            dial.left == [direction]
          }
        }
        on.click={pick(direction, event.shift)}
        on.contextmenu.prevent={pick(direction, true)}
      >
        <Icon name={icons.arrow_up}/>
        if dial.forbidden.has(direction) {
          <span class="slip"><Icon name={icons.sticky_note}/></span>
        }
      </button>
    }
    <button
      class="plain mode"
      aria-pressed={compass.is_crossing_off}
      on.click={compass.toggle_crossing_off()}
    >
      <Icon name={icons.pencil}/>"Cross off"
    </button>
    if not dial.forbidden.is_empty() {
      <p id="forbidden" class="sr-only">
        "Notes rule out drifting {words.either(dial.forbidden)}. Choosing that rubs out those that forbid it."
      </p>
    }
  </div>
}
