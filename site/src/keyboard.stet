// Playing without a pointer. These keys work while the lake or its compass has the focus.
import ./compass
import ./controls
import ./game
import ./play/dial { subject_at }
import ./play/target { target_at_cursor }
import ./play/words
import ./rules/grid { Cell, Edge }
import ./rules/motion { Direction }

var position: Cell? = none

// A position that's left from another lake may not be on this one.
pub live cursor: Cell? = if @position is some(cell) and game.work.sketch.puzzle.cells.has(cell) {
  cell
} else {
  none
}

table arrow_key(key: Str) -> Direction? {
  "ArrowUp"    => :north
  "ArrowRight" => :east
  "ArrowDown"  => :south
  "ArrowLeft"  => :west
  else         => none
}

pub fn hide_cursor() { @position = none }

pub fn press(event: KeyEvent) {
  if event.ctrl or event.meta or event.alt or game.is_solved { return }
  arrow = arrow_key(event.key)
  initial = Direction.all.first_where(direction => direction.name[..1] == event.key.lower_ascii())

  if compass.steered is some(subject) {
    controls.steer(subject, arrow else initial else return, event.shift)
    if not compass.is_open { Window.focus("lake") }
  } else if arrow is some(side) {
    move(side, event.shift)
  } else if initial is some(direction) {
    controls.steer(subject_at(game.work.sketch, @cursor else return), direction, event.shift)
  } else if event.key is " " | "Enter" {
    controls.abandon_gesture()
    controls.tap(target_at_cursor(game.work.sketch.puzzle, controls.tool, @cursor else return))
  } else {
    return
  }

  event.prevent_default()
}

fn move(side: Direction, uses_tool: Bool) {
  lake = game.blank.sketch.puzzle
  near = @cursor else {
    @position = lake.clues[0].home
    return
  }

  edge = Edge { near, side }
  if not lake.is_inner(edge) { return }
  controls.abandon_gesture()
  if not uses_tool or controls.use_tool_across(edge) { @position = edge.far() }
}
