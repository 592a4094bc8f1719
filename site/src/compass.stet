// The compass that's open, if one is. play/dial.stet says what it shows,
// geometry/compass_layout.stet where it goes, and views/compass_ring.stet draws it.
import ./game
import ./play/dial { Subject }
import ./rules/grid { Cell }
import ./rules/motion { Direction }

type OpenCompass { subject: Subject, tapped: Cell, is_crossing_off: Bool = false }

var current: OpenCompass? = none

// The plate or the bare cell whose compass is open.
pub live steered = @current?.subject

// The cell that opened it. With Note, that can be any of a plate's.
pub live opened_from = @current?.tapped
pub live is_open = @current is not none
pub live is_crossing_off = @current?.is_crossing_off else false

// Another tab may give a plate the cell that's being noted.
task close_when_stale {
  restart on game.work

  if @steered is some(:note(cell)) and game.work.sketch.owner(cell) is not none { close() }
}

pub fn open(subject: Subject, tapped: Cell) { @current = OpenCompass { subject, tapped } }

pub fn close() { @current = none }

pub fn toggle_crossing_off() {
  if edit @current is some(opened) { opened.is_crossing_off = not opened.is_crossing_off }
}

// Returns true if that settles the direction. After one is crossed off there may be more to come,
// until only one is left. The keys can steer without opening a compass, so this is given a subject.
pub fn steer(subject: Subject, direction: Direction, always_crosses_off: Bool) -> Bool {
  crosses_off = always_crosses_off or @is_crossing_off
  game.change(it => subject.steer(edit it, direction, crosses_off))
  not crosses_off or subject.dial(game.work.sketch)?.left.size == 1
}
