// Everything that a button in the toolbar or a shortcut can do.
import widgets/shortcuts
import ./advice
import ./controls
import ./game

pub table Command | label: Str                                 | keys: Str {
  fill            | "Fill"                                     | "f"
  border          | "Border"                                   | "b"
  note            | "Note"                                     | "o"
  hint            | "Hint"                                     | "h"
  follow_advice   | "Do what the hint says, or keep what fits" | "d"
  close           | "Close the hint or the compass"            | "escape"
  undo            | "Undo"                                     | "mod+z"
  redo            | "Redo"                                     | "mod+shift+z"
  start_over      | "Start over"                               | ""
}

pub const with_shortcuts =
  Command.all.map(id => shortcuts.Command { id, label: id.label, keys: id.keys })

pub fn run(command: Command) {
  controls.abandon_gesture()
  match command {
    :fill => controls.pick_tool(:fill)
    :border => controls.pick_tool(:border)
    :note => controls.pick_tool(:note)
    :hint => advice.ask_for_hint()
    :follow_advice => advice.follow()
    :close => advice.dismiss()
    :undo => game.step_back()
    :redo => game.step_forward()
    :start_over => game.start_over()
  }
}
