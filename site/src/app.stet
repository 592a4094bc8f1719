import widgets/shortcuts
import widgets/tooltips
import ./commands
import ./views/stage { Stage }
import ./views/toolbar { Toolbar }

var listener = shortcuts.Listener()

view Page() {
  <main
    class="game dark"
    on.keydown={
      if @listener.press(event, commands.with_shortcuts) is some(command) { commands.run(command) }
    }
  >
    <Stage/>
    <Toolbar/>
    <tooltips.Tooltips/>
  </main>
}
