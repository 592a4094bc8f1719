import widgets/shortcuts
import widgets/tooltips
import ./commands
import ./views/coach { Coach, Tally }
import ./views/legend { Legend }
import ./views/stage { Stage }
import ./views/toolbar { Toolbar }

var listener = shortcuts.Listener()

view Page() {
  <main
    class="game dark"
    on.keydown={
      if @listener.press(event, commands.with_shortcuts) is some(command) { commands.run(command) }
    }
  >
    <header class="masthead"><h1>"Plates on the " <em>"Lava Lake"</em></h1></header>
    <Stage/>
    <Toolbar/>
    <aside class="notes">
      <Tally/>
      <Coach/>
      <Legend/>
    </aside>
    <tooltips.Tooltips/>
  </main>
}
