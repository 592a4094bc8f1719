import site
import widgets/shortcuts
import widgets/tooltips
import ./commands
import ./views/atlas { Atlas }
import ./views/bad_link { BadLink }
import ./views/coach { Coach }
import ./views/help { Help }
import ./views/legend { Legend }
import ./views/stage { Stage }
import ./views/tally { Tally }
import ./views/toolbar { Toolbar }

// The built page works from any folder of a site.
const config = site.Config { base: "./" }

var listener = shortcuts.Listener()

view Page() {
  <main
    class="game dark"
    on.keydown={
      if @listener.press(event, commands.with_shortcuts) is some(command) { commands.run(command) }
    }
  >
    <header class="masthead">
      <h1>"Plates on the " <em>"Lava Lake"</em></h1>
      <nav><Atlas/><Help/></nav>
    </header>
    <Stage/>
    <Toolbar/>
    <aside class="panel">
      <BadLink/>
      <Tally/>
      <Coach/>
      <Legend/>
    </aside>
    <tooltips.Tooltips/>
  </main>
}
