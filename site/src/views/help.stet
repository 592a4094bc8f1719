import icons { Icon }
import widgets/dialog
import widgets/shortcuts
import ../commands

pub view Help() {
  var is_open = false

  <button
    class="ghost icon"
    aria-label="How to play"
    data-tip="How to play"
    on.click={@is_open = true}
  >
    <Icon name={icons.circle_question_mark}/>
  </button>
  if @is_open {
    <dialog.Dialog class="help" aria-label="How to play" on.close={@is_open = false}>
      <header class="dialog-title">
        <h2>"How to play"</h2>
        <button class="ghost icon" aria-label="Close the help" on.click={@is_open = false}>
          <Icon name={icons.x}/>
        </button>
      </header>
      <div class="parts">
        <div><Rules/></div>
        <div><Keys/></div>
      </div>
    </dialog.Dialog>
  }
}

view Rules() {
  <h3>"The rules"</h3>
  <ul>
    <li>
      "Divide the whole lake into plates. Each is in one piece, and holds one number, which is its size."
    </li>
    <li>
      "Each plate drifts north, east, south or west. Plates that share an edge never drift alike."
    </li>
    <li>
      "A glowing seam is a border between two plates. It's separating if their motions widen the gap, closing if they narrow it, and slipping if they do neither."
    </li>
    <li>"One plate is enough to open or close a seam, while the other slides along it."</li>
    <li>"Every lake has one answer, and you never need to guess."</li>
  </ul>
  <h3>"With a mouse or a finger"</h3>
  <ul>
    <li><b>"Fill: "</b>"drag from a plate to spread it. Tap a cell to add it or let it go."</li>
    <li><b>"Border: "</b>"drag along the grid, or tap an edge. Go over a border to erase it."</li>
    <li><b>"Note: "</b>"tap a bare cell to note its drift, or a plate's cell for its compass."</li>
    <li>
      "Tap a number to choose its drift, or to cross directions off. Cross off the last, and they come back."
    </li>
    <li>"Tap a seam to compare the motions across it."</li>
    <li>
      <b>"Keep what fits, "</b>
      "on that seam's chart, leaves the plate or bare cell on each side just the directions that are in a lit pair. It goes only by your board, so it carries a wrong guess across too."
    </li>
  </ul>
  <h3>"Notes"</h3>
  <ul>
    <li>
      "A note shows the ways that a bare cell may still drift. Four left means no note, and so does crossing off the last."
    </li>
    <li>
      "It stays under the plate that takes the cell, and limits that plate's drift until the cell is let go. A plate can't take a cell that would leave it no direction."
    </li>
    <li>
      "A plate's compass marks what its notes rule out. Choose that anyway to rub out the notes that forbid it, or cross off the last direction to bring back all that they allow."
    </li>
    <li>"Charts and hints go by your notes, but only plates solve a lake."</li>
  </ul>
}

view Keys() {
  <h3>"With the keyboard"</h3>
  <ul>
    <li>
      "Tab to the lake, and move with the arrows. Hold Shift to use the tool. Space taps a cell."
    </li>
    <li>
      "N, E, S and W choose a plate's drift, or note a bare cell's. With Shift they cross it off."
    </li>
    <li>"Shift and an arrow toward a seam open its chart, where D presses Keep what fits."</li>
  </ul>
  <shortcuts.Sheet commands={commands.with_shortcuts}/>
}
