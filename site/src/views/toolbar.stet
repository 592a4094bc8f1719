import icons { Icon }
import ../commands { Command }
import ../controls
import ../game

pub view Toolbar() {
  <div class="toolbar">
    <div class="segmented" role="group" aria-label="Tool">
      <button
        aria-pressed={controls.tool == :fill}
        data-tip="Drag from a number to spread its plate"
        on.click={commands.run(:fill)}
      >
        <Icon name={icons.paint_bucket}/>"Fill"
      </button>
      <button
        aria-pressed={controls.tool == :border}
        data-tip="Drag along the grid to draw borders"
        on.click={commands.run(:border)}
      >
        <Icon name={icons.pickaxe}/>"Border"
      </button>
      <button
        aria-pressed={controls.tool == :note}
        data-tip="Tap a bare cell to note its drift"
        on.click={commands.run(:note)}
      >
        <Icon name={icons.sticky_note}/>"Note"
      </button>
    </div>
    <div class="history">
      <IconButton command={:undo} is_enabled={game.can_undo}>
        <Icon name={icons.undo_2}/>
      </IconButton>
      <IconButton command={:redo} is_enabled={game.can_redo}>
        <Icon name={icons.redo_2}/>
      </IconButton>
      <IconButton command={:start_over} is_enabled={not game.is_untouched}>
        <Icon name={icons.rotate_ccw}/>
      </IconButton>
    </div>
    <button id="hint" class="primary" disabled={game.is_solved} on.click={commands.run(:hint)}>
      <Icon name={icons.lightbulb}/>"Hint"
    </button>
  </div>
}

view IconButton(command: Command, is_enabled: Bool, children: view()) {
  <button
    class="ghost icon"
    aria-label={command.label}
    data-tip={command.label}
    disabled={not is_enabled}
    on.click={commands.run(command)}
  >
    children()
  </button>
}
