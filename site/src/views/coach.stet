// The card beside the lake, which says whatever is most useful just now.
import ../address
import ../advice
import ../commands { Command }
import ../controls
import ../game
import ../play/explanation { Explanation }
import ../rules/grid { inner_edges }
import ../rules/motion { SeamKind }
import ../rules/verdict
import ./motion_chart { MotionChart }

pub view Coach() {
  <section class="coach" aria-live="polite">
    if game.is_solved {
      <Adrift/>
    } else if advice.told is some(told) {
      <Answer told={told}/>
    } else {
      <Advice/>
    }
  </section>
}

view Adrift() {
  sketch = game.work.sketch
  kinds = inner_edges(sketch.puzzle.cells).filter_map(edge => verdict.kind_across(sketch, edge))
  lengths = SeamKind.all.map(kind => "{kinds.count(found => found == kind)} {kind.name}")

  <h2>"The lake is adrift"</h2>
  <p>
    "Every seam has come true. Your {sketch.plates.size} plates meet along {kinds.size} edges: {lengths.join(", ")}."
  </p>
  <div class="buttons">
    <button class="primary" on.click={address.go_to(game.lake.next())}>
      "On to {game.lake.next().title()}"
    </button>
  </div>
}

view Answer(told: Explanation) {
  // The button that was pressed is about to go or be disabled, so the focus has to move.
  fn finish(command: Command) {
    commands.run(command)
    Window.focus("hint")
  }

  <h2>{told.title}</h2>
  for index, line in told.lines key index { <p>{line}</p> }
  if told.comparison is some(compared) { <MotionChart compared={compared}/> }
  <div class="buttons">
    if advice.offered is some(offered) {
      <button on.click={finish(:follow_advice)}>
        if offered is :step(_) { "Do it" } else { "Take it back" }
      </button>
    } else if advice.tapped_seam is not none {
      <button disabled={not advice.can_keep} on.click={finish(:follow_advice)}>
        "Keep what fits"
      </button>
    }
    <button class="ghost" on.click={finish(:close)}>"Close"</button>
  </div>
}

view Advice() {
  if game.lake.teaching() is some(lesson) {
    <h2>{lesson.title}</h2>
    <p>{lesson.advice}</p>
  } else {
    <h2>"Read the crust"</h2>
    <p>
      "Each number is the size of its plate. Lay the plates out, and tap each number to choose its drift. Every seam has to come true, and neighbors never drift alike."
    </p>
  }
  if controls.tool == :border {
    <p class="muted">
      "Drag along the grid, or tap an edge. A plate fills in once it's fenced off at the right size."
    </p>
  } else if controls.tool == :note {
    <p class="muted">
      "Tap a bare cell to note how it drifts. The plate that takes it has to go by the note."
    </p>
  } else {
    <p class="muted">"Tap any seam to compare the motions across it."</p>
  }
}
