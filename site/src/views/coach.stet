// The card beside the lake, which says whatever is most useful just now.
import ../controls
import ../game
import ../rules/grid { inner_edges }
import ../rules/motion { SeamKind }
import ../rules/verdict

pub view Coach() {
  <section class="coach" aria-live="polite">
    if game.is_solved { <Adrift/> } else { <Advice/> }
  </section>
}

view Adrift() {
  sketch = game.work.sketch
  kinds = inner_edges(sketch.puzzle.cells).filter_map(edge => verdict.kind_across(sketch, edge))
  lengths = SeamKind.all.map(kind => "{kinds.count(found => found == kind)} {kind.name}")

  <h2>"The lake is adrift"</h2>
  <p>
    "Every seam has come true. Your {sketch.plates.size} plates meet along {kinds.size} edges: {lengths.join(", ")}."
  </p>
}

view Advice() {
  if game.lake.teaching() is some(lesson) {
    <h2>{lesson.title}</h2>
    <p>{lesson.advice}</p>
  } else {
    <h2>"Read the crust"</h2>
    <p>
      "Each number is the size of its plate. Lay the plates out, and tap each number to choose its drift. Every seam has to come true, and neighbors never drift alike."
    </p>
  }
  if controls.tool == :border {
    <p class="muted">
      "Drag along the grid, or tap an edge. A plate fills in once it's fenced off at the right size."
    </p>
  }
}

pub view Tally() {
  sketch = controls.shown.sketch
  seams = sketch.puzzle.seams

  <dl class="tally">
    <Count
      label="Plates"
      done={sketch.plates.count(plate => plate.is_full())}
      total={sketch.plates.size}
    />
    <Count
      label="Drifts"
      done={sketch.plates.count(plate => plate.direction() is not none)}
      total={sketch.plates.size}
    />
    <Count
      label="Seams"
      done={seams.count(seam => verdict.standing(sketch, seam) == :matched)}
      total={seams.size}
    />
  </dl>
}

view Count(label: Str, done: Int, total: Int) {
  <div style.--done="{100 * done / max(total, 1)}%">
    <dt>{label}</dt>
    <dd>"{done}/{total}"</dd>
  </div>
}
