// How much of the lake is done.
import ../controls
import ../rules/verdict

pub view Tally() {
  sketch = controls.shown.sketch
  seams = sketch.puzzle.seams

  <dl class="tally">
    <Count
      label="Plates"
      done={sketch.plates.count(plate => plate.is_full())}
      total={sketch.plates.size}
    />
    <Count
      label="Drifts"
      done={sketch.plates.count(plate => plate.direction() is not none)}
      total={sketch.plates.size}
    />
    <Count
      label="Seams"
      done={seams.count(seam => verdict.standing(sketch, seam) == :matched)}
      total={seams.size}
    />
  </dl>
}

view Count(label: Str, done: Int, total: Int) {
  <div style.--done="{100 * done / max(total, 1)}%">
    <dt>{label}</dt>
    <dd>"{done}/{total}"</dd>
  </div>
}
