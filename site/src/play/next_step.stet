// Chooses which deduction a hint offers. Nothing here has a say in which lakes exist.
import ../logic/deduction { Grounds, Growth }
import ../logic/drift_logic
import ../logic/solver
import ../rules/answer { completes }
import ../rules/sketch { Sketch }
import ./step { CitedBar, Noting, Obstacle, Step, noting_is_sound }

// The easiest step that can be taken next.
pub fn find(sketch: Sketch) -> Step? {
  claim if result is some(step) { step.is_grounded(sketch) }
  claim if result is some(step) {
    every answer: Sketch {
      if completes(answer, sketch) { step.holds_in(answer) }
    }
  }

  if drift_logic.narrowings(sketch).min_by(narrowing => narrowing.left.size) is some(narrowing) {
    return :narrow(narrowing)
  }

  if easiest_growth(sketch, []) is some(growth) { return :grow(growth, []) }

  // A hint explains each bar that it leans on, so leave out all that it can do without.
  needed = pared_down(citable_bars(sketch), bars => easiest_growth(sketch, bars) is not none)
  if needed is some(bars) { return :grow(try easiest_growth(sketch, bars), bars) }

  noting = try next_noting(sketch)
  prove every answer: Sketch {
    if completes(answer, sketch) { noting.holds_in(answer) }
  } by {
    noting_is_sound(noting, sketch, answer)
  }

  :note(noting)
}

fn citable_bars(sketch: Sketch) -> List<CitedBar> {
  claim every cited in result {
    cited.bar().is_grounded(sketch) and cited.bar().is_sound(sketch)
  }

  drift_logic.bars(sketch).filter_map(bar => {
    obstacle: Obstacle = match bar.limit {
      :seam(_) => return none
      :note(_) => :note
      :neighbor(other) => :neighbor(other)
    }

    CitedBar { plate: bar.plate, cell: bar.cell, obstacle }
  })
}

// One note can open another way on, which would leave earlier notes unused. So this prefers one
// after which the rest are still the way.
fn next_noting(sketch: Sketch) -> Noting? {
  claim if result is some(noting) { noting.is_grounded(sketch) }

  needed = needed_notings(sketch)
  seams = needed.map(noting => noting.seam)
  needed.first_where(noting => {
    needed.size == 1
      or needed_notings(with_notes(sketch, [noting])).all(next => seams.has(next.seam))
  }) else needed.first()
}

// Notes that would let a plate grow, with none to spare. Fewer still may let a plate's directions
// be narrowed, and that would then be the coming step.
fn needed_notings(sketch: Sketch) -> List<Noting> {
  claim every noting in result { noting.is_grounded(sketch) }

  to_grow = pared_down(notings(sketch), kept => can_grow(with_notes(sketch, kept))) else return []
  pared_down(to_grow, kept => can_grow_or_narrow(with_notes(sketch, kept))) else []
}

fn can_grow_or_narrow(sketch: Sketch) -> Bool {
  can_grow(sketch) or not drift_logic.narrowings(sketch).is_empty()
}

fn can_grow(sketch: Sketch) -> Bool { easiest_growth(sketch, citable_bars(sketch)) is not none }

// Leaves out each reason that the rest are enough without, from last to first. That goes by
// position, since a bar can be listed twice. Returns none if even all aren't enough.
fn pared_down<T: Equal + Copy>(reasons: [T], is_enough: fn([T]) -> Bool) -> List<T>? {
  claim if result is some(needed) {
    every reason in needed { reasons.has(reason) }
  }

  if not is_enough(reasons) { return none }
  var kept: List<T> = copy reasons
  for index in reverse 0..reasons.size {
    fewer = kept[..index] + kept[index + 1..]
    if is_enough(fewer) { kept = fewer }
  }

  kept
}

fn with_notes(sketch: Sketch, offered: [Noting]) -> Sketch {
  var noted = copy sketch
  for noting in offered {
    cell = noting.seam.edge.near
    noted.note(cell, noting.left.filter(direction => noted.notes.allow(cell, direction)))
  }

  noted
}

// Every way in which a seam rules out more of a bare cell's directions than its note does.
fn notings(sketch: Sketch) -> List<Noting> {
  claim every noting in result { noting.is_grounded(sketch) }

  var found = List<Noting>()
  for seam in sketch.puzzle.seam_faces() {
    if sketch.owner(seam.edge.near) is not none { continue }
    noted = sketch.notes.at(seam.edge.near)
    left = drift_logic.suited(sketch, noted, :seam(seam))
    if not left.is_empty() and noted.any(direction => not left.has(direction)) {
      found.push(Noting { seam, left })
    }
  }

  found
}

fn easiest_growth(sketch: Sketch, bars: [CitedBar]) -> Growth? {
  claim if result is some(growth) and every cited in bars { cited.bar().is_sound(sketch) } {
    growth.is_sound(sketch)
  }

  solver.growths(sketch, bars.map(cited => cited.bar()), solver.expert.max_shapes)
    .min_by(growth => effort(growth.grounds))
}

// How much a player has to look at, counted in shapes. Checking that no other plate reaches a cell
// is more work than seeing one shape, and less than comparing three.
table effort(grounds: Grounds) -> Int {
  :no_other_reaches          => 2
  :in_every_shape(shapes, _) => shapes.size
}
