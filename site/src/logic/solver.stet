// Works a lake out as a person would, one sure step at a time. It never guesses, so a lake that it
// finishes has just one answer.
import ../rules/answer {
  a_solved_sketch_is_final, are_alike, completes, has_one_answer, is_answer, is_the_only_answer,
  loses_no_answer,
}
import ../rules/puzzle { Puzzle }
import ../rules/sketch { Sketch }
import ../rules/verdict
import ./deduction { Bar, Deduction, Growth, Noting, noting_is_sound }
import ./drift_logic
import ./shape_logic { Survey }

// How hard the solver may think: how many shapes of one plate it compares, and whether it lets
// motions bar plates from cells.
pub data Skill { max_shapes: Int, uses_bars: Bool }

pub const expert = Skill { max_shapes: 6, uses_bars: true }

// Everything that follows from a sketch.
pub fn solve(take sketch: Sketch, skill: Skill) -> Sketch {
  claim loses_no_answer(old sketch, result)

  loop {
    invariant loses_no_answer(old sketch, sketch)

    spec start = sketch
    narrowings = drift_logic.narrowings(sketch)
    for narrowing in narrowings {
      invariant loses_no_answer(start, sketch)

      narrowing.apply(edit sketch)
    }

    if not narrowings.is_empty() { continue }

    bars: List<Bar> = if skill.uses_bars { drift_logic.bars(sketch) } else { [] }
    found = growths(sketch, bars, skill.max_shapes)
    before = sketch.covered_count()
    for growth in found {
      invariant loses_no_answer(start, sketch)

      growth.apply(edit sketch)
    }

    if sketch.covered_count() == before { return sketch }
  }
}

pub fn can_finish(puzzle: Puzzle, skill: Skill) -> Bool {
  claim if result { has_one_answer(puzzle) }

  finish(puzzle, skill) is not none
}

// A hint that went by half an answer would call right moves mistakes, so this won't give one.
pub fn answer_to(puzzle: Puzzle) -> Sketch {
  claim is_the_only_answer(result, puzzle)

  finish(puzzle, expert) else panic("the expert can finish every lake that's offered")
}

fn finish(puzzle: Puzzle, skill: Skill) -> Sketch? {
  claim if result is some(found) { is_the_only_answer(found, puzzle) }

  blank = Sketch(puzzle)
  spec start = blank
  solved = solve(blank, skill)
  if not verdict.is_solved(solved) { return none }

  // Every answer completes the blank lake, and so completes the solver's.
  prove every other: Sketch {
    if is_answer(other, puzzle) { are_alike(other, solved) }
  } by {
    prove completes(other, start)
    a_solved_sketch_is_final(solved, other)
  }

  solved
}

// The easiest step that can be taken next.
pub fn next_step(sketch: Sketch) -> Deduction? {
  claim if result is some(step) { step.is_grounded(sketch) }
  claim if result is some(step) {
    every answer: Sketch {
      if completes(answer, sketch) { step.holds_in(answer) }
    }
  }

  if drift_logic.narrowings(sketch).min_by(narrowing => narrowing.left.size) is some(narrowing) {
    return :narrow(narrowing)
  }

  if easiest_growth(sketch, []) is some(growth) { return :grow(growth, []) }

  var bars = citable_bars(sketch)
  if easiest_growth(sketch, bars) is none {
    noting = try next_noting(sketch)
    prove every answer: Sketch {
      if completes(answer, sketch) { noting.holds_in(answer) }
    } by {
      noting_is_sound(noting, sketch, answer)
    }

    return :note(noting)
  }

  // A hint explains each bar that it leans on, so leave out all that it can do without.
  for index in reverse 0..bars.size {
    invariant every bar in bars {
      bar.is_grounded(sketch) and bar.is_sound(sketch) and bar.limit is not :seam(_)
    }

    fewer = bars[..index] + bars[index + 1..]
    if easiest_growth(sketch, fewer) is not none { bars = fewer }
  }

  :grow(try easiest_growth(sketch, bars), bars)
}

// A hint only keeps a plate from a seam's cell by way of a note.
fn citable_bars(sketch: Sketch) -> List<Bar> {
  drift_logic.bars(sketch).filter(bar => bar.limit is not :seam(_))
}

// One note can open another way on, which would leave earlier notes unused. So this prefers one
// after which the rest are still the way.
fn next_noting(sketch: Sketch) -> Noting? {
  claim if result is some(noting) { noting.is_grounded(sketch) }

  needed = needed_notings(sketch)
  seams = needed.map(noting => noting.seam)
  needed.first_where(noting => {
    needed.size == 1
      or needed_notings(with_notes(sketch, [noting])).all(next => seams.has(next.seam))
  }) else needed.first()
}

// Notes that would let a plate grow, with none to spare. Fewer still may let a plate's directions
// be narrowed, and that would then be the coming step.
fn needed_notings(sketch: Sketch) -> List<Noting> {
  claim every noting in result { noting.is_grounded(sketch) }

  to_grow = pared_down(sketch, drift_logic.notings(sketch), can_grow)
  pared_down(
    sketch,
    to_grow,
    noted => can_grow(noted) or not drift_logic.narrowings(noted).is_empty(),
  )
}

fn can_grow(sketch: Sketch) -> Bool { easiest_growth(sketch, citable_bars(sketch)) is not none }

// Leaves out each note that the rest are enough without. None is left if even all aren't enough.
fn pared_down(sketch: Sketch, notings: [Noting], is_enough: fn(Sketch) -> Bool) -> List<Noting> {
  claim every noting in result { notings.has(noting) }

  if not is_enough(with_notes(sketch, notings)) { return [] }
  var kept: List<Noting> = copy notings
  for spare in notings.reversed() {
    fewer = kept.filter(noting => noting != spare)
    if is_enough(with_notes(sketch, fewer)) { kept = fewer }
  }

  kept
}

fn with_notes(sketch: Sketch, notings: [Noting]) -> Sketch {
  var noted = copy sketch
  for noting in notings {
    cell = noting.seam.edge.near
    noted.note(cell, noting.left.filter(direction => noted.notes.allow(cell, direction)))
  }

  noted
}

fn growths(sketch: Sketch, bars: [Bar], max_shapes: Int) -> List<Growth> {
  claim if every bar in bars { bar.is_sound(sketch) } {
    every growth in result { growth.is_sound(sketch) }
  }

  survey = Survey(sketch, bars)
  var found = List<Growth>()
  for id, plate in sketch.plates {
    invariant if every bar in bars { bar.is_sound(sketch) } {
      every earlier in found { earlier.is_sound(sketch) }
    }

    if plate.is_full() { continue }
    growth = survey.growth_by_reach(sketch, id)
      else survey.growth_by_shapes(sketch, id, max_shapes)
      else continue
    found.push(growth)
  }

  found
}

fn easiest_growth(sketch: Sketch, bars: [Bar]) -> Growth? {
  claim if result is some(growth) and every bar in bars { bar.is_sound(sketch) } {
    growth.is_sound(sketch)
  }

  growths(sketch, bars, expert.max_shapes).min_by(growth => match growth.grounds {
    :no_other_reaches => 2
    :in_every_shape(shapes, _) => shapes.size
  })
}
