// Works a lake out as a person would, one sure step at a time. It never guesses, so a lake that it
// finishes has just one answer.
//
// The generator keeps whatever this can finish. So letting it deduce more or less, here or in the
// files of logic/ that it imports, changes the published lakes. Hints are chosen in
// play/next_step.stet, which can't.
import ../rules/answer {
  a_solved_sketch_is_final, are_alike, completes, has_one_answer, is_answer, is_the_only_answer,
  loses_no_answer,
}
import ../rules/puzzle { Puzzle }
import ../rules/sketch { Sketch }
import ../rules/verdict
import ./deduction { Bar, Growth }
import ./drift_logic
import ./shape_logic { Survey }

// How hard the solver may think: how many shapes of one plate it compares, and whether it lets
// motions bar plates from cells.
pub data Skill { max_shapes: Int, uses_bars: Bool }

pub const expert = Skill { max_shapes: 6, uses_bars: true }

// Everything that follows from a sketch.
pub fn solve(take sketch: Sketch, skill: Skill) -> Sketch {
  claim loses_no_answer(old sketch, result)

  loop {
    invariant loses_no_answer(old sketch, sketch)

    spec start = sketch
    narrowings = drift_logic.narrowings(sketch)
    for narrowing in narrowings {
      invariant loses_no_answer(start, sketch)

      narrowing.apply(edit sketch)
    }

    if not narrowings.is_empty() { continue }

    bars: List<Bar> = if skill.uses_bars { drift_logic.bars(sketch) } else { [] }
    found = growths(sketch, bars, skill.max_shapes)
    before = sketch.covered_count()
    for growth in found {
      invariant loses_no_answer(start, sketch)

      growth.apply(edit sketch)
    }

    if sketch.covered_count() == before { return sketch }
  }
}

pub fn can_finish(puzzle: Puzzle, skill: Skill) -> Bool {
  claim if result { has_one_answer(puzzle) }

  finish(puzzle, skill) is not none
}

// A hint that went by half an answer would call right moves mistakes, so this won't give one.
pub fn answer_to(puzzle: Puzzle) -> Sketch {
  claim is_the_only_answer(result, puzzle)

  finish(puzzle, expert) else panic("the expert can finish every lake that's offered")
}

fn finish(puzzle: Puzzle, skill: Skill) -> Sketch? {
  claim if result is some(found) { is_the_only_answer(found, puzzle) }

  blank = Sketch(puzzle)
  spec start = blank
  solved = solve(blank, skill)
  if not verdict.is_solved(solved) { return none }

  // Every answer completes the blank lake, and so completes the solver's.
  prove every other: Sketch {
    if is_answer(other, puzzle) { are_alike(other, solved) }
  } by {
    prove completes(other, start)
    a_solved_sketch_is_final(solved, other)
  }

  solved
}

// For each unfinished plate, the cells that it surely takes, if there are any.
pub fn growths(sketch: Sketch, bars: [Bar], max_shapes: Int) -> List<Growth> {
  claim if every bar in bars { bar.is_sound(sketch) } {
    every growth in result { growth.is_sound(sketch) }
  }

  survey = Survey(sketch, bars)
  var found = List<Growth>()
  for id, plate in sketch.plates {
    invariant if every bar in bars { bar.is_sound(sketch) } {
      every earlier in found { earlier.is_sound(sketch) }
    }

    if plate.is_full() { continue }
    growth = survey.growth_by_reach(sketch, id)
      else survey.growth_by_shapes(sketch, id, max_shapes)
      else continue
    found.push(growth)
  }

  found
}
