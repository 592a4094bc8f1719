// What the player has asked about: a hint, or a seam that they tapped.
import ./game
import ./logic/solver
import ./play/board { Board }
import ./play/explanation { Explanation }
import ./play/hint { Hint }
import ./play/what_fits { can_keep_what_fits, keep_what_fits }
import ./rules/puzzle { Seam }

type Question = hint(Hint, asked_of: Board) | seam(Seam)

var question: Question? = none

// A hint only holds for the board that it was asked of.
pub live offered: Hint? = if @question is some(:hint(given, asked_of)) and asked_of == game.work {
  given
} else {
  none
}

pub live tapped_seam: Seam? = if @question is some(:seam(seam)) { seam } else { none }
pub live can_keep = @tapped_seam is some(seam) and can_keep_what_fits(game.work.sketch, seam)

pub live told: Explanation? = if @tapped_seam is some(seam) {
  explanation.of_seam(game.work.sketch, seam)
} else {
  @offered.map(given => explanation.of_hint(game.work.sketch, given))
}

pub fn ask_for_hint() {
  answer = solver.answer_to(game.work.sketch.puzzle)
  @question = hint.find(game.work, answer).map(found => Question.hint(found, game.work))
}

// Asking about the same seam again puts it away.
pub fn ask_about(seam: Seam) {
  @question = if @question == Question.seam(seam) { none } else { :seam(seam) }
}

// A hint goes once it's followed, but a tapped seam's chart stays to show what's left.
pub fn follow() {
  if copy @tapped_seam is some(seam) {
    return game.change(it => keep_what_fits(edit it.sketch, seam))
  }

  given = copy @offered else return
  dismiss()
  game.change(it => given.apply(edit it))
}

pub fn dismiss() { @question = none }
