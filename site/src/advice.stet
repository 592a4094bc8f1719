// What the player has asked about: a hint, or a seam that they tapped.
import ./game
import ./logic/solver
import ./play/board { Board }
import ./play/explanation { Explanation }
import ./play/hint { Hint }
import ./rules/puzzle { Seam }

type Question = hint(Hint, asked_of: Board) | seam(Seam)

var question: Question? = none

// A hint only holds for the board that it was asked of.
pub live offered: Hint? = if @question is some(:hint(given, asked_of)) and asked_of == game.work {
  given
} else {
  none
}

pub live told: Explanation? = if @question is some(:seam(seam)) {
  explanation.of_seam(game.work.sketch, seam)
} else {
  @offered.map(given => explanation.of_hint(game.work.sketch, given))
}

pub fn ask_for_hint() {
  answer = solver.answer_to(game.work.sketch.puzzle)
  @question = hint.find(game.work, answer).map(found => Question.hint(found, game.work))
}

// Asking about the same seam again puts it away.
pub fn ask_about(seam: Seam) {
  @question = if @question == Question.seam(seam) { none } else { :seam(seam) }
}

pub fn follow_hint() {
  given = copy @offered else return
  dismiss()
  game.change(it => given.apply(edit it))
}

pub fn dismiss() { @question = none }
