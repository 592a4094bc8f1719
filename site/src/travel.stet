// Keeps the lake in step with the page's address, so that links and Back work.
import ./address
import ./advice
import ./controls
import ./game

// How many moves had been made when this lake stood in for a bad link's, if it has.
var moves_at_bad_link: Int? = none

// The page owns up to a bad link until the next move in this tab, or change of lake.
pub live is_stand_in = @moves_at_bad_link == game.moves_made

task follow_the_address {
  restart on address.named_lake

  lake = address.named_lake else {
    if address.is_bad_link { @moves_at_bad_link = game.moves_made }
    return address.correct_to(game.lake)
  }

  if lake == game.lake { return }
  @moves_at_bad_link = none
  controls.leave_lake()
  advice.dismiss()
  game.open(lake)
}
