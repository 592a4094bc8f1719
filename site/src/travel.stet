// Keeps the lake in step with the page's address, so that a lake can be shared and Back works.
import router
import ./advice
import ./controls
import ./game
import ./logic/lakes { Lake }

pub fn go_to(lake: Lake) { router.push("?lake={lake.slug()}") }

task follow_the_address {
  restart on game.addressed

  lake = game.addressed else {
    game.stand_in_for_the_address()
    return router.replace("?lake={game.lake.slug()}")
  }

  if lake == game.lake { return }
  controls.leave_lake()
  advice.dismiss()
  game.open(lake)
}
