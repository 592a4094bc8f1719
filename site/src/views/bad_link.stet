import ../game
import ../travel

pub view BadLink() {
  if travel.is_stand_in {
    <p class="bad-link" role="alert">
      "The link named no lake, so the page opened {game.lake.title()} instead."
    </p>
  }
}
