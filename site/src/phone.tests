// The largest lakes can be played on a small screen.
import test_tabs { css }
import ./geometry/point { middle }
import ./logic/lakes { Lake }
import ./player { on_a_phone }

with test_tabs

test "the largest lake and its hint fit a phone" {
  tab = on_a_phone(:wild(:nyiragongo, 12)).tab
  tab.tap("Hint")
  expect not tab.overflows_horizontally(css("html"))
  button = tab.bounding_box("Do it")
  expect button.y + button.height <= 740.0
}

test "a note can be made and read on the largest lake" {
  you = on_a_phone(:wild(:nyiragongo, 11))
  you.tab.tap("Note")
  you.tap_with_finger(3.5, 3.5)
  for label in ["Cross off", "Cross off east", "Close the compass"] { you.tab.tap(label) }
  expect you.arrows_at(3.5, 3.5) == [:north, :south, :west]
}

test "a finger can keep what fits a seam of the largest lake, without scrolling" {
  lake = Lake.wild(:nyiragongo, 12)
  you = on_a_phone(lake)
  spot = middle(lake.puzzle().seams[0].edge)
  you.tap_with_finger(spot.x, spot.y)
  button = you.tab.bounding_box("Keep what fits")
  expect button.y + button.height <= 740.0 and not you.tab.overflows_horizontally(css("html"))
  expect you.tab.count(css(".change")) == 16
  you.tab.tap("Keep what fits")
  expect you.tab.count(css(".change")) == 9 and you.tab.is_disabled("Keep what fits")
}
