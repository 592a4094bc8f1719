// A link opens the lake that it names, or the page says that it didn't.
import test_tabs { BrowserTab, css }
import ./geometry/point { center }
import ./logic/lakes { Lake }
import ./player

with test_tabs

// The lake that's open, and whatever the page says about the link.
fn arrival(tab: BrowserTab) -> List<Text> {
  tab.texts(css(".opener")) + tab.texts(css(".bad-link"))
}

fn in_place_of_a_link(title: Str) -> List<Text> {
  [title, "The link named no lake, so the page opened {title} instead."]
}

fn steer_plate_a(tab: BrowserTab, lake: Lake, direction: Str) {
  number = center(lake.puzzle().clues[0].home)
  player.facing(tab, lake).steer(number.x, number.y, direction)
}

test "capitals don't matter, and a name that's no lake's opens the last, and says so" {
  set_time_limit(120s)
  you = player.visit(:wild(:masaya, 2))
  steer_plate_a(you.tab, :wild(:masaya, 2), "north")
  you.tab.visit("/?lake=Ambrym-12")
  expect arrival(you.tab) == ["Ambrym 12"]
  steer_plate_a(you.tab, :wild(:ambrym, 12), "east")
  you.tab.visit("/?lake=etna-3")
  expect arrival(you.tab) == in_place_of_a_link("Ambrym 12")
  expect you.plates()[0].ends_with("drifts east.")
  steer_plate_a(you.tab, :wild(:ambrym, 12), "south")
  expect arrival(you.tab) == ["Ambrym 12"]
}

test "a fresh browser opens the first lesson, and says so only if the link had a name" {
  set_time_limit(120s)
  tab = player.quiet_tab()
  for address in ["/?lake=lesson-4", "/?lake=ambrym-0"] {
    tab.visit(address)
    expect arrival(tab) == in_place_of_a_link("Lesson 1")
  }

  for address in ["/", "/?lake="] {
    tab.visit(address)
    expect arrival(tab) == ["Lesson 1"]
  }
}
