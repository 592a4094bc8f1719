// Going from lake to lake, by the list, by Back and by links.
import test_tabs { BrowserTab, css, wait }
import ./geometry/point { center }
import ./logic/lakes { Lake }
import ./play/words
import ./player { Player, first_visit }
import ./rules/motion { Direction }
import ./rules/sketch { Sketch }

with test_tabs

test "a lake is chosen from the list, and Back returns from it" {
  tab = first_visit().tab
  expect tab.address() == "/?lake=lesson-1"
  tab.click("Lesson 1")
  tab.click("Masaya 2")
  expect tab.address() == "/?lake=masaya-2" and tab.texts(css(".opener")) == ["Masaya 2"]
  expect tab.count(css(".plates li")) == 6
  tab.back()
  expect tab.count(css(".plates li")) == 2
}

test "a solved lake leads on to the next, which starts with no history" {
  you = first_visit()
  you.solve_first_lesson()
  you.tab.click("On to Lesson 2")
  expect you.tab.is_visible("Neighbors differ") and you.tab.is_disabled("Undo")
  expect you.sizes() == [1, 1, 1]
}

test "leaving a lake drops its hint and a drag that's under way" {
  you = player.visit(:lesson(2))
  you.tab.click("Lesson 2")
  you.tab.click("Lesson 1")
  you.tap(2.5, 1.0)
  expect you.tab.is_visible("A separating seam")
  you.hold([(2.5, 0.5), (1.5, 0.5)])
  you.tab.back()
  you.tab.pointer_up()
  expect you.sizes() == [1, 1, 1] and not you.tab.is_visible("A separating seam")
}

test "a tap on a new lake doesn't favor the plate that was last used on the old one" {
  you = first_visit()
  you.tap(1.5, 0.5)
  you.tab.click("Lesson 1")
  you.tab.click("Lesson 2")
  player.facing(you.tab, :lesson(2)).tap(1.5, 1.5)
  expect you.tab.is_visible("Drag from a plate to say which one this cell joins.")
}

// The page runs as JavaScript, and the tests that pin the lakes run as native code.
test "a link opens the published lake, cell for cell" {
  set_time_limit(120s)  // It walks the cursor over every cell.
  lake = Lake.wild(:ambrym, 999_999_999)
  published = Sketch(lake.puzzle())
  tab = player.visit(lake).tab
  tab.press_in(css("canvas"), "down")
  var cursor = published.puzzle.clues[0].home
  for cell in published.puzzle.cells {
    while cursor != cell {
      side = Direction.all
          .filter(way => published.puzzle.cells.has(cursor.step(way)))
          .min_by(way => cursor.step(way).distance(cell))
        else panic("the cursor is stuck")
      tab.press(["up", "right", "down", "left"][Int(side)])
      cursor = cursor.step(side)
    }

    expect tab.texts(css(".cursor")) == [words.surroundings(published, cell)]
  }
}

// The lake that's open, and whatever the page says about the link.
fn arrival(tab: BrowserTab) -> List<Text> {
  tab.texts(css(".opener")) + tab.texts(css(".bad-link"))
}

fn in_place_of_a_link(title: Str) -> List<Text> {
  [title, "The link named no lake, so the page opened {title} instead."]
}

fn steer_plate_a(tab: BrowserTab, lake: Lake, direction: Str) {
  number = center(lake.puzzle().clues[0].home)
  player.facing(tab, lake).steer(number.x, number.y, direction)
}

test "a link's capitals don't matter, and a bad link opens the last lake, and says so" {
  set_time_limit(120s)  // The page generates a lake at each visit.
  you = player.visit(:wild(:masaya, 2))
  steer_plate_a(you.tab, :wild(:masaya, 2), "north")
  you.tab.visit("/?lake=Ambrym-12")
  expect arrival(you.tab) == ["Ambrym 12"]
  steer_plate_a(you.tab, :wild(:ambrym, 12), "east")
  you.tab.visit("/?lake=etna-3")
  expect arrival(you.tab) == in_place_of_a_link("Ambrym 12")
  expect you.plates()[0].ends_with("drifts east.")
  steer_plate_a(you.tab, :wild(:ambrym, 12), "south")
  expect arrival(you.tab) == ["Ambrym 12"]
}

test "a fresh browser opens the first lesson, and says so only if the link had a name" {
  tab = player.quiet_tab()
  for link in ["/?lake=lesson-4", "/?lake=ambrym-0", "/?lake=erebus-99999999999999999"] {
    tab.visit(link)
    expect arrival(tab) == in_place_of_a_link("Lesson 1") and tab.is_visible("Two plates")
  }

  for link in ["/", "/?lake="] {
    tab.visit(link)
    expect arrival(tab) == ["Lesson 1"]
  }
}

test "however a link is garbled, the page says that it named no lake" {
  set_time_limit(120s)  // It loads the page 15 times.
  tab = player.quiet_tab()
  cut_short = ["l", "lesson", "lesson-", "-2"]
  run_on = ["lesson-2.", "lesson-2/", "lesson-2-2", "erebus-1000000000"]
  misencoded = ["%20", "lesson+2", "%zz", "%E0%A4", "%00", "K%C4%ABlauea-1", "%3Cb%3E"]
  for name in cut_short[..] + run_on + misencoded {
    tab.visit("/?lake={name}")
    expect (name, arrival(tab)) == (name, in_place_of_a_link("Lesson 1"))
  }
}

table Act       | ends_the_message: Bool {
  tap           | true
  drag          | true
  follow_a_hint | true
  change_lake   | true
  look_around   | false
  refused_drag  | false
  other_tab     | false
}

fn Act.perform(self, you: Player) {
  match self {
    :tap => you.tap(1.5, 0.5)
    :drag => you.drag([(2.5, 0.5), (1.5, 0.5)])
    :follow_a_hint => for label in ["Hint", "Do it"] { you.tab.click(label) }
    :change_lake => for label in ["Lesson 1", "Lesson 2"] { you.tab.click(label) }
    :look_around => {
      for label in ["Note", "Hint", "Lesson 1", "Close the list"] { you.tab.click(label) }
      you.tap(2.5, 1.0)
      you.tap(2.5, 0.5)
      you.tab.press("escape")
    }
    :refused_drag => you.drag([(2.5, 0.5), (3.5, 0.5)])
    :other_tab => {
      player.first_visit().tap(1.5, 0.5)
      wait(1s)
      expect you.sizes() == [2, 1]
    }
  }
}

test "a bad link's message stays until your next move or change of lake" {
  act = each(Act.all)
  tab = player.quiet_tab()
  tab.visit("/?lake=etna-3")
  act.perform(player.facing(tab, :lesson(1)))
  expect tab.is_visible(css(".bad-link")) == not act.ends_the_message
}

test "a phone shows a bad link's message without scrolling, and the lake stays put when it goes" {
  you = player.on_a_phone(:lesson(1))
  you.tab.visit("/?lake=etna-3")
  (message, lake) = (you.tab.bounding_box(css(".bad-link")), you.tab.bounding_box(css("canvas")))
  expect message.y + message.height <= 740.0 and not message.overlaps(lake)
  you.tap_with_finger(1.5, 0.5)
  expect arrival(you.tab) == ["Lesson 1"] and you.tab.bounding_box(css("canvas")) == lake
}
