import test_tabs { css }
import ./play/words
import ./player { first_visit }
import ./rules/motion { Direction }
import ./rules/sketch { Sketch }
import ./logic/lakes { Lake }

with test_tabs

test "a lake is chosen from the list, and Back returns from it" {
  tab = first_visit().tab
  expect tab.address() == "/?lake=lesson-1"
  tab.click("Lesson 1")
  tab.click("Masaya 2")
  expect tab.address() == "/?lake=masaya-2" and tab.texts(css(".opener")) == ["Masaya 2"]
  expect tab.count(css(".plates li")) == 6
  tab.back()
  expect tab.count(css(".plates li")) == 2
}

test "an address that names no lake opens the first lesson" {
  tab = player.quiet_tab()
  tab.visit("/?lake=erebus-99999999999999999")
  expect tab.is_visible("Two plates")
}

test "a solved lake leads on to the next, which starts with no history" {
  you = first_visit()
  you.solve_first_lesson()
  you.tab.click("On to Lesson 2")
  expect you.tab.is_visible("Neighbors differ") and you.tab.is_disabled("Undo")
  expect you.sizes() == [1, 1, 1]
}

test "leaving a lake drops its hint and a drag that's under way" {
  you = player.visit(:lesson(2))
  you.tab.click("Lesson 2")
  you.tab.click("Lesson 1")
  you.tap(2.5, 1.0)
  expect you.tab.is_visible("A separating seam")
  you.hold([(2.5, 0.5), (1.5, 0.5)])
  you.tab.back()
  you.tab.pointer_up()
  expect you.sizes() == [1, 1, 1] and not you.tab.is_visible("A separating seam")
}

test "a tap on a new lake doesn't favor the plate that was last used on the old one" {
  you = first_visit()
  you.tap(1.5, 0.5)
  you.tab.click("Lesson 1")
  you.tab.click("Lesson 2")
  player.facing(you.tab, :lesson(2)).tap(1.5, 1.5)
  expect you.tab.is_visible("Drag from a plate to say which one this cell joins.")
}

// The page runs as JavaScript, and the tests that pin the lakes run as native code.
test "a link opens the published lake, cell for cell" {
  set_time_limit(120s)
  lake = Lake.wild(:ambrym, 999_999_999)
  published = Sketch(lake.puzzle())
  tab = player.visit(lake).tab
  tab.press_in(css("canvas"), "down")
  var cursor = published.puzzle.clues[0].home
  for cell in published.puzzle.cells {
    while cursor != cell {
      side = Direction.all
          .filter(way => published.puzzle.cells.has(cursor.step(way)))
          .min_by(way => cursor.step(way).distance(cell))
        else panic("the cursor is stuck")
      tab.press(["up", "right", "down", "left"][Int(side)])
      cursor = cursor.step(side)
    }

    expect tab.texts(css(".cursor")) == [words.surroundings(published, cell)]
  }
}
