// Plays with notes on the third lesson, unless a test names another lake.
import test_tabs { css, wait }
import ./player { Player, first_visit }

with test_tabs

test "with Note, a bare cell has a compass of its own, and a plate's cell has its plate's" {
  you = player.visit(:lesson(3))
  you.drag([(2.5, 0.5), (2.5, 1.5)])
  you.tab.press("o")
  you.steer(3.5, 1.5, "east")
  you.steer(2.5, 1.5, "west")
  you.drag([(0.5, 2.5), (0.5, 1.5)])
  expect you.notes() == ["The note in row 2, column 4 says east."]
  expect you.plates()[0] == "Plate A has 2 of 4 cells, and drifts west."
    and you.sizes() == [2, 1, 1]
  you.steer(3.5, 1.5, "east")
  expect you.notes().is_empty()
}

test "a plate goes by a note until it lets the cell go, even across a reload" {
  you = player.visit(:lesson(3))
  you.note(2.5, 1.5, "south or west")
  you.tap(2.5, 0.5)
  you.tab.right_click("Drift west")
  you.tab.click("Close the compass")
  you.drag([(2.5, 0.5), (2.5, 1.5)])
  expect you.plates()[0] == "Plate A has 2 of 4 cells, and drifts south."
  you.tab.reload()
  you.tap(2.5, 1.5)
  expect you.notes() == ["The note in row 2, column 3 says south or west."]
  expect you.plates()[0] == "Plate A has 1 of 4 cells, and may drift north, east or south."
}

test "a drag, a tap or a key that a note refuses says so, and changes nothing" {
  you = player.visit(:lesson(3))
  you.note(2.5, 1.5, "south")
  you.steer(2.5, 0.5, "north")
  before = you.tab.stored(:local, "lava-lake.progress")
  match each("drag", "tap", "tap after a reload", "key") {
    "drag" => you.drag([(2.5, 0.5), (2.5, 1.5)])
    "tap" => you.tap(2.5, 1.5)
    "key" => for key in ["down", "shift+down"] { you.tab.press_in(css("canvas"), key) }
    else => {
      you.tab.reload()
      you.tap(2.5, 1.5)
    }
  }

  expect you.notice() == "The note in row 2, column 3 says south, but plate A drifts north."
  expect you.sizes() == [1, 1, 1] and you.tab.stored(:local, "lava-lake.progress") == before
}

test "a compass marks what notes rule out, and choosing that anyway is one step to undo" {
  you = player.visit(:lesson(3))
  you.note(2.5, 1.5, "south")
  you.note(3.5, 1.5, "east or south")
  you.drag([(2.5, 0.5), (2.5, 1.5), (3.5, 1.5)])
  you.tap(2.5, 0.5)
  expect you.tab.count(css(".forbidden")) == 3 and you.tab.count(css(".forbidden.south")) == 0
  expect you.tab.has_text(css(".compass"), "Notes rule out drifting north, east or west.")
  you.tab.click("Drift east")
  expect you.plates()[0] == "Plate A has 3 of 4 cells, and drifts east."
  expect you.notes() == ["The note in row 2, column 4, under plate A, says east or south."]
  you.tab.click("Undo")
  expect you.plates()[0] == "Plate A has 3 of 4 cells, and drifts south."
  expect you.notes()[0] == "The note in row 2, column 3, under plate A, says south."
}

test "crossing off the last direction opens a plate's compass again, and leaves a cell no note" {
  you = player.visit(:lesson(3))
  you.tab.click("Note")
  you.steer(2.5, 0.5, "north")
  you.steer(2.5, 1.5, "south")
  expect you.plates()[0] == "Plate A has 1 of 4 cells, and drifts north."
  expect you.notes() == ["The note in row 2, column 3 says south."]
  for (y, last) in [(0.5, "north"), (1.5, "south")] {
    you.tap(2.5, y)
    you.tab.click("Cross off")
    you.tab.click("Cross off {last}")
    you.tab.click("Close the compass")
  }

  expect you.plates()[0] == "Plate A has 1 of 4 cells, and has no direction yet."
  expect you.notes().is_empty()
}

fn fenced_first_lesson(second_note: Str, is_dragged: Bool) -> Player {
  you = first_visit()
  you.note(0.5, 1.5, "north")
  you.note(0.5, 2.5, second_note)
  you.tab.click("Border")
  if is_dragged {
    you.drag([(2.0, 1.0), (2.0, 2.0), (1.0, 2.0), (1.0, 3.0)])
  } else {
    for (x, y) in [(2.0, 1.5), (1.5, 2.0), (1.0, 2.5)] { you.tap(x, y) }
  }

  you
}

test "a fence round notes that disagree doesn't fill, and the page says why" {
  you = fenced_first_lesson("south", each(false, true))
  expect you.sizes() == [1, 5]
  expect you.notice()
    == "Plate A can't fill its fence. The notes inside would leave it no direction."
}

test "when notes keep two fences from filling, the page names both plates" {
  you = first_visit()
  for (x, y) in [(0.5, 1.5), (3.5, 0.5)] { you.note(x, y, "north") }
  for (x, y) in [(0.5, 2.5), (3.5, 1.5)] { you.note(x, y, "south") }
  you.tab.click("Border")
  for (x, y) in [(2.0, 1.5), (1.5, 2.0), (1.0, 2.5)] { you.tap(x, y) }
  expect you.sizes() == [1, 1]
  expect you.notice()
    == "Plates A and B can't fill their fences. The notes inside would leave them no direction."
}

test "a fence round notes that agree fills, and its plate goes by them" {
  you = fenced_first_lesson("north", each(false, true))
  expect you.sizes() == [5, 5] and you.notice() == ""
  expect you.plates()[0] == "Plate A has 5 of 5 cells, and drifts north."
}

test "with any tool, the keys note the bare cell under the cursor" {
  you = player.visit(:lesson(3))
  for key in "{each("f", "b", "o")} down down s right shift+n shift+w".words() {
    you.tab.press_in(css("canvas"), key)
  }

  expect you.notes()[0] == "The note in row 2, column 3 says south."
  expect you.tab.texts(css(".cursor"))
    == ["At row 2, column 4. Bare crust. The note here says east or south."]
}

test "with Note, Space opens a cell's compass, and Shift spreads nothing" {
  you = player.visit(:lesson(3))
  you.press("o down shift+down space left")
  expect you.notes() == ["The note in row 2, column 3 says west."]
}

test "two tabs share their notes, and Start over clears them" {
  set_time_limit(120s)
  (first, second) = (player.visit(:lesson(3)), player.visit(:lesson(3)))
  first.note(2.5, 1.5, "south")
  wait(100ms)
  expect second.notes() == ["The note in row 2, column 3 says south."]
  second.tab.click("Start over")
  wait(100ms)
  expect first.notes().is_empty() and second.notes().is_empty()
}

test "a cell's compass closes if another tab gives the cell to a plate" {
  set_time_limit(120s)
  (first, second) = (player.visit(:lesson(3)), player.visit(:lesson(3)))
  first.tab.click("Note")
  first.tap(2.5, 1.5)
  expect first.tab.is_visible("Drift north")
  second.tap(2.5, 1.5)
  wait(100ms)
  expect not first.tab.is_visible("Drift north") and first.sizes() == [2, 1, 1]
}
