// Presses Keep what fits on the third lesson. play/what_fits.tests has the rule itself.
import test_tabs { css, wait }
import ./player { Player }

with test_tabs

table Spot          | x: F64 | y: F64 {
  slipping          | 0.5    | 3.0
  closing           | 2.5    | 2.0
  separating_by_c   | 2.0    | 2.5
  separating_at_top | 1.5    | 1.0
}

fn open_chart(you: Player, seam: Spot) { you.tap(seam.x, seam.y) }

fn keep_at(you: Player, seam: Spot) {
  open_chart(you, seam)
  you.tab.click("Keep what fits")
}

test "Keep what fits narrows a plate and notes a cell in one step, and leaves the chart open" {
  you = player.visit(:lesson(3))
  blank = you.plates()
  keep_at(you, :slipping)
  expect you.plates()
    == [blank[0], "Plate B has 1 of 5 cells, and may drift east or west.", blank[2]]
  expect you.notes() == ["The note in row 4, column 1 says east or west."]
  expect you.tab.texts(css(".change")) == ["·", "0", "0", "·"]
  expect you.tab.count(css(".chart tbody tr")) == 2 and you.tab.is_disabled("Keep what fits")
  you.tab.press("d")
  you.tab.click("Undo")
  expect you.plates() == blank and you.notes().is_empty() and you.tab.is_disabled("Start over")
  expect not you.tab.is_disabled("Keep what fits")
}

test "D presses Keep what fits, and what it does is saved" {
  you = player.visit(:lesson(3))
  you.steer(2.5, 2.5, "east")
  open_chart(you, :closing)
  you.tab.press("d")
  if each(false, true) { you.tab.reload() }
  expect you.notes() == ["The note in row 2, column 3 says south."]
  expect you.plates()[2] == "Plate C has 1 of 5 cells, and drifts east."
}

test "Keep what fits doesn't go on to other seams" {
  you = player.visit(:lesson(3))
  first_note = "The note in row 2, column 3 says east, south or west."
  keep_at(you, :closing)
  expect you.notes() == [first_note]
  expect you.plates()[2] == "Plate C has 1 of 5 cells, and may drift north, east or west."
  keep_at(you, :separating_by_c)
  expect you.notes() == [first_note, "The note in row 3, column 2 says north, south or west."]
  expect you.plates()[2] == "Plate C has 1 of 5 cells, and may drift north or east."
}

test "between two bare cells, Keep what fits narrows one's note and gives the other its own" {
  you = player.visit(:lesson(3))
  you.note(1.5, 0.5, "south or west")
  keep_at(you, :separating_at_top)
  expect you.notes()
    == ["The note in row 1, column 2 says west.", "The note in row 2, column 2 says south."]
}

test "Keep what fits carries a wrong guess across the seam, and only a hint says so" {
  you = player.visit(:lesson(3))
  you.steer(0.5, 2.5, "east")
  keep_at(you, :slipping)
  expect you.notes() == ["The note in row 4, column 1 says west."]
  expect you.sees(0.58, 3.0) != "red"
  you.tab.click("Hint")
  expect you.tab.texts(css(".coach h2")) == ["Plate B is off course"]

  // That's where a warning would have shown.
  you.steer(0.5, 2.5, "west")
  open_chart(you, :slipping)
  expect you.sees(0.58, 3.0) == "red" and you.tab.is_disabled("Keep what fits")
}

test "Keep what fits can solve the lake" {
  set_time_limit(120s)  // It plays a whole lake.
  you = player.visit(:lesson(3))
  you.drag([(2.5, 0.5), (2.5, 1.5), (3.5, 1.5)])
  you.drag([(2.5, 1.5), (1.5, 1.5)])
  you.drag([(2.5, 2.5), (3.5, 2.5)])
  you.drag([(2.5, 2.5), (2.5, 3.5), (0.5, 3.5)])
  you.drag([(0.5, 2.5), (1.5, 2.5)])
  you.drag([(0.5, 2.5), (0.5, 0.5), (1.5, 0.5)])
  you.steer(0.5, 2.5, "west")
  you.steer(2.5, 2.5, "east")
  keep_at(you, :closing)
  expect you.plates()[0] == "Plate A has 4 of 4 cells, and drifts south."
  expect you.tab.is_visible("The lake is adrift")
  you.tab.click("Lesson 3")
  expect you.tab.is_visible("Lesson 3, solved")
}

test "the keys go on working once Keep what fits, which had the focus, is disabled" {
  you = player.visit(:lesson(3))
  for key in ["down", "down", "shift+down"] { you.tab.press_in(css("canvas"), key) }
  you.tab.press_in("Keep what fits", each("enter", "d"))
  expect you.notes() == ["The note in row 2, column 3 says east, south or west."]
  you.tab.press("ctrl+z")
  expect you.notes().is_empty()
}

test "the help explains Keep what fits" {
  tab = player.visit(:lesson(3)).tab
  tab.click("How to play")
  expect tab.has_text(css(".help"), "just the directions that are in a lit pair")
  expect tab.has_text(css(".help"), "D presses Keep what fits")
}

test "D does nothing once the chart is closed" {
  you = player.visit(:lesson(3))
  open_chart(you, :closing)
  you.tab.click("Close")
  you.tab.press("d")
  expect you.tab.is_disabled("Undo")
}

test "a hint's chart has no Keep what fits, and there D only does what the hint says" {
  you = player.visit(:lesson(3))
  open_chart(you, :closing)
  you.tab.click("Hint")
  expect you.tab.is_visible(css(".chart"))
    and you.tab.texts(css(".coach button")) == ["Do it", "Close"]
  you.tab.press("d")
  expect you.plates()[1] == "Plate B has 1 of 5 cells, and may drift east or west."
  expect you.notes().is_empty() and not you.tab.is_visible(css(".chart"))
}

test "an open chart's button goes by what another tab has kept" {
  (first, second) = (player.visit(:lesson(3)), player.visit(:lesson(3)))
  open_chart(first, :closing)
  keep_at(second, :closing)
  wait(100ms)
  expect first.tab.count(css(".change")) == 9 and first.tab.is_disabled("Keep what fits")
}
