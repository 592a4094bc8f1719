import test_tabs { css }
import ./player { first_visit }

with test_tabs

test "a hint compares the motions across a seam, and changes nothing until it's followed" {
  you = first_visit()
  you.lay_out_first_lesson()
  you.steer(2.5, 0.5, "north")
  you.tab.click("Hint")
  expect you.tab.texts(css(".coach h2")) == ["Plate B drifts south"]
  expect you.tab.texts(css(".change")) == ["·", "+1", "0", "−1"]
  expect you.tab.texts(css(".fits")) == ["0"]
  expect you.sees(3.4, 0.5) == "white"
  expect you.plates()[1] == "Plate B has 5 of 5 cells, and has no direction yet."
  you.tab.click("Do it")
  expect you.tab.is_visible("The lake is adrift") and you.tab.is_disabled("Hint")
}

test "a hint goes away when the board changes under it" {
  you = first_visit()
  you.tab.click("Hint")
  expect you.tab.is_visible("Do it")
  you.tap(1.5, 0.5)
  expect not you.tab.is_visible("Do it")
  you.tab.press("d")
  expect you.plates()[0] == "Plate A has 2 of 5 cells, and has no direction yet."
}

test "a hint crosses out a wrong cell, and offers to take it back" {
  you = first_visit()
  you.drag([(2.5, 2.5), (0.5, 2.5)])
  you.tab.press("h")
  expect you.tab.is_visible("The crossed cell, in row 3, column 1, belongs to another plate.")
  expect you.sees(0.5, 2.5) == "red"
  you.tab.click("Take it back")
  expect you.sizes() == [1, 2]
}

test "a chart and a warning go by a note, and a hint by the answer" {
  you = player.visit(:lesson(3))
  you.tab.click("Note")
  you.steer(1.5, 0.5, "north")
  you.tap(1.5, 1.0)
  expect you.tab.name_of(css(".chart tbody .arrow")) == "north"
  expect you.tab.texts(css(".change")) == ["·", "+1", "+2", "+1"]
  expect you.tab.count(css(".fits")) == 3 and you.sees(1.58, 1.0) == "yellow"
  you.tab.click("Hint")
  expect you.tab.texts(css(".coach p"))
    == ["The note in row 1, column 2 says north, but that cell drifts another way."]
  you.steer(1.5, 0.5, "south")
  expect you.sees(1.58, 1.0) == "red"
}

test "a hint takes back a wrong note from under a plate, and leaves it the cell" {
  you = player.visit(:lesson(3))
  you.note(2.5, 1.5, "west")
  you.drag([(2.5, 0.5), (2.5, 1.5)])
  expect you.plates()[0] == "Plate A has 2 of 4 cells, and drifts west."
  you.tab.click("Hint")
  expect you.tab.has_text(
    css(".coach"),
    "The note in row 2, column 3, under plate A, says west, but",
  )
  you.tab.click("Take it back")
  expect you.plates()[0] == "Plate A has 2 of 4 cells, and has no direction yet."
  expect you.notes().is_empty()
}

test "one hint offers a note with its seam's chart, and the next cites it" {
  set_time_limit(120s)  // It plays most of a lake.
  you = player.visit(:lesson(3))
  you.drag([(2.5, 2.5), (3.5, 2.5)])
  you.drag([(2.5, 2.5), (2.5, 3.5), (0.5, 3.5)])
  you.steer(2.5, 2.5, "east")
  you.steer(0.5, 2.5, "west")
  you.tab.click("Hint")
  expect you.tab.is_visible("So note row 2, column 3 as south.")
  expect you.tab.texts(css(".change")) == ["+1", "·", "−1", "0"]
  expect you.tab.texts(css(".fits")) == ["−1"]
  you.tab.click("Do it")
  expect you.notes() == ["The note in row 2, column 3 says south."]
  you.tab.click("Hint")
  expect you.tab.texts(css(".coach p"))[0]
    == "Plate B can't take the ringed cell in row 2, column 3, whose note says south."
  expect you.tab.count(css(".change")) == 0
  you.tab.click("Do it")
  expect you.plates()[0] == "Plate A has 3 of 4 cells, and drifts south."
}

test "a hint points out a border through a plate, and taking it back leaves the lake blank" {
  you = first_visit()
  you.tab.click("Border")
  you.tap(1.5, 1.0)
  you.tab.click("Hint")
  expect you.tab.texts(css(".coach h2, .coach p")) == [
    "One border too many",
    "The circled border, south of row 1, column 2, runs through a plate.",
  ]
  you.tab.click("Take it back")
  expect you.tab.is_disabled("Start over")
}

test "of two neighbors that drift alike, a hint takes back just the wrong one's direction" {
  you = player.visit(:lesson(2))
  you.steer(0.5, 1.5, "west")
  you.tap(1.5, 1.5)
  you.steer(1.5, 2.5, "west")
  you.tab.click("Hint")
  expect you.tab.texts(css(".coach h2, .coach p")) == [
    "Plate A is off course",
    "Plates A and C can't touch and both drift west.",
    "Plate A doesn't drift west.",
  ]
  you.tab.click("Take it back")
  expect you.plates()[0] == "Plate A has 2 of 3 cells, and has no direction yet."
  expect you.plates()[2] == "Plate C has 1 of 3 cells, and drifts west."
}

test "hints finish a volcano's last lake, which leads on to its first" {
  set_time_limit(120s)  // It plays a whole lake.
  you = player.visit(:wild(:erebus, 999_999_999))
  while you.tab.is_enabled("Hint") {
    you.tab.click("Hint")
    you.tab.click("Do it")
  }

  expect you.tab.texts(css(".coach p, .coach button")) == [
    "Every seam has come true. Your 5 plates meet along 13 edges: 7 separating, 5 closing, 1 slipping.",
    "On to Erebus 1",
  ]
}
