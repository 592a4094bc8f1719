import test_tabs { css }
import ./player { first_visit }

with test_tabs

test "a hint compares the motions across a seam, and changes nothing until it's followed" {
  you = first_visit()
  you.lay_out_first_lesson()
  you.steer(2.5, 0.5, "north")
  you.tab.click("Hint")
  expect you.tab.texts(css(".coach h2")) == ["Plate B drifts south"]
  expect you.tab.texts(css(".change")) == ["·", "+1", "0", "−1"]
  expect you.tab.texts(css(".fits")) == ["0"]
  expect you.sees(3.4, 0.5) == "white"
  expect you.plates()[1] == "Plate B has 5 of 5 cells, and has no direction yet."
  you.tab.click("Do it")
  expect you.tab.is_visible("The lake is adrift") and you.tab.is_disabled("Hint")
}

test "a hint goes away when the board changes under it" {
  you = first_visit()
  you.tab.click("Hint")
  expect you.tab.is_visible("Do it")
  you.tap(1.5, 0.5)
  expect not you.tab.is_visible("Do it")
  you.tab.press("d")
  expect you.plates()[0] == "Plate A has 2 of 5 cells, and has no direction yet."
}

test "a hint crosses out a wrong cell, and offers to take it back" {
  you = first_visit()
  you.drag([(2.5, 2.5), (0.5, 2.5)])
  you.tab.press("h")
  expect you.tab.is_visible("The crossed cell, in row 3, column 1, belongs to another plate.")
  expect you.sees(0.5, 2.5) == "red"
  you.tab.click("Take it back")
  expect you.sizes() == [1, 2]
}

test "a tapped seam is compared again as the player narrows the motions" {
  you = first_visit()
  you.tap(2.5, 1.0)
  expect you.tab.is_visible("5 pairs of the motions that are open would make it.")
  expect you.tab.texts(css(".change")).join(" ") == "· +1 +2 +1 −1 · +1 0 −2 −1 · −1 −1 0 +1 ·"
  you.steer(2.5, 0.5, "east")
  expect you.tab.texts(css(".change")) == ["−1", "·", "+1", "0"]
  you.steer(2.5, 0.5, "south")
  expect you.tab.is_visible("None of the motions that you've left open would make it.")
  you.tab.press("escape")
  expect you.tab.count(css(".change")) == 0
}

test "a second tap on a seam puts its chart away" {
  you = first_visit()
  you.tap(2.5, 0.95)
  expect you.tab.texts(css(".bank")).map(text => text.lower_ascii())
    == ["bare crust south side", "plate a north side"]
  you.tap(2.5, 1.05)
  expect you.tab.count(css(".bank")) == 0
}

test "the chart says what its figures and dots mean" {
  you = first_visit()
  you.tap(2.5, 1.0)
  expect you.tab.has_text(css(".chart"), "+ is separating, − is closing and 0 is slipping")
  expect you.tab.has_text(css(".chart"), "never drift alike")
}
