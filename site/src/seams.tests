// Tapping a seam on the page, and the chart that opens. play/target.tests has where a seam ends.
import test_tabs { css }
import ./player { Player, first_visit }

with test_tabs

// The four arrowheads of the third lesson's closing seam, and two points of its line.
const closing_seam = [(2.3, 1.87), (2.7, 1.87), (2.3, 2.13), (2.7, 2.13), (2.25, 2.0), (2.75, 2.0)]

fn give_a_the_second_row(you: Player) {
  for x in [2.5, 1.5, 3.5] { you.tap(x, 1.5) }
  expect you.sizes() == [4, 1, 1]
}

test "with any tool, a seam's line and arrowheads open its chart, and leave the board alone" {
  set_time_limit(120s)  // It opens and closes the chart 18 times.
  uses_finger = each(false, true)
  you = if uses_finger { player.on_a_phone(:lesson(3)) } else { player.visit(:lesson(3)) }
  give_a_the_second_row(you)
  for tool in ["Fill", "Border", "Note"] {
    you.tab.click(tool)
    for (x, y) in closing_seam {
      if uses_finger { you.tap_with_finger(x, y) } else { you.tap(x, y) }
      expect you.sizes() == [4, 1, 1] and you.tab.count(css(".compass")) == 0
      expect you.tab.texts(css(".coach h2")) == ["A closing seam"]

      // Otherwise the next tap would put the chart away.
      you.tab.press("escape")
    }
  }

  you.tab.click("Undo")
  expect you.sizes() == [3, 1, 1]
}

test "the nearer of two seams is tapped, but not by a tap on a cell's center or by a drag" {
  you = player.visit(:lesson(3))
  give_a_the_second_row(you)
  you.tap(2.1, 2.3)
  expect you.tab.texts(css(".coach h2")) == ["A separating seam"]
  you.tap(2.5, 2.5)
  expect you.tab.name_of(css(".compass")) == "Drift of plate C"
  you.tab.click("Close the compass")
  you.tap(3.5, 1.5)
  expect you.sizes() == [3, 1, 1]
  you.drag([(2.7, 1.87), (3.5, 1.5)])
  expect you.sizes() == [4, 1, 1]
}

test "a second tap on a seam puts its chart away" {
  you = first_visit()
  you.tap(2.5, 0.95)
  expect you.tab.texts(css(".bank")).map(text => text.lower_ascii())
    == ["bare crust south side", "plate a north side"]
  you.tap(2.5, 1.05)
  expect you.tab.count(css(".bank")) == 0
}

test "a tapped seam is compared again as the player narrows the motions" {
  you = first_visit()
  you.tap(2.5, 1.0)
  expect you.tab.is_visible("5 pairs of the motions that are open would make it.")
  expect you.tab.texts(css(".change")).join(" ") == "· +1 +2 +1 −1 · +1 0 −2 −1 · −1 −1 0 +1 ·"
  you.steer(2.5, 0.5, "east")
  expect you.tab.texts(css(".change")) == ["−1", "·", "+1", "0"]
  you.steer(2.5, 0.5, "south")
  expect you.tab.is_visible("None of the motions that you've left open would make it.")
  you.tab.press("escape")
  expect you.tab.count(css(".change")) == 0
}

test "the chart says what its figures and dots mean" {
  you = first_visit()
  you.tap(2.5, 1.0)
  expect you.tab.has_text(css(".chart"), "+ is separating, − is closing and 0 is slipping")
  expect you.tab.has_text(css(".chart"), "never drift alike")
}
