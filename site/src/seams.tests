// Taps the third lesson's seams, away from their middles.
import test_tabs { css }
import ./player { Player }

with test_tabs

// The closing seam's four arrowheads, and two points of its line.
const closing_seam = [(2.3, 1.87), (2.7, 1.87), (2.3, 2.13), (2.7, 2.13), (2.25, 2.0), (2.75, 2.0)]

fn give_a_the_second_row(you: Player) {
  for x in [2.5, 1.5, 3.5] { you.tap(x, 1.5) }
  expect you.sizes() == [4, 1, 1]
}

test "with any tool, a seam's line and arrowheads open its chart, and leave the board alone" {
  set_time_limit(120s)
  uses_finger = each(false, true)
  you = if uses_finger { player.on_a_phone(:lesson(3)) } else { player.visit(:lesson(3)) }
  give_a_the_second_row(you)
  for tool in ["Fill", "Border", "Note"] {
    you.tab.click(tool)
    for (x, y) in closing_seam {
      if uses_finger { you.tap_with_finger(x, y) } else { you.tap(x, y) }
      expect you.sizes() == [4, 1, 1] and you.tab.count(css(".compass")) == 0
      expect you.tab.texts(css(".coach h2")) == ["A closing seam"]

      // Otherwise the next tap would put the chart away.
      you.tab.press("escape")
    }
  }

  you.tab.click("Undo")
  expect you.sizes() == [3, 1, 1]
}

test "the nearer of two seams is tapped, but not by a tap on a cell's center or by a drag" {
  set_time_limit(120s)
  you = player.visit(:lesson(3))
  give_a_the_second_row(you)
  you.tap(2.1, 2.3)
  expect you.tab.texts(css(".coach h2")) == ["A separating seam"]
  you.tap(2.5, 2.5)
  expect you.tab.name_of(css(".compass")) == "Drift of plate C"
  you.tab.click("Close the compass")
  you.tap(3.5, 1.5)
  expect you.sizes() == [3, 1, 1]
  you.drag([(2.7, 1.87), (3.5, 1.5)])
  expect you.sizes() == [4, 1, 1]
}
