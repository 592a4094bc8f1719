// A second tap in the same place closes the compass that the first one opened.
import test_tabs { css }
import ./geometry/point { center }
import ./logic/lakes { Lake }
import ./player { Player, on_a_phone }
import ./rules/grid { Cell }

with test_tabs

const largest = Lake.wild(:nyiragongo, 1)

fn tap_twice(you: Player, cell: Cell) {
  spot = center(cell)
  for compasses in [1, 0] {
    you.tap_with_finger(spot.x, spot.y)
    expect (cell, you.tab.count(css(".compass"))) == (cell, compasses)
  }
}

test "on a phone, a second tap by the shore chooses no drift, and writes no note" {
  set_time_limit(120s)
  (width, height) = each((390, 800), (360, 740))
  you = on_a_phone(largest, width: width, height: height)
  homes = largest.puzzle().clues.map(clue => clue.home)
  expect homes.size == 11
  for home in homes { tap_twice(you, home) }
  you.tab.tap("Note")
  for (x, y) in [(3, 0), (0, 4), (8, 4)] { tap_twice(you, Cell { x, y }) }
  expect you.tab.is_disabled("Undo")

  number = center(homes[3])
  you.tap_with_finger(number.x, number.y)
  you.tab.tap("Drift west")
  expect you.plates()[3].starts_with("Plate D") and you.plates()[3].ends_with("drifts west.")
}
