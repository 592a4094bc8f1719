// A second tap in the same place closes the compass that the first one opened.
import test_tabs { BoundingBox, css }
import ./geometry/point { center }
import ./logic/lakes { Lake }
import ./player { Player, on_a_phone }
import ./rules/grid { Cell }

with test_tabs

const largest = Lake.wild(:nyiragongo, 1)

fn tap_twice(you: Player, cell: Cell) {
  spot = center(cell)
  for compasses in [1, 0] {
    you.tap_with_finger(spot.x, spot.y)
    expect (cell, you.tab.count(css(".compass"))) == (cell, compasses)
  }
}

test "on a phone, a second tap by the shore chooses no drift, and writes no note" {
  set_time_limit(120s)
  (width, height) = each((390, 800), (360, 740))
  you = on_a_phone(largest, width: width, height: height)
  homes = largest.puzzle().clues.map(clue => clue.home)
  expect homes.size == 11
  for home in homes { tap_twice(you, home) }
  you.tab.tap("Note")
  for (x, y) in [(3, 0), (0, 4), (8, 4)] { tap_twice(you, Cell { x, y }) }
  expect you.tab.is_disabled("Undo")

  number = center(homes[3])
  you.tap_with_finger(number.x, number.y)
  you.tab.tap("Drift west")
  expect you.plates()[3].starts_with("Plate D") and you.plates()[3].ends_with("drifts west.")
}

fn is_on_screen(box: BoundingBox, width: Int, height: Int) -> Bool {
  min(box.x, box.y) >= 0.0 and box.x + box.width <= F64(width) and box.y + box.height <= F64(height)
}

test "on any screen, a compass is whole and uncovered, and a second tap closes it" {
  set_time_limit(120s)
  (width, height) = each((320, 568), (740, 360), (1366, 600))
  lake = Lake.wild(:ambrym, 1)
  you = on_a_phone(lake, width: width, height: height)
  you.tab.tap("Note")
  for cell in lake.puzzle().cells {
    // These run from every shore to the middle.
    if (cell.x + 2 * cell.y) % 3 != 0 { continue }
    spot = center(cell)
    you.tap_with_finger(spot.x, spot.y)
    arrows = you.tab.bounding_boxes(css(".point"))
    expect arrows.size == 4 and arrows.all(arrow => min(arrow.width, arrow.height) > 45.9)
    hub = you.tab.bounding_box("Close the compass")
    for button in arrows + [you.tab.bounding_box("Cross off")] {
      expect is_on_screen(button, width, height)
      expect not hub.overlaps(BoundingBox {
        ..button,
        x: button.x + 8.0,
        y: button.y + 8.0,
        width: button.width - 16.0,
        height: button.height - 16.0,
      })
    }

    you.tap_with_finger(spot.x, spot.y)
    expect (cell, you.tab.count(css(".compass"))) == (cell, 0)
  }

  expect you.tab.is_disabled("Undo")
}

// With Note, any of a plate's cells opens the compass, which is round the plate's number.
test "a compass that a plate's cell opened is closed by that cell, and by the number" {
  set_time_limit(120s)
  you = on_a_phone(:lesson(3), width: 320, height: 568)
  you.drag([(2.5, 2.5), (3.5, 2.5)])
  you.drag([(2.5, 2.5), (2.5, 3.5), (0.5, 3.5)])
  before = you.plates()
  you.tab.tap("Note")
  for (x, y) in [(3, 2), (2, 3), (1, 3), (0, 3)] {
    cell = Cell { x, y }
    tap_twice(you, cell)
    you.tap_with_finger(center(cell).x, center(cell).y)
    expect you.tab.name_of(css(".compass")) == "Drift of plate C"
    you.tap_with_finger(2.5, 2.5)
    expect you.tab.count(css(".compass")) == 0 and you.plates() == before
  }
}
