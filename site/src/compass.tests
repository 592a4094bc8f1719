// Opening, using and closing a compass, whether it's a plate's or a bare cell's.
import test_tabs { BoundingBox, css, wait }
import ./geometry/point { center }
import ./logic/lakes { Lake }
import ./player { Player, first_visit, on_a_phone }

with test_tabs

test "the compass chooses a direction, which tints the plate, or crosses some off" {
  you = first_visit()
  you.lay_out_first_lesson()
  you.steer(2.5, 0.5, "west")
  you.tap(2.5, 2.5)
  you.tab.right_click("Drift north")
  you.tab.click("Cross off")
  you.tab.click("Cross off west")
  expect you.plates() == [
    "Plate A has 5 of 5 cells, and drifts west.",
    "Plate B has 5 of 5 cells, and may drift east or south.",
  ]
  you.tab.click("Cross off south")
  expect not you.tab.is_visible("Cross off")
  expect (you.sees(0.25, 1.25), you.sees(3.75, 1.25)) == ("green", "ochre")
}

test "a tap that closes the compass does nothing else" {
  you = first_visit()
  you.tap(2.5, 0.5)
  expect you.tab.is_visible("Drift north")
  you.tap(1.5, 2.5)
  expect not you.tab.is_visible("Drift north")
  expect you.sizes() == [1, 1]
}

test "with a compass open, a number or a seam can still be tapped, but an edge only closes it" {
  you = player.visit(:lesson(3))
  you.tap(2.5, 2.5)
  you.tab.click("Cross off")
  expect you.tab.attribute("Cross off", "aria-pressed") == "true"
  you.tap(2.5, 0.5)
  expect you.tab.name_of(css(".compass")) == "Drift of plate A"
  expect you.tab.attribute("Cross off", "aria-pressed") == "false"
  you.tap(0.5, 3.0)
  expect you.tab.count(css(".compass")) == 0 and you.tab.is_visible("A slipping seam")
  you.tab.click("Border")
  you.tap(2.5, 0.5)
  expect you.tab.count(css(".compass")) == 1
  you.tap(1.0, 1.5)
  expect you.tab.count(css(".compass")) == 0 and you.tab.is_disabled("Undo")
  you.tap(1.0, 1.5)
  expect you.tab.is_enabled("Undo")
}

test "with Note, a bare cell has a compass of its own, and a plate's cell has its plate's" {
  you = player.visit(:lesson(3))
  you.drag([(2.5, 0.5), (2.5, 1.5)])
  you.tab.press("o")
  you.steer(3.5, 1.5, "east")
  you.steer(2.5, 1.5, "west")
  you.drag([(0.5, 2.5), (0.5, 1.5)])
  expect you.notes() == ["The note in row 2, column 4 says east."]
  expect you.plates()[0] == "Plate A has 2 of 4 cells, and drifts west."
    and you.sizes() == [2, 1, 1]
  you.steer(3.5, 1.5, "east")
  expect you.notes().is_empty()
}

test "a compass marks what notes rule out, and choosing that anyway is one step to undo" {
  you = player.visit(:lesson(3))
  you.note(2.5, 1.5, "south")
  you.note(3.5, 1.5, "east or south")
  you.drag([(2.5, 0.5), (2.5, 1.5), (3.5, 1.5)])
  you.tap(2.5, 0.5)
  expect you.tab.count(css(".forbidden")) == 3 and you.tab.count(css(".forbidden.south")) == 0
  expect you.tab.has_text(css(".compass"), "Notes rule out drifting north, east or west.")
  you.tab.click("Drift east")
  expect you.plates()[0] == "Plate A has 3 of 4 cells, and drifts east."
  expect you.notes() == ["The note in row 2, column 4, under plate A, says east or south."]
  you.tab.click("Undo")
  expect you.plates()[0] == "Plate A has 3 of 4 cells, and drifts south."
  expect you.notes()[0] == "The note in row 2, column 3, under plate A, says south."
}

test "crossing off the last direction opens a plate's compass again, and leaves a cell no note" {
  you = player.visit(:lesson(3))
  you.tab.click("Note")
  you.steer(2.5, 0.5, "north")
  you.steer(2.5, 1.5, "south")
  expect you.plates()[0] == "Plate A has 1 of 4 cells, and drifts north."
  expect you.notes() == ["The note in row 2, column 3 says south."]
  for (y, last) in [(0.5, "north"), (1.5, "south")] {
    you.tap(2.5, y)
    you.tab.click("Cross off")
    you.tab.click("Cross off {last}")
    you.tab.click("Close the compass")
  }

  expect you.plates()[0] == "Plate A has 1 of 4 cells, and has no direction yet."
  expect you.notes().is_empty()
}

test "a cell's compass closes if another tab gives the cell to a plate" {
  (first, second) = (player.visit(:lesson(3)), player.visit(:lesson(3)))
  first.tab.click("Note")
  first.tap(2.5, 1.5)
  expect first.tab.is_visible("Drift north")
  second.tap(2.5, 1.5)
  wait(100ms)
  expect not first.tab.is_visible("Drift north") and first.sizes() == [2, 1, 1]
}

test "a compass at the screen's edge stays on it, and the tap that opens it presses nothing" {
  you = on_a_phone(:lesson(2))
  you.tap_with_finger(0.3, 1.5)
  wait(1s)
  expect you.plates()[0] == "Plate A has 1 of 3 cells, and has no direction yet."
  expect you.tab.bounding_box(css(".compass")).x >= 0.0
  you.tab.tap("Drift west")
  expect you.plates()[0] == "Plate A has 1 of 3 cells, and drifts west."
}

const largest = Lake.wild(:nyiragongo, 1)

fn tap_twice(you: Player, cell: Cell) {
  spot = center(cell)
  for compasses in [1, 0] {
    you.tap_with_finger(spot.x, spot.y)
    expect (cell, you.tab.count(css(".compass"))) == (cell, compasses)
  }
}

test "on a phone, a second tap by the shore chooses no drift, and writes no note" {
  set_time_limit(120s)  // It taps every number of the largest lake twice.
  (width, height) = each((390, 800), (360, 740))
  you = on_a_phone(largest, width: width, height: height)
  homes = largest.puzzle().clues.map(clue => clue.home)
  expect homes.size == 11
  for home in homes { tap_twice(you, home) }
  you.tab.tap("Note")
  for (x, y) in [(3, 0), (0, 4), (8, 4)] { tap_twice(you, Cell { x, y }) }
  expect you.tab.is_disabled("Undo")

  number = center(homes[3])
  you.tap_with_finger(number.x, number.y)
  you.tab.tap("Drift west")
  expect you.plates()[3].starts_with("Plate D") and you.plates()[3].ends_with("drifts west.")
}

fn is_on_screen(box: BoundingBox, width: Int, height: Int) -> Bool {
  min(box.x, box.y) >= 0.0 and box.x + box.width <= F64(width) and box.y + box.height <= F64(height)
}

test "on any screen, a compass is whole and uncovered, and a second tap closes it" {
  set_time_limit(120s)  // It opens and measures a dozen compasses.
  (width, height) = each((320, 568), (740, 360), (1366, 600))
  lake = Lake.wild(:ambrym, 1)
  you = on_a_phone(lake, width: width, height: height)
  you.tab.tap("Note")
  for cell in lake.puzzle().cells {
    // These run from every shore to the middle.
    if (cell.x + 2 * cell.y) % 3 != 0 { continue }
    spot = center(cell)
    you.tap_with_finger(spot.x, spot.y)
    arrows = you.tab.bounding_boxes(css(".point"))
    expect arrows.size == 4 and arrows.all(arrow => min(arrow.width, arrow.height) > 45.9)
    hub = you.tab.bounding_box("Close the compass")
    for button in arrows + [you.tab.bounding_box("Cross off")] {
      expect is_on_screen(button, width, height)
      expect not hub.overlaps(BoundingBox {
        ..button,
        x: button.x + 8.0,
        y: button.y + 8.0,
        width: button.width - 16.0,
        height: button.height - 16.0,
      })
    }

    you.tap_with_finger(spot.x, spot.y)
    expect (cell, you.tab.count(css(".compass"))) == (cell, 0)
  }

  expect you.tab.is_disabled("Undo")
}

// With Note, any of a plate's cells opens the compass, which is round the plate's number.
test "a compass that a plate's cell opened is closed by that cell, and by the number" {
  set_time_limit(120s)  // It opens eight compasses.
  you = on_a_phone(:lesson(3), width: 320, height: 568)
  you.drag([(2.5, 2.5), (3.5, 2.5)])
  you.drag([(2.5, 2.5), (2.5, 3.5), (0.5, 3.5)])
  before = you.plates()
  you.tab.tap("Note")
  for (x, y) in [(3, 2), (2, 3), (1, 3), (0, 3)] {
    cell = Cell { x, y }
    tap_twice(you, cell)
    you.tap_with_finger(center(cell).x, center(cell).y)
    expect you.tab.name_of(css(".compass")) == "Drift of plate C"
    you.tap_with_finger(2.5, 2.5)
    expect you.tab.count(css(".compass")) == 0 and you.plates() == before
  }
}
