// Which move each tap and drag makes, with a mouse or a finger.
import test_tabs { css }
import ./player { Player, first_visit, on_a_phone }

with test_tabs

test "the lake shows its seams, and a drag spreads a plate" {
  you = first_visit()
  expect (you.sees(2.5, 1.0), you.sees(3.0, 0.5), you.sees(1.5, 1.5)) == ("yellow", "cyan", "dark")
  you.drag([(2.5, 0.5), (1.5, 0.5), (1.5, 1.5)])
  expect you.sizes() == [3, 1]
  expect (you.sees(1.5, 1.5), you.sees(0.5, 1.5)) == ("ash", "dark")
}

test "a drag that's refused says why" {
  you = first_visit()
  you.drag([(2.5, 0.5), (3.5, 0.5)])
  expect you.tab.texts(css(".notice")) == ["Plate A can't lie on both sides of a seam."]
  expect you.tab.is_disabled("Undo")
}

test "a tap gives a cell to a plate or takes it away, and asks when it's in doubt" {
  you = first_visit()
  you.tap(0.5, 1.5)
  expect you.tab.is_visible("Drag from a plate to say which one this cell joins.")
  you.tap(1.5, 0.5)
  you.tap(1.5, 2.5)
  you.tap(1.5, 1.5)
  expect you.sizes() == [2, 3]
  you.tap(1.5, 2.5)
  expect you.sizes() == [2, 1]
}

test "a tapped cell goes to the plate whose compass was last open, even after it's let go" {
  you = player.visit(:lesson(2))
  you.tap(1.5, 2.5)
  you.tab.click("Close the compass")
  you.tap(1.5, 1.5)
  expect you.sizes() == [1, 1, 2]
  you.tap(0.5, 1.5)
  you.tab.click("Close the compass")
  you.tap(1.5, 1.5)
  expect you.sizes() == [1, 1, 1]
  you.tap(1.5, 1.5)
  expect you.sizes() == [2, 1, 1]
}

test "a tapped cell doesn't join a plate across a border that you drew" {
  you = first_visit()
  you.tap(1.5, 2.5)
  you.tap(1.5, 0.5)
  you.tab.click("Border")
  you.tap(1.5, 1.0)
  you.tab.click("Fill")
  you.tap(1.5, 1.5)
  expect you.sizes() == [2, 3]
}

test "a drag, a tap or a key that a note refuses says so, and changes nothing" {
  you = player.visit(:lesson(3))
  you.note(2.5, 1.5, "south")
  you.steer(2.5, 0.5, "north")
  before = you.tab.stored(:local, "lava-lake.progress")
  match each("drag", "tap", "tap after a reload", "key") {
    "drag" => you.drag([(2.5, 0.5), (2.5, 1.5)])
    "tap" => you.tap(2.5, 1.5)
    "key" => for key in ["down", "shift+down"] { you.tab.press_in(css("canvas"), key) }
    else => {
      you.tab.reload()
      you.tap(2.5, 1.5)
    }
  }

  expect you.notice() == "The note in row 2, column 3 says south, but plate A drifts north."
  expect you.sizes() == [1, 1, 1] and you.tab.stored(:local, "lava-lake.progress") == before
}

test "borders fence the plates in" {
  you = first_visit()
  you.tab.click("Border")
  you.drag([(2.0, 1.0), (2.0, 2.0), (1.0, 2.0)])
  expect you.sizes() == [1, 1]
  expect you.sees(2.0, 1.5) == "lava"
  you.tap(1.0, 2.5)
  expect you.sizes() == [5, 5]
}

fn fenced_first_lesson(second_note: Str, is_dragged: Bool) -> Player {
  you = first_visit()
  you.note(0.5, 1.5, "north")
  you.note(0.5, 2.5, second_note)
  you.tab.click("Border")
  if is_dragged {
    you.drag([(2.0, 1.0), (2.0, 2.0), (1.0, 2.0), (1.0, 3.0)])
  } else {
    for (x, y) in [(2.0, 1.5), (1.5, 2.0), (1.0, 2.5)] { you.tap(x, y) }
  }

  you
}

test "a fence round notes that disagree doesn't fill, and the page says why" {
  you = fenced_first_lesson("south", each(false, true))
  expect you.sizes() == [1, 5]
  expect you.notice()
    == "Plate A can't fill its fence. The notes inside would leave it no direction."
}

test "when notes keep two fences from filling, the page names both plates" {
  you = first_visit()
  for (x, y) in [(0.5, 1.5), (3.5, 0.5)] { you.note(x, y, "north") }
  for (x, y) in [(0.5, 2.5), (3.5, 1.5)] { you.note(x, y, "south") }
  you.tab.click("Border")
  for (x, y) in [(2.0, 1.5), (1.5, 2.0), (1.0, 2.5)] { you.tap(x, y) }
  expect you.sizes() == [1, 1]
  expect you.notice()
    == "Plates A and B can't fill their fences. The notes inside would leave them no direction."
}

test "a fence round notes that agree fills, and its plate goes by them" {
  you = fenced_first_lesson("north", each(false, true))
  expect you.sizes() == [5, 5] and you.notice() == ""
  expect you.plates()[0] == "Plate A has 5 of 5 cells, and drifts north."
}

test "a drag is one step to undo, and so is starting over" {
  you = first_visit()
  you.lay_out_first_lesson()
  you.tab.click("Start over")
  expect you.sizes() == [1, 1]
  you.tab.click("Undo")
  you.tab.press("ctrl+z")
  expect you.sizes() == [5, 1]
  you.tab.click("Redo")
  expect you.sizes() == [5, 5]
}

test "an undo in the middle of a drag abandons the drag" {
  you = first_visit()
  you.tap(1.5, 0.5)
  you.hold([(2.5, 2.5), (1.5, 2.5)])
  you.tab.press("ctrl+z")
  you.point_at(0.5, 2.5)
  you.tab.pointer_up()
  expect you.sizes() == [1, 1]
}

test "a second finger doesn't disturb a drag" {
  you = on_a_phone(:lesson(1))
  you.touch(2.5, 0.5)
  you.slide(1.5, 0.5)
  you.touch(2.5, 2.5, finger: 2)
  you.slide(1.5, 2.5, finger: 2)
  you.tab.finger_up(finger: 2)
  you.slide(1.5, 1.5)
  you.tab.finger_up()
  expect you.sizes() == [3, 1]
}

test "a drag that's interrupted leaves no trace" {
  you = on_a_phone(:lesson(1))
  you.touch(2.5, 0.5)
  you.slide(1.5, 0.5)
  expect you.sees(1.5, 0.5) == "ash"
  you.tab.cancel_touch()
  expect you.sees(1.5, 0.5) == "dark" and you.tab.is_disabled("Undo")
}
