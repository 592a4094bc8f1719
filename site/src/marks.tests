// Reads back the small marks on the canvas that a player reasons from.
import test_tabs { TestColor }
import ./player { first_visit }

with test_tabs

const north_arrow = TestColor { r: 163, g: 200, b: 255, a: 255 }

test "a separating seam's arrowheads are broad beside it, and a closing one's are broad away from it" {
  first = first_visit()
  expect first.sees(2.35, 1.07) == "yellow" and first.sees(2.35, 1.16) != "yellow"
  second = player.visit(:lesson(2))
  expect second.sees(2.84, 1.35) == "pink" and second.sees(2.93, 1.35) != "pink"
}

test "a plate's letter hides no seam's arrowhead, even when its seam is tapped" {
  set_time_limit(120s)
  you = player.visit(:lesson(3))
  if each(false, true) { you.tap(2.5, 2.0) }
  expect (you.sees(2.29, 2.16), you.sees(2.155, 2.3)) == ("pink", "yellow")
}

test "a direction that's crossed off loses its point beside the number" {
  you = first_visit()
  expect you.color_at(2.5, 2.22) == north_arrow
  you.tap(2.5, 2.5)
  you.tab.right_click("Drift north")
  expect you.sees(2.5, 2.22) == "ash"
}

test "a plate's chevrons point the way that it drifts" {
  you = first_visit()
  you.tap(1.5, 0.5)
  you.steer(2.5, 0.5, "north")
  expect you.color_at(1.5, 0.44) == north_arrow and you.sees(1.5, 0.56) == "blue"
}

test "a hint rings just the cells that it gives" {
  you = first_visit()
  you.steer(2.5, 0.5, "north")
  you.steer(2.5, 2.5, "south")
  you.drag([(2.5, 0.5), (1.5, 0.5), (1.5, 1.5), (0.5, 1.5), (0.5, 2.5)])
  you.drag([(2.5, 2.5), (2.5, 1.5), (3.5, 1.5)])
  you.tab.click("Hint")
  expect you.tab.is_visible("Plate B takes the ringed cells")
  expect (you.sees(3.7, 0.5), you.sees(1.7, 2.5), you.sees(3.7, 1.5))
    == ("white", "white", "violet")
}

const paper = TestColor { r: 222, g: 206, b: 176, a: 255 }

test "a note is hidden under a plate, until a hint points it out" {
  you = player.visit(:lesson(3))
  you.note(2.5, 1.5, "west")
  expect you.color_at(2.7, 1.3) == paper and you.arrows_at(2.5, 1.5) == [:west]
  you.tap(2.5, 1.5)
  expect you.sees(2.7, 1.3) == "green"
  you.tab.click("Hint")
  expect you.arrows_at(2.5, 1.5) == [:west] and you.sees(2.87, 1.13) == "red"
}
