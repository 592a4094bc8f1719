import test_tabs { css, wait }
import ./player { first_visit }

with test_tabs

test "the lake shows its seams, and a drag spreads a plate" {
  you = first_visit()
  expect (you.sees(2.5, 1.0), you.sees(3.0, 0.5), you.sees(1.5, 1.5)) == ("yellow", "cyan", "dark")
  you.drag([(2.5, 0.5), (1.5, 0.5), (1.5, 1.5)])
  expect you.sizes() == [3, 1]
  expect (you.sees(1.5, 1.5), you.sees(0.5, 1.5)) == ("ash", "dark")
}

test "a drag that's refused says why" {
  you = first_visit()
  you.drag([(2.5, 0.5), (3.5, 0.5)])
  expect you.tab.texts(css(".notice")) == ["Plate A can't lie on both sides of a seam."]
  expect you.tab.is_disabled("Undo")
}

test "a tap gives a cell to a plate or takes it away, and asks when it's in doubt" {
  you = first_visit()
  you.tap(0.5, 1.5)
  expect you.tab.is_visible("Drag from a plate to say which one this cell joins.")
  you.tap(1.5, 0.5)
  you.tap(1.5, 2.5)
  you.tap(1.5, 1.5)
  expect you.sizes() == [2, 3]
  you.tap(1.5, 2.5)
  expect you.sizes() == [2, 1]
}

test "a tapped cell doesn't join a plate across a border that you drew" {
  you = first_visit()
  you.tap(1.5, 2.5)
  you.tap(1.5, 0.5)
  you.tab.click("Border")
  you.tap(1.5, 1.0)
  you.tab.click("Fill")
  you.tap(1.5, 1.5)
  expect you.sizes() == [2, 3]
}

test "borders fence the plates in" {
  you = first_visit()
  you.tab.click("Border")
  you.drag([(2.0, 1.0), (2.0, 2.0), (1.0, 2.0)])
  expect you.sizes() == [1, 1]
  expect you.sees(2.0, 1.5) == "lava"
  you.tap(1.0, 2.5)
  expect you.sizes() == [5, 5]
}

test "the compass chooses a direction, which tints the plate, or crosses some off" {
  you = first_visit()
  you.lay_out_first_lesson()
  you.steer(2.5, 0.5, "west")
  you.tap(2.5, 2.5)
  you.tab.right_click("Drift north")
  you.tab.click("Cross off")
  you.tab.click("Cross off west")
  expect you.plates() == [
    "Plate A has 5 of 5 cells, and drifts west.",
    "Plate B has 5 of 5 cells, and may drift east or south.",
  ]
  you.tab.click("Cross off south")
  expect not you.tab.is_visible("Cross off")
  expect (you.sees(0.25, 1.25), you.sees(3.75, 1.25)) == ("green", "ochre")
}

test "a tap that closes the compass does nothing else" {
  you = first_visit()
  you.tap(2.5, 0.5)
  expect you.tab.is_visible("Drift north")
  you.tap(1.5, 2.5)
  expect not you.tab.is_visible("Drift north")
  expect you.sizes() == [1, 1]
}

test "a drag is one step to undo, and so is starting over" {
  you = first_visit()
  you.lay_out_first_lesson()
  you.tab.click("Start over")
  expect you.sizes() == [1, 1]
  you.tab.click("Undo")
  you.tab.press("ctrl+z")
  expect you.sizes() == [5, 1]
  you.tab.click("Redo")
  expect you.sizes() == [5, 5]
}

test "an undo in the middle of a drag abandons the drag" {
  you = first_visit()
  you.tap(1.5, 0.5)
  you.hold([(2.5, 2.5), (1.5, 2.5)])
  you.tab.press("ctrl+z")
  you.point_at(0.5, 2.5)
  you.tab.pointer_up()
  expect you.sizes() == [1, 1]
}

test "the tally counts what's done, and a false seam is marked on the lake" {
  you = first_visit()
  expect you.tab.texts(css(".tally div")) == ["Plates 0/2", "Drifts 0/2", "Seams 0/2"]
  you.lay_out_first_lesson()
  you.steer(2.5, 0.5, "north")
  expect you.tab.texts(css(".tally dd")) == ["2/2", "1/2", "0/2"]
  you.steer(2.5, 2.5, "east")
  expect you.tab.texts(css(".tally dd")) == ["2/2", "2/2", "1/2"]
  expect (you.sees(3.08, 0.5), you.sees(2.58, 1.0)) == ("red", "yellow")
}

test "the border between neighbors that drift alike turns red" {
  you = first_visit()
  you.lay_out_first_lesson()
  you.steer(2.5, 0.5, "north")
  expect you.sees(2.0, 1.25) == "lava"
  you.steer(2.5, 2.5, "north")
  expect you.sees(2.0, 1.25) == "red"
}

test "the legend has every pair of motions under its kind" {
  tab = first_visit().tab
  expect ["separating", "closing", "slipping"].map(
    kind => tab.count(css(".kind-{kind} .pairs svg"))
  ) == [5, 5, 2]
  expect tab.name_of(css(".kind-closing .pairs svg:first-child"))
    == "north on the left, west on the right"
}

test "a solved lake drifts the way its plates point, and can't be spoiled by a stray tap" {
  you = first_visit()
  you.solve_first_lesson()
  you.tap(0.5, 2.5)
  expect you.tab.texts(css(".coach p")) == [
    "Every seam has come true. Your 2 plates meet along 5 edges: 2 separating, 0 closing, 3 slipping.",
  ]
  wait(4s)

  // Lava opens behind each plate, and not ahead of it.
  expect (you.sees(0.25, 2.9), you.sees(0.25, 1.1)) == ("lava", "blue")
  expect (you.sees(3.8, 0.1), you.sees(3.8, 1.9)) == ("lava", "violet")
  you.tab.click("Undo")
  expect not you.tab.is_visible("The lake is adrift") and you.sees(0.25, 2.85) == "blue"
}

test "with reduced motion, a solved lake shows its drift as a still picture" {
  you = first_visit()
  you.tab.set_reduced_motion(true)
  you.solve_first_lesson()
  expect you.sees(0.25, 2.9) == "lava"
  before = you.color_at(0.25, 2.9)
  wait(2s)
  expect you.color_at(0.25, 2.9) == before
}

test "shortcuts don't reach the lake from behind the help" {
  you = first_visit()
  you.tap(1.5, 0.5)
  you.tab.click("How to play")
  expect you.tab.is_visible("The rules")
  you.tab.press("ctrl+z")
  you.tab.press("escape")
  expect not you.tab.is_visible("The rules") and you.sizes() == [2, 1]
}

test "random use doesn't break the page" {
  set_time_limit(120s)
  first_visit().tab.run_random_steps(60)
}

test "a tapped cell goes to the plate whose compass was last open, even after it's let go" {
  you = player.visit(:lesson(2))
  you.tap(1.5, 2.5)
  you.tab.click("Close the compass")
  you.tap(1.5, 1.5)
  expect you.sizes() == [1, 1, 2]
  you.tap(0.5, 1.5)
  you.tab.click("Close the compass")
  you.tap(1.5, 1.5)
  expect you.sizes() == [1, 1, 1]
  you.tap(1.5, 1.5)
  expect you.sizes() == [2, 1, 1]
}

test "with a compass open, a number or a seam can still be tapped, but an edge only closes it" {
  you = player.visit(:lesson(3))
  you.tap(2.5, 2.5)
  you.tab.click("Cross off")
  expect you.tab.attribute("Cross off", "aria-pressed") == "true"
  you.tap(2.5, 0.5)
  expect you.tab.name_of(css(".compass")) == "Drift of plate A"
  expect you.tab.attribute("Cross off", "aria-pressed") == "false"
  you.tap(0.5, 3.0)
  expect you.tab.count(css(".compass")) == 0 and you.tab.is_visible("A slipping seam")
  you.tab.click("Border")
  you.tap(2.5, 0.5)
  expect you.tab.count(css(".compass")) == 1
  you.tap(1.0, 1.5)
  expect you.tab.count(css(".compass")) == 0 and you.tab.is_disabled("Undo")
  you.tap(1.0, 1.5)
  expect you.tab.is_enabled("Undo")
}
