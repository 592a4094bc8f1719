import test_tabs { css, wait }
import ./player { first_visit }

with test_tabs

test "the tally counts what's done, and a false seam is marked on the lake" {
  you = first_visit()
  expect you.tab.texts(css(".tally div")) == ["Plates 0/2", "Drifts 0/2", "Seams 0/2"]
  you.lay_out_first_lesson()
  you.steer(2.5, 0.5, "north")
  expect you.tab.texts(css(".tally dd")) == ["2/2", "1/2", "0/2"]
  you.steer(2.5, 2.5, "east")
  expect you.tab.texts(css(".tally dd")) == ["2/2", "2/2", "1/2"]
  expect (you.sees(3.08, 0.5), you.sees(2.58, 1.0)) == ("red", "yellow")
}

test "the border between neighbors that drift alike turns red" {
  you = first_visit()
  you.lay_out_first_lesson()
  you.steer(2.5, 0.5, "north")
  expect you.sees(2.0, 1.25) == "lava"
  you.steer(2.5, 2.5, "north")
  expect you.sees(2.0, 1.25) == "red"
}

test "the legend has every pair of motions under its kind" {
  tab = first_visit().tab
  expect ["separating", "closing", "slipping"].map(
    kind => tab.count(css(".kind-{kind} .pairs svg"))
  ) == [5, 5, 2]
  expect tab.name_of(css(".kind-closing .pairs svg:first-child"))
    == "north on the left, west on the right"
}

test "a solved lake drifts the way its plates point, and can't be spoiled by a stray tap" {
  you = first_visit()
  you.solve_first_lesson()
  you.tap(0.5, 2.5)
  expect you.tab.texts(css(".coach p")) == [
    "Every seam has come true. Your 2 plates meet along 5 edges: 2 separating, 0 closing, 3 slipping.",
  ]
  wait(4s)

  // Lava opens behind each plate, and not ahead of it.
  expect (you.sees(0.25, 2.9), you.sees(0.25, 1.1)) == ("lava", "blue")
  expect (you.sees(3.8, 0.1), you.sees(3.8, 1.9)) == ("lava", "violet")
  you.tab.click("Undo")
  expect not you.tab.is_visible("The lake is adrift") and you.sees(0.25, 2.85) == "blue"
}

test "with reduced motion, a solved lake shows its drift as a still picture" {
  you = first_visit()
  you.tab.set_reduced_motion(true)
  you.solve_first_lesson()
  expect you.sees(0.25, 2.9) == "lava"
  before = you.color_at(0.25, 2.9)
  wait(2s)
  expect you.color_at(0.25, 2.9) == before
}

test "shortcuts don't reach the lake from behind the help" {
  you = first_visit()
  you.tap(1.5, 0.5)
  you.tab.click("How to play")
  expect you.tab.is_visible("The rules")
  you.tab.press("ctrl+z")
  you.tab.press("escape")
  expect not you.tab.is_visible("The rules") and you.sizes() == [2, 1]
}

test "random use doesn't break the page" {
  set_time_limit(120s)
  first_visit().tab.run_random_steps(60)
}
