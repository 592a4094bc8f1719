// The parts of the page that lie round the lake.
import test_tabs { css }
import ./player { first_visit }

with test_tabs

test "the first lesson goes from blank to adrift as README.md shows" {
  set_time_limit(120s)  // It plays a whole lake.
  you = first_visit()
  you.drag([(2.5, 2.5), (2.5, 1.5), (3.5, 1.5), (3.5, 0.5)])
  expect you.sizes() == [1, 4]
  you.drag([(2.5, 0.5), (1.5, 0.5), (1.5, 1.5), (0.5, 1.5), (0.5, 2.5)])
  you.tap(1.5, 2.5)
  expect you.sizes() == [5, 5]
  you.steer(2.5, 0.5, "north")
  you.steer(2.5, 2.5, "south")
  expect you.tab.texts(css(".coach h2, .coach button")) == ["The lake is adrift", "On to Lesson 2"]
}

test "the tally counts what's done, and a false seam is marked on the lake" {
  you = first_visit()
  expect you.tab.texts(css(".tally div")) == ["Plates 0/2", "Drifts 0/2", "Seams 0/2"]
  you.lay_out_first_lesson()
  you.steer(2.5, 0.5, "north")
  expect you.tab.texts(css(".tally dd")) == ["2/2", "1/2", "0/2"]
  you.steer(2.5, 2.5, "east")
  expect you.tab.texts(css(".tally dd")) == ["2/2", "2/2", "1/2"]
  expect (you.sees(3.08, 0.5), you.sees(2.58, 1.0)) == ("red", "yellow")
}

test "the legend has every pair of motions under its kind" {
  tab = first_visit().tab
  expect ["separating", "closing", "slipping"].map(
    kind => tab.count(css(".kind-{kind} .pairs svg"))
  ) == [5, 5, 2]
  expect tab.name_of(css(".kind-closing .pairs svg:first-child"))
    == "north on the left, west on the right"
}

test "shortcuts don't reach the lake from behind the help" {
  you = first_visit()
  you.tap(1.5, 0.5)
  you.tab.click("How to play")
  expect you.tab.is_visible("The rules")
  you.tab.press("ctrl+z")
  you.tab.press("escape")
  expect not you.tab.is_visible("The rules") and you.sizes() == [2, 1]
}

test "random use doesn't break the page" {
  set_time_limit(120s)  // Some of its steps reload the page.
  first_visit().tab.run_random_steps(60)
}
