// Saving, and sharing the work between tabs.
import test_tabs { css, wait }
import ./player { Player, first_visit }

with test_tabs

test "work outlasts a reload, and so does an undo" {
  you = first_visit()
  you.lay_out_first_lesson()
  you.tab.click("Undo")
  you.tab.reload()
  expect you.sizes() == [5, 1]
}

test "a plate goes by a note until it lets the cell go, even across a reload" {
  you = player.visit(:lesson(3))
  you.note(2.5, 1.5, "south or west")
  you.tap(2.5, 0.5)
  you.tab.right_click("Drift west")
  you.tab.click("Close the compass")
  you.drag([(2.5, 0.5), (2.5, 1.5)])
  expect you.plates()[0] == "Plate A has 2 of 4 cells, and drifts south."
  you.tab.reload()
  you.tap(2.5, 1.5)
  expect you.notes() == ["The note in row 2, column 3 says south or west."]
  expect you.plates()[0] == "Plate A has 1 of 4 cells, and may drift north, east or south."
}

test "the next visit starts at the last lake, and the list shows which are solved" {
  you = first_visit()
  you.solve_first_lesson()
  you.tab.click("On to Lesson 2")
  you.tab.visit("/")
  you.tab.click("Lesson 2")
  expect you.tab.count(css(".lake.primary")) == 1
  you.tab.click("Lesson 1, solved")
  expect you.tab.is_visible("The lake is adrift")
}

test "solving the last lake of a row opens another row" {
  tab = first_visit().tab
  tab.click("Lesson 1")
  expect not tab.is_visible("Erebus 9")
  tab.store(:local, "lava-lake.progress", `{"solved":["erebus-8"],"drafts":{}}`)
  expect tab.is_visible("Erebus 16") and not tab.is_visible("Masaya 9")
}

test "two tabs on one lake share the work, and neither can undo the other's" {
  (first, second) = (first_visit(), first_visit())
  first.tap(1.5, 0.5)
  wait(1s)
  second.tap(1.5, 2.5)
  wait(1s)
  expect first.sizes() == [2, 2] and first.tab.is_disabled("Undo")
}

test "two tabs share their notes, and Start over clears them" {
  (first, second) = (player.visit(:lesson(3)), player.visit(:lesson(3)))
  first.note(2.5, 1.5, "south")
  wait(100ms)
  expect second.notes() == ["The note in row 2, column 3 says south."]
  second.tab.click("Start over")
  wait(100ms)
  expect first.notes().is_empty() and second.notes().is_empty()
}

test "a tab follows another that solves its lake, and that starts it over" {
  set_time_limit(120s)  // It plays a whole lake, with two tabs drawing.
  (first, second) = (first_visit(), first_visit())
  second.solve_first_lesson()
  wait(100ms)
  expect first.tab.is_visible("The lake is adrift")
  second.tab.click("Start over")
  wait(100ms)
  expect first.sizes() == [1, 1]
}

test "a drag doesn't erase a move that another tab makes meanwhile" {
  (first, second) = (first_visit(), first_visit())
  first.hold([(2.5, 0.5), (1.5, 0.5)])
  second.tap(1.5, 2.5)
  wait(100ms)
  first.tab.pointer_up()
  wait(100ms)
  expect second.sizes()[1] == 2
}

// Everything that takes two steps, with time for the board to change in between.
type Gesture = tap | fill | border | compass | hint

fn Gesture.begin(self, you: Player) {
  match self {
    :tap => you.hold([(1.5, 0.5)])
    :fill => you.hold([(2.5, 0.5), (1.5, 0.5)])
    :border => {
      you.tab.click("Border")
      you.hold([(2.0, 1.0), (2.0, 2.0)])
    }
    :compass => you.tap(2.5, 0.5)
    :hint => you.tab.click("Hint")
  }
}

fn Gesture.finish(self, you: Player) {
  match self {
    :tap | :fill | :border => you.tab.pointer_up()
    :compass => you.tab.press("n")
    :hint => you.tab.press("d")
  }
}

test "another tab's work outlasts whatever is half done here" {
  you = first_visit()
  gesture = each(Gesture.all)
  gesture.begin(you)
  plates = `[{"cells":[],"options":[]},{"cells":[{"x":1,"y":2}],"options":["south"]}]`
  theirs = `{"solved":[],"drafts":{"lesson-1":{"cracks":[],"plates":` + plates + "}}}"
  you.tab.store(:local, "lava-lake.progress", theirs)
  gesture.finish(you)
  you.tab.reload()
  expect you.plates()[1] == "Plate B has 2 of 5 cells, and drifts south."
}

// The screen before and after a tap on a cell that two of the second lesson's plates could take.
fn first_impressions(you: Player) -> (Text, Text) {
  before = you.tab.screen()
  you.tap(1.5, 1.5)
  (before, you.tab.screen())
}

test "a lake plays as on a fresh visit, whatever was done on the one before" {
  you = player.visit(:lesson(2))
  fresh = first_impressions(you)
  you.tab.click("Lesson 2")
  you.tab.click("Lesson 1")
  (gesture, elsewhere) = (each(Gesture.all), player.facing(you.tab, :lesson(1)))
  gesture.begin(elsewhere)
  gesture.finish(elsewhere)
  you.tab.click("Fill")
  you.tab.back()
  expect first_impressions(you) == fresh
}

test "two tabs on different lakes leave each other alone" {
  (first, second) = (first_visit(), player.visit(:lesson(2)))
  first.tap(1.5, 0.5)
  wait(1s)
  second.tap(3.5, 0.5)
  wait(1s)
  expect first.tab.is_enabled("Undo")
  for you in [first, second] { you.tab.reload() }
  expect first.sizes() == [2, 1] and second.sizes() == [1, 2, 1]
}

test "a solved lake keeps its history while another tab plays a different one" {
  set_time_limit(120s)  // It plays a whole lake, with two tabs drawing.
  (first, second) = (first_visit(), player.visit(:lesson(2)))
  first.solve_first_lesson()
  wait(1s)
  second.tap(3.5, 0.5)
  wait(1s)
  expect first.tab.is_enabled("Undo")
}

// Each stage is reached from the one before.
type Stage = blank | bordered | hinted | steering | solved | undone | redone | started_over

fn Stage.reach(self, you: Player) {
  match self {
    :blank => {}
    :bordered => {
      you.tab.click("Border")
      you.tap(1.0, 2.5)
      you.tab.click("Fill")
    }
    :hinted => you.tab.click("Hint")
    :steering => you.tap(2.5, 0.5)
    :solved => {
      you.tab.press("escape")
      you.solve_first_lesson()
    }
    :undone => you.tab.click("Undo")
    :redone => you.tab.click("Redo")
    :started_over => you.tab.click("Start over")
  }
}

test "at every stage of a game, play on another lake changes nothing on the screen" {
  set_time_limit(120s)  // It plays a whole lake, with two tabs drawing.
  (you, other) = (first_visit(), player.visit(:lesson(2)))
  for stage in Stage.all {
    stage.reach(you)
    wait(100ms)
    (yours, theirs) = (you.tab.screen(), other.sizes())
    other.tap(3.5, 0.5)
    wait(100ms)
    expect other.sizes() != theirs
    expect (stage, you.tab.screen()) == (stage, yours)
  }
}

test "a lake can still be played when nothing can be saved" {
  you = first_visit()
  you.tab.set_storage_full(true)
  you.solve_first_lesson()
  expect you.tab.is_visible("The lake is adrift")
}

test "a draft that can't be read costs no solved lake, and no other draft" {
  you = first_visit()
  bad = `{"plates":[{"cells":[],"options":["up"]}],"cracks":[]}`
  good = `{"plates":[{"cells":[{"x":1,"y":0}],"options":["west"]}],"cracks":[]}`
  damaged =
    `{"solved":["lesson-2","erebus-1"],"drafts":{"lesson-3":` + bad + `,"lesson-1":` + good + "}}"
  you.tab.store(:local, "lava-lake.progress", damaged)
  you.tab.reload()
  you.tap(1.5, 2.5)
  you.tab.reload()
  you.tab.click("Lesson 1")
  expect you.tab.texts(css(".lake.primary")) == ["2", "1"]
  you.tab.press("escape")
  expect you.plates() == [
    "Plate A has 2 of 5 cells, and drifts west.",
    "Plate B has 2 of 5 cells, and has no direction yet.",
  ]
  expect you.tab.stored(:local, "lava-lake.progress.replaced") == damaged
}

test "saved text that's cut off keeps the lakes before the cut, and credits no other" {
  you = first_visit()
  cut = `{"solved":["lesson-2","erebus-3","erebus-1`
  you.tab.store(:local, "lava-lake.progress", cut)
  you.tab.reload()
  you.tap(1.5, 0.5)
  you.tab.reload()
  you.tab.click("Lesson 1")
  expect you.tab.texts(css(".lake.primary")) == ["2", "3"]
  expect you.tab.stored(:local, "lava-lake.progress.replaced") == cut
}

test "saved text that isn't JSON is set aside, and play goes on" {
  you = first_visit()
  you.tab.store(:local, "lava-lake.progress", `{"solved":["erebus-1`)
  you.tap(1.5, 0.5)
  you.tab.reload()
  expect you.sizes() == [2, 1]
  expect you.tab.stored(:local, "lava-lake.progress.unread") == `{"solved":["erebus-1`
}
