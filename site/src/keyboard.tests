import test_tabs { css }
import ./player { Player, first_visit }

with test_tabs

fn keyed(keys: Str) -> Player {
  you = first_visit()
  you.press(keys)
  you
}

test "a lake can be solved with the keyboard alone" {
  plate_a = "down n shift+left shift+down shift+left shift+down"
  plate_b = "right space right shift+up shift+right shift+up down left down enter down"
  expect keyed("{plate_a} {plate_b}").tab.is_visible("The lake is adrift")
}

test "the cursor is drawn, and described" {
  you = keyed("down down")
  expect you.sees(2.5, 1.93) == "white"
  expect you.tab.texts(css(".cursor"))
    == ["At row 2, column 3. Bare crust. A separating seam is to the north."]
}

test "with the border tool, Shift and an arrow draw that side of the cell" {
  expect keyed("b down down shift+left left shift+down down shift+left").sizes() == [5, 5]
}

test "pushing against a seam asks about it" {
  expect keyed("down shift+right").tab.is_visible("A slipping seam")
}

test "the keys go on working after Escape closes the compass" {
  you = keyed("down enter shift+n escape shift+e shift+left")
  expect you.plates()[0] == "Plate A has 2 of 5 cells, and may drift south or west."
}

test "an arrow crosses its direction off while the compass is set to" {
  you = keyed("down enter")
  you.tab.press_in("Cross off", "enter")
  you.tab.press("up")
  expect you.plates()[0] == "Plate A has 1 of 5 cells, and may drift east, south or west."
}

test "Space gives a cell to the plate that the keys last spread" {
  expect keyed("down left space right down down shift+left up space").sizes() == [2, 3]
}

test "with any tool, the keys note the bare cell under the cursor" {
  you = player.visit(:lesson(3))
  for key in "{each("f", "b", "o")} down down s right shift+n shift+w".words() {
    you.tab.press_in(css("canvas"), key)
  }

  expect you.notes()[0] == "The note in row 2, column 3 says south."
  expect you.tab.texts(css(".cursor"))
    == ["At row 2, column 4. Bare crust. The note here says east or south."]
}

test "with Note, Space opens a cell's compass, and Shift spreads nothing" {
  you = player.visit(:lesson(3))
  you.press("o down shift+down space left")
  expect you.notes() == ["The note in row 2, column 3 says west."]
}

// Each thing that can be done to plate C of the second lesson, with the cursor on its number.
// Either A or C can then take the cell that's marked ?.
//
//       . . .
//     A ? . B
//       C . .
table Move          | keys: Str {
  spread            | "shift+right left"
  add_cell          | "right space left"
  draw_border       | "b shift+up f"
  choose            | "w"
  choose_in_compass | "enter left"
  cross_off         | "shift+w"
  cross_off_in_mode | "enter tab tab tab tab tab enter left n escape"
}

fn Move.make_with_pointer(self, you: Player) {
  match self {
    :spread => you.drag([(1.5, 2.5), (2.5, 2.5)])
    :add_cell => you.tap(2.5, 2.5)
    :draw_border => {
      you.tab.click("Border")
      you.tap(1.5, 2.0)
      you.tab.click("Fill")
    }
    :choose | :choose_in_compass => you.steer(1.5, 2.5, "west")
    :cross_off => {
      you.tap(1.5, 2.5)
      you.tab.right_click("Drift west")
      you.tab.click("Close the compass")
    }
    :cross_off_in_mode => {
      you.tap(1.5, 2.5)
      for label in ["Cross off", "Cross off west", "Cross off north", "Close the compass"] {
        you.tab.click(label)
      }
    }
  }
}

// Opening A's compass makes it the last plate, so the final tap shows whether the move changed
// that.
test "every move does the same from the keyboard as from the pointer" {
  set_time_limit(120s)  // It plays each move twice.
  move = each(Move.all)
  you = player.visit(:lesson(2))
  you.tap(0.5, 1.5)
  you.tab.click("Close the compass")
  move.make_with_pointer(you)
  you.tap(1.5, 1.5)
  (plates, saved) = (you.plates(), you.tab.stored(:local, "lava-lake.progress"))

  you.tab.click("Start over")
  you.press("down enter enter right down {move.keys} up space")
  expect you.plates() == plates
  expect you.tab.stored(:local, "lava-lake.progress") == saved
}

// A tooltip shows when its button gets the focus, but a title only ever shows to a mouse.
test "nothing is told by hovering alone" {
  tab = keyed("down shift+right enter").tab
  expect tab.is_visible(css(".chart")) and tab.is_visible(css(".compass"))
  hover_only = css("[title], [data-tip]:not(button)")
  expect tab.count(hover_only) == 0
  for opener in ["Lesson 1", "How to play"] {
    tab.click(opener)
    expect tab.count(hover_only) == 0
    tab.press("escape")
  }
}

test "with Border, Space still takes a cell, though a tap on its center does nothing" {
  you = keyed("b down left space")
  expect you.sizes() == [2, 1]
  you.tap(1.5, 0.5)
  expect you.sizes() == [2, 1]
}

test "a plate that the keys can't spread says why, and the cursor stays on it" {
  you = player.visit(:lesson(2))
  you.press("down shift+right shift+down")
  expect you.notice() == "A plate holds just one number." and you.sizes() == [2, 1, 1]
  expect you.tab.texts(css(".cursor"))[0].starts_with("At row 2, column 2.")
  you.press("shift+up shift+right")
  expect you.notice() == "Plate A has all 3 cells. Tap one to let it go."
  expect you.tab.texts(css(".cursor"))[0].starts_with("At row 1, column 2.")
}
