import test_tabs { css }
import ./player { Player, first_visit }

with test_tabs

fn keyed(keys: Str) -> Player {
  you = first_visit()
  you.tab.focus(css("canvas"))
  for key in keys.words() { you.tab.press(key) }
  you
}

test "a lake can be solved with the keyboard alone" {
  plate_a = "down n shift+left shift+down shift+left shift+down"
  plate_b = "right space right shift+up shift+right shift+up down left down enter down"
  expect keyed("{plate_a} {plate_b}").tab.is_visible("The lake is adrift")
}

test "the cursor is drawn, and described" {
  you = keyed("down down")
  expect you.sees(2.5, 1.93) == "white"
  expect you.tab.texts(css(".cursor"))
    == ["At row 2, column 3. Bare crust. A separating seam is to the north."]
}

test "with the border tool, Shift and an arrow draw that side of the cell" {
  expect keyed("b down down shift+left left shift+down down shift+left").sizes() == [5, 5]
}

test "pushing against a seam asks about it" {
  expect keyed("down shift+right").tab.is_visible("A slipping seam")
}

test "the keys go on working after Escape closes the compass" {
  you = keyed("down enter shift+n escape shift+e shift+left")
  expect you.plates()[0] == "Plate A has 2 of 5 cells, and may drift south or west."
}

test "an arrow crosses its direction off while the compass is set to" {
  you = keyed("down enter")
  you.tab.press_in("Cross off", "enter")
  you.tab.press("up")
  expect you.plates()[0] == "Plate A has 1 of 5 cells, and may drift east, south or west."
}

test "Space gives a cell to the plate that the keys last spread" {
  expect keyed("down left space right down down shift+left up space").sizes() == [2, 3]
}
