// Reads a hint's dashed shapes and dots back from the canvas.
import test_tabs { css, wait }
import ./geometry/outline
import ./player { Player }
import ./rules/grid { Cell, Edge }
import ./rules/motion { Direction }
import ./rules/samples { at }

with test_tabs

// Follows some hints, and asks for one more.
fn hinted(lesson: Int, followed: Int) -> Player {
  you = player.visit(:lesson(lesson))
  for _ in 0..followed {
    you.tab.click("Hint")
    you.tab.click("Do it")
  }

  you.tab.click("Hint")
  you
}

// Looks along one dash and one gap, just inside the edge, for both chalk and crust.
fn is_dashed(you: Player, edge: Edge) -> Bool {
  line = outline.ragged_line(edge)
  var chalked = 0
  for step in 0..5 {
    spot = line[1].toward(line[2], 0.112 * F64(step)).moved(edge.side, -0.09)
    (left, top) = you.pixels(spot.x, spot.y)
    color = you.tab.color_at(css("canvas"), left, top)
    if min(color.r, min(color.g, color.b)) > 200 { chalked += 1 }
  }

  0 < chalked < 5
}

// The initials of each cell's dashed sides.
fn dashed_sides(you: Player, cells: [Cell]) -> List<Text> {
  cells.map(near => {
    sides = Direction.all.filter(side => is_dashed(you, Edge { near, side }))
    sides.map(side => Text(side.name[..1])).join("")
  })
}

// Plate A has the 3 and the cell beside it, and then either of the capitals.
//
//       U . .
//     3 a R 4
//       3 . .
test "each of a plate's shapes is dashed in its turn, until the hint is closed" {
  set_time_limit(120s)
  you = hinted(2, 2)
  expect you.tab.is_visible("Only 2 shapes fit plate A, and each covers the ringed cell.")
  cells = [at(0, 1), at(1, 1), at(1, 0), at(2, 1)]
  var seen = List<List<Text>>()
  for _ in 0..3 {
    wait(1s)
    seen.push(dashed_sides(you, cells))
  }

  expect Set.of(seen.map(sides => sides.join(","))).keys().sorted()
    == ["nsw,es,new,", "nsw,ns,,nes"]
  you.tab.click("Close")
  wait(1s)
  expect dashed_sides(you, [at(1, 1)]) == [""]
}

test "a hint dots the cells that only its plate can reach" {
  set_time_limit(120s)
  you = hinted(3, 3)
  expect you.tab.is_visible("Plate C has to cover each dot, since no other plate can reach there.")
  expect [you.sees(3.5, 2.5), you.sees(2.5, 3.5), you.sees(1.5, 3.5), you.sees(0.5, 3.5)].map(
    color => color == "white"
  ) == [false, false, false, true]
}

test "a dot on a noted cell leaves the note's arrows clear" {
  set_time_limit(120s)
  you = hinted(3, 3)
  you.note(0.5, 3.5, "east or west")
  you.tab.click("Hint")
  expect (you.sees(0.73, 3.73), you.sees(0.5, 3.5)) == ("white", "dark")
}
