// Reads back what's drawn on the canvas: the marks that a player reasons from, and the drift.
import test_tabs { TestColor, css, wait }
import ./geometry/outline
import ./player { Player, first_visit }
import ./rules/grid { Cell, Edge }
import ./rules/motion { Direction }
import ./rules/samples { at }

with test_tabs

const north_arrow = TestColor { r: 163, g: 200, b: 255, a: 255 }

test "a separating seam's arrowheads are broad beside it, and a closing one's are broad away from it" {
  first = first_visit()
  expect first.sees(2.35, 1.07) == "yellow" and first.sees(2.35, 1.16) != "yellow"
  second = player.visit(:lesson(2))
  expect second.sees(2.84, 1.35) == "pink" and second.sees(2.93, 1.35) != "pink"
}

test "a plate's letter hides no seam's arrowhead, even when its seam is tapped" {
  you = player.visit(:lesson(3))
  if each(false, true) { you.tap(2.5, 2.0) }
  expect (you.sees(2.29, 2.16), you.sees(2.155, 2.3)) == ("pink", "yellow")
}

test "a direction that's crossed off loses its point beside the number" {
  you = first_visit()
  expect you.color_at(2.5, 2.22) == north_arrow
  you.tap(2.5, 2.5)
  you.tab.right_click("Drift north")
  expect you.sees(2.5, 2.22) == "ash"
}

test "a plate's chevrons point the way that it drifts" {
  you = first_visit()
  you.tap(1.5, 0.5)
  you.steer(2.5, 0.5, "north")
  expect you.color_at(1.5, 0.44) == north_arrow and you.sees(1.5, 0.56) == "blue"
}

test "a hint rings just the cells that it gives" {
  you = first_visit()
  you.steer(2.5, 0.5, "north")
  you.steer(2.5, 2.5, "south")
  you.drag([(2.5, 0.5), (1.5, 0.5), (1.5, 1.5), (0.5, 1.5), (0.5, 2.5)])
  you.drag([(2.5, 2.5), (2.5, 1.5), (3.5, 1.5)])
  you.tab.click("Hint")
  expect you.tab.is_visible("Plate B takes the ringed cells")
  expect (you.sees(3.7, 0.5), you.sees(1.7, 2.5), you.sees(3.7, 1.5))
    == ("white", "white", "violet")
}

const paper = TestColor { r: 222, g: 206, b: 176, a: 255 }

test "a note is hidden under a plate, until a hint points it out" {
  you = player.visit(:lesson(3))
  you.note(2.5, 1.5, "west")
  expect you.color_at(2.7, 1.3) == paper and you.arrows_at(2.5, 1.5) == [:west]
  you.tap(2.5, 1.5)
  expect you.sees(2.7, 1.3) == "green"
  you.tab.click("Hint")
  expect you.arrows_at(2.5, 1.5) == [:west] and you.sees(2.87, 1.13) == "red"
}

test "the border between neighbors that drift alike turns red" {
  you = first_visit()
  you.lay_out_first_lesson()
  you.steer(2.5, 0.5, "north")
  expect you.sees(2.0, 1.25) == "lava"
  you.steer(2.5, 2.5, "north")
  expect you.sees(2.0, 1.25) == "red"
}

test "a solved lake drifts the way its plates point, and can't be spoiled by a stray tap" {
  you = first_visit()
  you.solve_first_lesson()
  you.tap(0.5, 2.5)
  expect you.tab.texts(css(".coach p")) == [
    "Every seam has come true. Your 2 plates meet along 5 edges: 2 separating, 0 closing, 3 slipping.",
  ]
  wait(4s)

  // Lava opens behind each plate, and not ahead of it.
  expect (you.sees(0.25, 2.9), you.sees(0.25, 1.1)) == ("lava", "blue")
  expect (you.sees(3.8, 0.1), you.sees(3.8, 1.9)) == ("lava", "violet")
  you.tab.click("Undo")
  expect not you.tab.is_visible("The lake is adrift") and you.sees(0.25, 2.85) == "blue"
}

test "with reduced motion, a solved lake shows its drift as a still picture" {
  you = first_visit()
  you.tab.set_reduced_motion(true)
  you.solve_first_lesson()
  expect you.sees(0.25, 2.9) == "lava"
  before = you.color_at(0.25, 2.9)
  wait(2s)
  expect you.color_at(0.25, 2.9) == before
}

// Follows some hints, and asks for one more.
fn hinted(lesson: Int, followed: Int) -> Player {
  you = player.visit(:lesson(lesson))
  for _ in 0..followed {
    you.tab.click("Hint")
    you.tab.click("Do it")
  }

  you.tab.click("Hint")
  you
}

// Looks along one dash and one gap, just inside the edge, for both chalk and crust.
fn is_dashed(you: Player, edge: Edge) -> Bool {
  line = outline.ragged_line(edge)
  var chalked = 0
  for step in 0..5 {
    spot = line[1].toward(line[2], 0.112 * F64(step)).moved(edge.side, -0.09)
    (left, top) = you.pixels(spot.x, spot.y)
    color = you.tab.color_at(css("canvas"), left, top)
    if min(color.r, min(color.g, color.b)) > 200 { chalked += 1 }
  }

  0 < chalked < 5
}

// The initials of each cell's dashed sides.
fn dashed_sides(you: Player, cells: [Cell]) -> List<Text> {
  cells.map(near => {
    sides = Direction.all.filter(side => is_dashed(you, Edge { near, side }))
    sides.map(side => Text(side.name[..1])).join("")
  })
}

// Plate A has the 3 and the cell beside it, and then either of the capitals.
//
//       U . .
//     3 a R 4
//       3 . .
test "each of a plate's shapes is dashed in its turn, until the hint is closed" {
  you = hinted(2, 2)
  expect you.tab.is_visible("Only 2 shapes fit plate A, and each covers the ringed cell.")
  cells = [at(0, 1), at(1, 1), at(1, 0), at(2, 1)]
  var seen = List<List<Text>>()
  for _ in 0..3 {
    wait(1s)
    seen.push(dashed_sides(you, cells))
  }

  expect Set.of(seen.map(sides => sides.join(","))).keys().sorted()
    == ["nsw,es,new,", "nsw,ns,,nes"]
  you.tab.click("Close")
  wait(1s)
  expect dashed_sides(you, [at(1, 1)]) == [""]
}

test "a hint dots the cells that only its plate can reach" {
  you = hinted(3, 3)
  expect you.tab.is_visible("Plate C has to cover each dot, since no other plate can reach there.")
  expect [you.sees(3.5, 2.5), you.sees(2.5, 3.5), you.sees(1.5, 3.5), you.sees(0.5, 3.5)].map(
    color => color == "white"
  ) == [false, false, false, true]
}

test "a dot on a noted cell leaves the note's arrows clear" {
  you = hinted(3, 3)
  you.note(0.5, 3.5, "east or west")
  you.tab.click("Hint")
  expect (you.sees(0.73, 3.73), you.sees(0.5, 3.5)) == ("white", "dark")
}
