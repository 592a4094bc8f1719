import ../rules/motion { Direction }
import ../rules/puzzle

fn area(points: [Point]) -> F64 {
  var twice = 0.0
  for index, here in points {
    next = points[(index + 1) % points.size]
    twice += here.x * next.y - next.x * here.y
  }

  twice / 2.0
}

fn areas(picture: Str, inset: F64) -> List<F64> {
  loops(puzzle.from_picture(picture).cells.keys(), inset).map(points => area(points).round())
}

expect areas(". .\n\n.", 0.0) == [3.0]

test "an inset takes a strip off every side" { expect areas(". . . .\n\n. . . .", 0.18) == [6.0] }

test "a hole is walked the other way, so that it isn't filled" {
  expect areas(". . .\n\n.   .\n\n. . .", 0.0) == [9.0, -1.0]
}

test "an edge is ragged in the same way from both sides" (side: Direction) {
  edge = Edge { near: Cell { x: 3, y: 2 }, side }
  expect ragged_line(edge) == ragged_line(edge.flipped()).reversed()
}
