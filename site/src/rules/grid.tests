const origin = Cell { x: 0, y: 0 }

expect origin.neighbors().all(cell => cell.touches(origin))
expect not origin.touches(origin) and not origin.touches(Cell { x: 1, y: 1 })

test "both views of an edge are the same edge" (side: Direction) {
  edge = Edge { near: origin, side }
  expect edge.flipped() != edge
  expect edge.flipped().normalized() == edge.normalized()
}

test "a cross of five cells has four inner edges" {
  expect inner_edges(Set.of(origin.neighbors() + [origin])).size == 4
}
