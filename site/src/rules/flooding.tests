const origin = Cell { x: 0, y: 0 }

test "a flood stops at its distance and at walls" {
  expect flood([origin], 0, _ => true) == [origin]
  expect flood([origin], 2, _ => true).size == 13
  expect flood([origin], 2, edge => edge.side == :east).map(cell => cell.x) == [0, 1, 2]
}
