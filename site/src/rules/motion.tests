test "every pair of motions across a seam that runs north to south" {
  // Each row is a motion of the western plate, and each column is one of the eastern plate.
  rows = Direction.all.map(west => {
    Direction.all.map(east => Text(seam_kind(west, east, :east)?.name else "-")).join(" ")
  })

  expect rows == [
    "- separating slipping closing",
    "closing - closing closing",
    "slipping separating - closing",
    "separating separating separating -",
  ]
}

expect seam_kind(:north, :south, :south) == :separating
expect seam_kind(:east, :north, :south) == :closing
expect widening(:west, :east, :east) == 2
expect widening(:east, :north, :east) == -1

expect fitting(Direction.all, Direction.all, :east, :separating) == [:north, :south, :west]
expect fitting(Direction.all, Direction.all, :south, :slipping) == [:east, :west]
expect fitting(Direction.all, [:north, :south], :east, :closing) == [:east]
expect fitting([:north], [:north], :east, :slipping).is_empty()
