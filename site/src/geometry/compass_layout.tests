import ../logic/generator { Recipe }
import ../logic/lakes { Lake, Volcano }
import ../rules/grid { Cell }
import ../rules/puzzle { Puzzle }
import ./point { center }

// A phone that's 320 pixels wide has a stage of 320 by 307. A very short window has less.
type Width = Int where 320 <= it <= 1600
type Height = Int where 300 <= it <= 1000
type ShortHeight = Int where 200 <= it < 300

// The frame of a volcano's lakes, and the center of each cell that they could have.
fn stage(volcano: Volcano, width: Int, height: Int) -> (Frame, List<Pixel>) {
  Recipe { columns, rows, .. } = lakes.recipe(volcano)
  cells = List.filled_by(columns * rows, index => Cell { x: index % columns, y: index / columns })
  frame = Frame(Puzzle { cells: Set.of(cells), clues: [], seams: [] }, F64(width), F64(height))
  (frame, cells.map(cell => frame.to_pixels(center(cell))))
}

// Arrows are 46 pixels across. Cross off is at most a pill of 120 by 32, under the ring.
fn is_clear(spot: Pixel, ring: Pixel, room: F64) -> Bool {
  pill = Pixel { x: spot.x.clamp(ring.x - 44.0, ring.x + 44.0), y: ring.y + 97.0 }
  pill.distance(spot) > 16.0 + room
    and Direction.all.all(direction => ring.moved(direction, 46.0).distance(spot) > 23.0 + room)
}

fn expect_room(frame: Frame, home: Pixel, tapped: Pixel, round_hub: F64) {
  Layout { ring, hub } = Layout(frame, home, tapped)
  expect 77.0 <= ring.x <= frame.width - 77.0 and 77.0 <= ring.y <= frame.height - 114.0
  expect hub.distance(home) <= 12.0
  expect is_clear(hub, ring, round_hub) and is_clear(tapped, ring, min(round_hub, 10.0))
}

test "every cell's compass fits, and keeps its buttons off the hub and the tapped cell" (
  volcano: Volcano,
  width: Width,
  height: Height,
  pick: u8,
) {
  (frame, centers) = stage(volcano, width, height)
  for home in centers {
    for tapped in [home, centers[Int(pick) % centers.size]] {
      expect_room(frame, home, tapped, 22.0)
    }
  }
}

test "on the smallest phone, a compass fits and keeps clear for every pair of cells" {
  (frame, centers) = stage(:kilauea, 320, 307)
  for home in centers {
    for tapped in centers { expect_room(frame, home, tapped, 22.0) }
  }
}

// The ring can hardly move up or down there, so it can't always dodge a second cell too.
test "on a very short stage, the hub covers at most a button's rim" (
  volcano: Volcano,
  width: Width,
  height: ShortHeight,
) {
  (frame, centers) = stage(volcano, width, height)
  for home in centers { expect_room(frame, home, home, 5.0) }
}

test "where there's room, the ring is round the number, with the hub in its middle" {
  frame = Frame(Lake.lesson(3).puzzle(), 880.0, 740.0)
  home = frame.to_pixels(center(Cell { x: 2, y: 2 }))
  expect Layout(frame, home, home) == Layout { ring: home, hub: home }
}
