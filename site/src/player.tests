// A player's hands and eyes, for the page tests. Positions are in cells from the lake's corner.
import test_tabs { BrowserTab, TestColor, css, open_blank_tab, wait }
import ./geometry/frame { Frame }
import ./geometry/point { Point }
import ./logic/lakes { Lake }
import ./rules/motion { Direction }

pub data Player { tab: BrowserTab, frame: Frame }

pub fn quiet_tab() -> BrowserTab {
  tab = open_blank_tab()
  tab.set_frame_rate(2)
  tab
}

// The first lesson's answer has A drifting north and B south. The numbers are on the capitals.
//
//       a A b
//     a a b b
//     a b B
pub fn first_visit() -> Player {
  tab = quiet_tab()
  tab.visit("/")
  facing(tab, :lesson(1))
}

pub fn facing(tab: BrowserTab, lake: Lake) -> Player {
  box = tab.bounding_box(css("canvas"))
  Player { tab, frame: Frame(lake.puzzle(), box.width, box.height) }
}

pub fn Player.pixels(self, x: F64, y: F64) -> (F64, F64) {
  pixel = @frame.to_pixels(Point { x, y })
  (pixel.x, pixel.y)
}

pub fn Player.point_at(self, x: F64, y: F64) {
  (left, top) = @pixels(x, y)
  @tab.point_at(css("canvas"), left, top)
}

// Presses at the first point and moves through the rest, without lifting the pointer.
pub fn Player.hold(self, path: [(F64, F64)]) {
  for index, (x, y) in path {
    @point_at(x, y)
    if index == 0 { @tab.pointer_down() }
  }
}

pub fn Player.drag(self, path: [(F64, F64)]) {
  @hold(path)
  @tab.pointer_up()
}

pub fn Player.tap(self, x: F64, y: F64) { @drag([(x, y)]) }

// A finger lands on whatever is there, which may be a compass.
pub fn Player.touch(self, x: F64, y: F64, finger: Int = 1) {
  (left, top) = @pixels(x, y)
  @tab.finger_down(css(".stage"), left, top, finger: finger)
}

pub fn Player.slide(self, x: F64, y: F64, finger: Int = 1) {
  (left, top) = @pixels(x, y)
  @tab.finger_move(css(".stage"), left, top, finger: finger)
}

pub fn Player.tap_with_finger(self, x: F64, y: F64) {
  @touch(x, y)
  @tab.finger_up()
}

pub fn Player.steer(self, x: F64, y: F64, direction: Str) {
  @tap(x, y)
  @tab.click("Drift {direction}")
}

// Gives the lake the focus, and presses keys such as "down shift+left".
pub fn Player.press(self, keys: Str) {
  @tab.focus(css("canvas"))
  for key in keys.words() { @tab.press(key) }
}

pub fn Player.notice(self) -> Text { @tab.texts(css(".notice")).join("") }

pub fn Player.plates(self) -> List<Text> { @tab.texts(css(".plates li")) }

pub fn Player.notes(self) -> List<Text> { @tab.texts(css(".noted li")) }

// Leaves a bare cell with just the directions that are named, and picks Fill.
pub fn Player.note(self, x: F64, y: F64, directions: Str) {
  @tab.click("Note")
  @tap(x, y)
  for name in ["north", "east", "south", "west"] {
    if not directions.contains(name) { @tab.right_click("Drift {name}") }
  }

  @tab.click("Fill")
}

// How many cells each plate is said to have.
pub fn Player.sizes(self) -> List<Int> {
  @plates().filter_map(line => line.words().list()[3].to_int())
}

pub fn Player.color_at(self, x: F64, y: F64) -> TestColor {
  wait(1s)
  (left, top) = @pixels(x, y)
  @tab.color_at(css("canvas"), left, top)
}

// What a person would call the color at a point.
pub fn Player.sees(self, x: F64, y: F64) -> Text {
  TestColor { r, g, b, .. } = @color_at(x, y)
  (most, least) = (max(r, max(g, b)), min(r, min(g, b)))
  if least > 200 { return "white" }
  if most < 45 { return "dark" }
  if most - least < 16 { return "ash" }
  if most > 180 {
    if b > 150 {
      return if r > b { "pink" } else { "cyan" }
    }

    return if g > 215 { "yellow" } else if g - b < 15 { "red" } else { "lava" }
  }

  if most == r { "ochre" } else if most == g { "green" } else if r > g { "violet" } else { "blue" }
}

// The directions in which a note has an arrowhead in ink.
pub fn Player.arrows_at(self, x: F64, y: F64) -> List<Direction> {
  Direction.all.filter(direction => {
    head = Point { x, y }.moved(direction, 0.16).moved(direction.clockwise(), 0.05)
    @color_at(head.x, head.y).r < 130
  })
}

pub fn Player.lay_out_first_lesson(self) {
  @drag([(2.5, 0.5), (1.5, 0.5), (1.5, 1.5), (0.5, 1.5), (0.5, 2.5)])
  @drag([(1.5, 2.5), (2.5, 2.5), (2.5, 1.5), (3.5, 1.5), (3.5, 0.5)])
}

pub fn Player.solve_first_lesson(self) {
  @lay_out_first_lesson()
  @steer(2.5, 0.5, "north")
  @steer(2.5, 2.5, "south")
}

pub fn visit(lake: Lake) -> Player {
  tab = quiet_tab()
  tab.visit("/?lake={lake.slug()}")
  facing(tab, lake)
}

pub fn on_a_phone(lake: Lake, width: Int = 360, height: Int = 740) -> Player {
  tab = quiet_tab()
  tab.add_touch_screen()
  tab.resize(width, height)
  tab.visit("/?lake={lake.slug()}")
  facing(tab, lake)
}
