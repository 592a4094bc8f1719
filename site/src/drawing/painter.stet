// Puts a whole picture of the lake together, from the lava upward.
import browser
import ../geometry/frame { Frame }
import ../play/explanation { Focus }
import ../play/target { Target }
import ../rules/grid { Cell, Edge }
import ../rules/sketch { Sketch }
import ./crater
import ./crust
import ./drift
import ./ink { Pen, aim, is_lost, region, resize, was_wiped }
import ./marks
import ./spotlight
import ./textures { Texture }
import ./warnings

// Sharper than this costs more than it shows.
const max_pixel_ratio = 2.0

pub data Scene {
  sketch: Sketch,
  drawn_borders: Set<Edge>,
  frame: Frame,
  focus: Focus?,
  aim: Target?,
  cursor: Cell?,
}

// What the crater's picture depends on.
type Setting { cells: Set<Cell>, frame: Frame, pixel_ratio: F64 }
type Backdrop { setting: Setting, walls: Pen, lake: Path2D }

pub type Painter { pen: Pen, lava: Texture, rock: Texture, backdrop: Backdrop? = none }

pub fn Painter.new(pen: Pen) -> Painter {
  Painter { pen, lava: textures.lava(), rock: textures.rock() }
}

// `time` is in seconds, and so is `adrift`, which is how long ago the lake was solved.
pub fn Painter.draw(edit self, scene: Scene, time: F64, adrift: F64?) {
  if is_lost(@pen) { return }
  if @has_lost_a_picture() { self = Painter(@pen) }
  backdrop = @backdrop_for(scene)
  aim(@pen, scene.frame)
  crust.draw_lava(@pen, backdrop.lake, @lava, time)
  if adrift is some(seconds) {
    for plate in scene.sketch.plates { drift.draw_plate(@pen, plate, @rock, seconds) }
    @draw_walls(backdrop)
    drift.draw_eruptions(@pen, scene.sketch, seconds)
    if seconds < 1.0 { @draw_marks(scene, time, opacity: 1.0 - seconds) }
  } else {
    @draw_crust(scene)
    @draw_walls(backdrop)
    @draw_marks(scene, time)
    if scene.focus is some(focus) { spotlight.draw(@pen, scene.sketch, focus, time) }
    if scene.aim is some(aimed) { spotlight.draw_aim(@pen, scene.sketch, aimed) }
    if scene.cursor is some(cell) { spotlight.draw_cursor(@pen, cell) }
  }
}

// Nothing has been drawn until there's a backdrop.
fn Painter.has_lost_a_picture(self) -> Bool {
  backdrop = @backdrop else return false
  was_wiped(@pen) or was_wiped(backdrop.walls) or @lava.was_wiped() or @rock.was_wiped()
}

fn Painter.draw_crust(self, scene: Scene) {
  crust.draw_skin(@pen, scene.sketch, @rock)
  for plate in scene.sketch.plates {
    crust.draw_plate(@pen, plate, @rock)
    crust.draw_joints(@pen, plate)
  }

  for edge in scene.drawn_borders { crust.draw_border(@pen, scene.sketch, edge) }
}

fn Painter.draw_walls(self, backdrop: Backdrop) {
  @pen.save()
  @pen.reset_transform()
  @pen.draw_image(backdrop.walls.canvas, 0, 0)
  @pen.restore()
}

fn Painter.draw_marks(self, scene: Scene, time: F64, opacity: F64 = 1.0) {
  @pen.global_alpha = opacity
  for cell, directions in scene.sketch.notes.written {
    if scene.sketch.owner(cell) is none {
      marks.draw_note(@pen, cell, directions)
    } else {
      marks.draw_covered_note(@pen, cell)
    }
  }

  for seam in scene.sketch.puzzle.seams { marks.draw_seam(@pen, seam, time) }
  for id, plate in scene.sketch.plates { marks.draw_labels(@pen, id, plate) }
  warnings.draw(@pen, scene.sketch)
  @pen.global_alpha = 1
}

// Sizes the canvas and repaints the crater, if the lake or the window has changed.
fn Painter.backdrop_for(edit self, scene: Scene) -> Backdrop {
  pixel_ratio = min(window.device_pixel_ratio, max_pixel_ratio)
  setting = Setting { cells: scene.sketch.puzzle.cells, frame: scene.frame, pixel_ratio }
  if @backdrop is some(kept) and kept.setting == setting { return kept }

  width = (scene.frame.width * pixel_ratio).to_int_clamped(1, 8192)
  height = (scene.frame.height * pixel_ratio).to_int_clamped(1, 8192)
  resize(@pen, width, height)
  walls = crater.paint(scene.sketch.puzzle, scene.frame, width, height)
  backdrop = Backdrop { setting, walls, lake: region(setting.cells.keys(), -0.08) }
  @backdrop = copy backdrop
  backdrop
}
