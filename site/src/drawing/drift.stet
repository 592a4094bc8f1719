// The solved lake, under way. As on a real one, the plates keep their places while their crust
// streams through them, forming at the rifts and sinking where they collide.
import browser
import ../geometry/point { Point, center, fraction, middle, scatter }
import ../rules/grid { inner_edges }
import ../rules/motion { Direction, SeamKind }
import ../rules/plate { Plate }
import ../rules/sketch { Sketch }
import ../rules/verdict
import ./crust
import ./ink { Pen, fill, line, region, stroke }
import ./marks
import ./textures { Texture }

const sparks_per_edge = 9

type Vent { spot: Point, side: Direction, kind: SeamKind }

// How far, in cells, a plate has shifted and its crust has streamed.
type Travel { shift: F64, stream: F64 }

fn travel_after(seconds: F64) -> Travel {
  eased = 1.0 - (-seconds * seconds / 3.0).exp()
  Travel { shift: eased * (0.2 + 0.035 * (seconds * 0.8).sin()), stream: eased * seconds * 0.2 }
}

pub fn draw_plate(pen: Pen, plate: Plate, rock: Texture, seconds: F64) {
  direction = plate.direction() else return
  travel = travel_after(seconds)
  pen.save()
  pen.translate(F64(direction.dx) * travel.shift, F64(direction.dy) * travel.shift)
  stroke(pen, region(plate.cells, 0.01), "#ff6a14", 0.045)
  crust.draw_plate(pen, plate, rock, stream: travel.stream)
  fill(pen, region(plate.cells, 0.04), "rgb(14 8 10 / {0.4 * min(seconds / 2.0, 1.0)})")

  // The chevrons ride on the crust, so new ones come in from behind the plate.
  pen.clip(region(plate.cells, 0.06), :nonzero)
  pen.global_alpha = 0.75
  for cell in Set.of(plate.cells + plate.cells.map(own => own.step(direction.opposite()))) {
    marks.draw_chevron(pen, center(cell).moved(direction, fraction(travel.stream)), direction)
  }

  pen.restore()
}

// Every border throws up something of its own kind, whether or not it was a clue.
pub fn draw_eruptions(pen: Pen, sketch: Sketch, seconds: F64) {
  shift = travel_after(seconds).shift
  pen.save()
  pen.global_composite_operation = :lighter
  pen.global_alpha = min(seconds / 2.0, 1.0)
  for edge in inner_edges(sketch.puzzle.cells) {
    kind = verdict.kind_across(sketch, edge) else continue
    var spot = middle(edge)
    for cell in [edge.near, edge.far()] {
      if sketch.direction_at(cell) is some(direction) { spot = spot.moved(direction, shift / 2.0) }
    }

    draw_glare(pen, spot, kind, seconds)
    for index in 0..sparks_per_edge {
      seed = scatter(middle(edge).x + F64(index) / 10.0, middle(edge).y)
      draw_spark(pen, Vent { spot, side: edge.side, kind }, seed, seconds)
    }
  }

  pen.restore()
}

// Where a spark goes: along the border, across it, and up toward the viewer.
table throw(kind: SeamKind) -> (F64, F64, F64) {
  :separating => (0.15, 0.25, 0.45)
  :closing    => (0.3, 0.9, 0.12)
  :slipping   => (1.0, 0.08, 0.0)
}

table glare(kind: SeamKind) -> Str {
  :separating => "255 100 0"
  :closing    => "255 30 10"
  :slipping   => "40 130 200"
}

fn draw_glare(pen: Pen, spot: Point, kind: SeamKind, seconds: F64) {
  flicker = 0.24 + 0.07 * (seconds * 2.3 + 9.0 * scatter(spot.x, spot.y)).sin()
  light = pen.create_radial_gradient(spot.x, spot.y, 0, spot.x, spot.y, 0.8)
  light.add_color_stop(0, "rgb({glare(kind)} / {flicker})")
  light.add_color_stop(1, "rgb({glare(kind)} / 0)")
  pen.fill_style = light
  pen.fill_rect(spot.x - 0.8, spot.y - 0.8, 1.6, 1.6)
}

// A spark's whole flight follows from the time, so there's nothing to keep between frames.
fn draw_spark(pen: Pen, vent: Vent, seed: F64, seconds: F64) {
  clock = seconds * (0.5 + 0.4 * seed) + seed * 17.0
  (flight, age) = (clock.floor(), fraction(clock))
  (along, across, up) = throw(vent.kind)
  lengthwise = vent.side.clockwise()
  start = vent.spot.moved(lengthwise, scatter(seed, flight) - 0.5)
  streak = [max(age - 0.07, 0.0), age].map(moment => {
    start
      .moved(lengthwise, (scatter(flight, seed) - 0.5) * along * moment)
      .moved(vent.side, (scatter(seed + 1.0, flight) - 0.5) * across * moment)
      .moved(:north, up * 3.0 * moment * (1.1 - moment))
  })

  color = if vent.kind == :slipping { "150 225 255" } else { "255 {170.0 - 130.0 * age} 10" }
  stroke(pen, line(streak), "rgb({color} / {1.0 - age * age})", 0.012 + 0.016 * seed)
}
