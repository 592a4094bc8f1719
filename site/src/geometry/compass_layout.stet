// Where a compass goes, so that it fits the stage and a second tap can't land on one of its
// buttons. The sizes are in CSS pixels, and the view hands the public ones to its style sheet.
import ../rules/motion { Direction }
import ./frame { Frame }
import ./pixel { Pixel }

// The hub and the arrows are round, and the ring is three of them across.
pub const button_width = 46.0
pub const ring_padding = 8.0
const button_radius = button_width / 2.0

// The ring's room includes a margin, which keeps it off the stage's edge.
const margin = 3.0
const ring_radius = 3.0 * button_radius + ring_padding + margin

// Cross off hangs under the ring. It's as large as its words, and this much room is left for it.
pub const cross_off_gap = 4.0
const cross_off_height = 34.0
const cross_off_half_width = 60.0
const cross_off_bottom = ring_radius + cross_off_gap + cross_off_height

// How far a second tap can be from the first, and still press no button.
const leeway = 11.0

// The ring is tried at places that are this far apart.
const step = button_radius / 2.0

// A ring that has moved by its own width is clear of the number on any side, so none goes further.
const max_steps = (2.0 * ring_radius / step).ceil().to_int() else panic("it's a small number")

// These are the centers of the ring of arrows, and of the hub that closes the compass.
pub data Layout { ring: Pixel, hub: Pixel }

// The hub stays over `home`, and the ring goes as near to it as there's room. `tapped` is the spot
// that opened the compass, which may be another of the plate's cells.
pub fn Layout.new(frame: Frame, home: Pixel, tapped: Pixel) -> Layout {
  var choices = List<Layout>()
  for across in -max_steps..=max_steps {
    for down in -max_steps..=max_steps {
      wanted = home.moved(:east, F64(across) * step).moved(:south, F64(down) * step)
      ring = Pixel {
        x: max(ring_radius, min(wanted.x, frame.width - ring_radius)),
        y: max(ring_radius, min(wanted.y, frame.height - cross_off_bottom)),
      }

      choices.push(Layout {
        ring,
        hub: if ring.distance(home) <= button_radius - leeway { ring } else { home },
      })
    }
  }

  // The hub may touch the arrows, as it does in the middle of the ring.
  choices.min_by(
    choice => (
      max(choice.crowding(tapped, leeway), choice.crowding(choice.hub, button_radius)),
      choice.ring.distance(home),
    )
  ) else panic("there's always a choice")
}

// What share of the room round a spot the buttons take. Only a tiny stage forces them to take any.
fn Layout.crowding(self, spot: Pixel, room: F64) -> F64 {
  max(0.0, room - @clearance(spot)).round() / room
}

// How far a spot is from the edge of the nearest arrow, or of Cross off.
fn Layout.clearance(self, spot: Pixel) -> F64 {
  var nearest = spot.distance(Pixel {
    x: spot.x.clamp(@ring.x - cross_off_half_width, @ring.x + cross_off_half_width),
    y: spot.y.clamp(@ring.y + ring_radius, @ring.y + cross_off_bottom),
  })

  for direction in Direction.all {
    nearest =
      min(nearest, spot.distance(@ring.moved(direction, 2.0 * button_radius)) - button_radius)
  }

  nearest
}
