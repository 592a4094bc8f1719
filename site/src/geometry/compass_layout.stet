// Where a compass goes, so that it fits the stage and a second tap can't land on one of its
// buttons. Here a Point is in CSS pixels, and the sizes are those of views/compass_ring.css.
import ../rules/motion { Direction }
import ./frame { Frame }
import ./point { Point }

// The hub and the arrows are round. Cross off is in a box that hangs under the ring.
const button_radius = 23.0
const ring_radius = 80.0
const cross_off_bottom = 118.0
const cross_off_half_width = 60.0

// How far a second tap can be from the first, and still press no button.
const leeway = 11.0

// The ring is tried at places that are this far apart.
const step = button_radius / 2.0

// These are the centers of the ring of arrows, and of the hub that closes the compass.
pub data Layout { ring: Point, hub: Point }

// The hub stays over `home`, and the ring goes as near to it as there's room. `tapped` is the spot
// that opened the compass, which may be another of the plate's cells.
pub fn Layout.new(frame: Frame, home: Point, tapped: Point) -> Layout {
  var choices = List<Layout>()
  for across in -14..=14 {
    for down in -14..=14 {
      wanted = home.moved(:east, F64(across) * step).moved(:south, F64(down) * step)
      ring = Point {
        x: max(ring_radius, min(wanted.x, frame.width - ring_radius)),
        y: max(ring_radius, min(wanted.y, frame.height - cross_off_bottom)),
      }

      choices.push(Layout {
        ring,
        hub: if ring.distance(home) <= button_radius - leeway { ring } else { home },
      })
    }
  }

  // The hub may touch the arrows, as it does in the middle of the ring.
  choices.min_by(
    choice => (
      max(choice.crowding(tapped, leeway), choice.crowding(choice.hub, button_radius)),
      choice.ring.distance(home),
    )
  ) else panic("there's always a choice")
}

// What share of the room round a spot the buttons take. Only a tiny stage forces them to take any.
fn Layout.crowding(self, spot: Point, room: F64) -> F64 {
  max(0.0, room - @clearance(spot)).round() / room
}

// How far a spot is from the edge of the nearest arrow, or of Cross off.
fn Layout.clearance(self, spot: Point) -> F64 {
  var nearest = spot.distance(Point {
    x: spot.x.clamp(@ring.x - cross_off_half_width, @ring.x + cross_off_half_width),
    y: spot.y.clamp(@ring.y + ring_radius, @ring.y + cross_off_bottom),
  })

  for direction in Direction.all {
    nearest =
      min(nearest, spot.distance(@ring.moved(direction, 2.0 * button_radius)) - button_radius)
  }

  nearest
}
