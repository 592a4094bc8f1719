// What follows from comparing motions.
import ../rules/answer { completes }
import ../rules/motion { Direction, fitting }
import ../rules/sketch { Sketch }
import ./deduction { Bar, Contact, Limit, Narrowing, bar_is_sound, narrowing_is_sound }

// Those of a plate's or a cell's directions that suit a limit.
pub fn suited(sketch: Sketch, options: [Direction], limit: Limit) -> List<Direction> {
  claim every direction: Direction {
    result.has(direction) == (options.has(direction) and limit.allows(sketch, direction))
  }

  match limit {
    :seam(seam) => fitting(options, sketch.options_at(seam.edge.far()), seam.edge.side, seam.kind)
    :neighbor(other) => options.filter(direction => sketch.plates[other].direction() != direction)
    :note(cell) => options.filter(direction => sketch.notes.allow(cell, direction))
  }
}

// Every way in which a seam or a neighbor rules out some of a plate's directions.
pub fn narrowings(sketch: Sketch) -> List<Narrowing> {
  claim every narrowing in result { narrowing.is_grounded(sketch) }
  claim every narrowing in result { narrowing.is_sound(sketch) } by {
    prove every answer: Sketch {
      if completes(answer, sketch) { narrowing.holds_in(answer) }
    } by {
      narrowing_is_sound(narrowing, sketch, answer)
    }
  }

  var found = List<Narrowing>()
  faces = sketch.puzzle.seam_faces()
  for id, plate in sketch.plates {
    if plate.direction() is not none { continue }
    var contacts =
      faces.filter(face => plate.cells.has(face.edge.near)).map(face => Contact.seam(face))
    for other_id, other in sketch.plates {
      invariant every contact in contacts {
        any cell in plate.cells { contact.limit().applies(sketch, id, cell) }
      }

      if other.direction() is not none and plate.borders(other) {
        contacts.push(:neighbor(other_id))
      }
    }

    for contact in contacts {
      left = suited(sketch, plate.options, contact.limit())
      if 0 < left.size < plate.options.size { found.push(Narrowing { plate: id, left, contact }) }
    }
  }

  found
}

// The bare cells that plates are kept from by their motions.
pub fn bars(sketch: Sketch) -> List<Bar> {
  claim every bar in result { bar.is_grounded(sketch) }
  claim every bar in result { bar.is_sound(sketch) } by {
    prove every answer: Sketch {
      if completes(answer, sketch) { bar.holds_in(answer) }
    } by {
      bar_is_sound(bar, sketch, answer)
    }
  }

  var limits = sketch.puzzle.seam_faces().map(face => (face.edge.near, Limit.seam(face)))
  limits.extend(
    sketch.puzzle.cells.keys()
      .filter(cell => sketch.notes.has(cell))
      .map(cell => (cell, Limit.note(cell)))
  )
  for id, plate in sketch.plates {
    invariant every pair in limits { pair.1.bears_on(sketch, pair.0) }

    if plate.direction() is none { continue }
    for cell in plate.cells.flat_map(own => own.neighbors()) {
      invariant every pair in limits { pair.1.bears_on(sketch, pair.0) }

      limits.push((cell, :neighbor(id)))
    }
  }

  var found = List<Bar>()
  bare = sketch.bare_cells()
  for (cell, limit) in limits {
    invariant every bar in found { bar.is_grounded(sketch) }

    if not bare.has(cell) { continue }
    for id, plate in sketch.plates {
      invariant every bar in found { bar.is_grounded(sketch) }

      if plate.is_full() or limit == :neighbor(id) { continue }
      if plate.clue.home.distance(cell) < plate.clue.size
          and suited(sketch, plate.options, limit).is_empty() {
        found.push(Bar { plate: id, cell, limit })
      }
    }
  }

  found
}
