// How the page speaks of plates and moves.
import ../rules/grid { Cell }
import ../rules/motion { Direction }
import ../rules/puzzle { letter }
import ../rules/sketch { Refusal, Sketch }

// Such as "north, east or west".
pub fn either(directions: [Direction]) -> Text {
  listed(directions.map(direction => Text(direction.name)), "or")
}

// Such as "Plates A, B and C".
pub fn plates(ids: [Int]) -> Text {
  letters = listed(ids.map(id => Text(letter(id))), "and")
  if ids.size == 1 { "Plate {letters}" } else { "Plates {letters}" }
}

fn listed(names: [Text], conjunction: Str) -> Text {
  if names.size < 2 { return names.join("") }
  "{names[..names.size - 1].join(", ")} {conjunction} {names[names.size - 1]}"
}

pub fn place(cell: Cell) -> Text { "row {cell.y + 1}, column {cell.x + 1}" }

fn drift(options: [Direction]) -> Text {
  match options.size {
    1 => "drifts {either(options)}"
    4 => "has no direction yet"
    else => "may drift {either(options)}"
  }
}

pub fn plate(sketch: Sketch, id: Int) -> Text {
  known = sketch.plates[id]
  "Plate {letter(id)} has {known.cells.size} of {known.clue.size} cells, and {drift(known.options)}."
}

pub fn note(sketch: Sketch, cell: Cell) -> Text {
  under = sketch.owner(cell).map(id => ", under plate {letter(id)},") else ""
  "The note in {place(cell)}{under} says {either(sketch.notes.at(cell))}"
}

pub fn surroundings(sketch: Sketch, cell: Cell) -> Text {
  var said = "At {place(cell)}. "
  said.add(if sketch.owner(cell) is some(id) { plate(sketch, id) } else { "Bare crust." })
  if sketch.notes.has(cell) {
    said.add(" The note here says {either(sketch.notes.at(cell))}.")
  }

  for face in sketch.puzzle.seam_faces() {
    if face.edge.near == cell {
      said.add(" A {face.kind.name} seam is to the {face.edge.side.name}.")
    }
  }

  said
}

pub fn refusal(sketch: Sketch, id: Int, reason: Refusal) -> Text {
  match reason {
    :off_the_lake => "That's the crater's wall."
    :taken => "A plate holds just one number."
    :apart => "That cell doesn't touch plate {letter(id)}."
    :across_a_seam => "Plate {letter(id)} can't lie on both sides of a seam."
    :full => "Plate {letter(id)} has all {sketch.plates[id].clue.size} cells. Tap one to let it go."
    :against_note(cell) =>
      "{note(sketch, cell)}, but plate {letter(id)} {drift(sketch.plates[id].options)}."
  }
}

pub fn blocked_fences(ids: [Int]) -> Text {
  match ids.size {
    0 => ""
    1 => "{plates(ids)} can't fill its fence. The notes inside would leave it no direction."
    else => "{plates(ids)} can't fill their fences. The notes inside would leave them no direction."
  }
}

expect either([:north]) == "north"
expect either([:north, :east, :west]) == "north, east or west"
