// Puts a hint into words, and says what to light up on the lake.
import ../logic/deduction { Growth, Narrowing }
import ../rules/grid { Cell, Edge }
import ../rules/motion { Direction }
import ../rules/puzzle { Seam, letter }
import ../rules/sketch { Sketch }
import ./comparison { Bank, Comparison }
import ./hint { Hint, Mistake, Symptom }
import ./step { CitedBar, Noting }
import ./words { either }

pub data Focus {
  dims_the_rest: Bool = true,
  plates: List<Int> = [],
  edges: List<Edge> = [],
  ringed: List<Cell> = [],
  crossed: List<Cell> = [],
  dotted: List<Cell> = [],
  shapes: List<List<Cell>> = [],
}

pub data Explanation {
  title: Text = "",
  lines: List<Text> = [],
  comparison: Comparison? = none,
  focus: Focus = Focus {},
}

// Whether the seam is circled, and its chart has this plate on the near side.
spec fn Explanation.compares(self, sketch: Sketch, seam: Seam, plate: Int?) -> Bool {
  @comparison is some(compared)
    and compared.is_of(sketch, seam, plate)
    and @focus.edges.has(seam.edge)
}

pub fn of_hint(sketch: Sketch, hint: Hint) -> Explanation {
  claim match hint {
    :mistake(_, some(:false_seam(seam))) =>
      result.compares(sketch, seam, sketch.owner(seam.edge.near))
    :step(:narrow(narrowing)) if narrowing.contact is :seam(seam) => if narrowing.is_grounded(
      sketch
    ) {
      result.compares(sketch, seam, narrowing.plate)
    }
    :step(:note(noting)) => if noting.is_grounded(sketch) {
      result.compares(sketch, noting.seam, none)
    }
    else => result.comparison is none
  }

  var told = Explanation {}
  match hint {
    :mistake(mistake, symptom) => {
      if symptom is some(seen) { told.add_symptom(sketch, seen) }
      told.add_mistake(sketch, mistake)
    }
    :step(:narrow(narrowing)) => told.add_narrowing(sketch, narrowing)
    :step(:note(noting)) => told.add_noting(sketch, noting)
    :step(:grow(growth, bars)) => {
      told.focus.ringed = growth.cells
      told.add_bars(sketch, bars)
      told.add_growth(growth)
    }
  }

  told
}

// For a seam that the player has tapped. It goes only by what's on the board.
pub fn of_seam(sketch: Sketch, seam: Seam) -> Explanation {
  claim result.compares(sketch, seam, sketch.owner(seam.edge.near))

  compared = Comparison(sketch, seam)
  count = compared.fitting_pairs()
  var told = Explanation { title: "A {seam.kind.name} seam", focus: Focus { dims_the_rest: false } }
  told.lines.push(match count {
    0 => "None of the motions that you've left open would make it."
    1 => "Just one pair of the motions that are open makes it."
    else => "{count} pairs of the motions that are open would make it."
  })

  told.show(compared)
  told
}

fn Explanation.show(edit self, compared: Comparison) {
  @comparison = compared
  @focus.edges.push(compared.seam.edge)
  @focus.plates.extend([compared.near, compared.far].filter_map(bank => bank.plate))
}

fn Explanation.add_symptom(edit self, sketch: Sketch, symptom: Symptom) {
  match symptom {
    :false_seam(seam) => {
      compared = Comparison(sketch, seam)

      // A side that may still go any way isn't to blame.
      blamed =
        Comparison(sketch, if compared.near.options.size == 4 { seam.flipped() } else { seam })
      @lines.push("The circled seam is {seam.kind.name}. {blamed.supposing(blamed.near.options)}")
      @show(compared)
    }
    :alike(id, neighbor) => {
      drift = either(sketch.plates[id].options)
      @lines.push("Plates {letter(id)} and {letter(neighbor)} can't touch and both drift {drift}.")
      @focus.plates.extend([id, neighbor])
    }
  }
}

fn Explanation.add_mistake(edit self, sketch: Sketch, mistake: Mistake) {
  match mistake {
    :stray_cell(id, cell) => {
      @title = "Plate {letter(id)} has strayed"
      @lines.push("The crossed cell, in {words.place(cell)}, belongs to another plate.")
      @focus.plates.push(id)
      @focus.crossed.push(cell)
    }
    :lost_direction(id) => {
      @title = "Plate {letter(id)} is off course"
      @lines.push("Plate {letter(id)} doesn't drift {either(sketch.plates[id].options)}.")
      @focus.plates.push(id)
    }
    :wrong_note(cell) => {
      @title = "A note to rub out"
      @lines.push("{words.note(sketch, cell)}, but that cell drifts another way.")
      @focus.crossed.push(cell)
    }
    :stray_border(edge) => {
      @title = "One border too many"
      @lines.push(
        "The circled border, {edge.side.name} of {words.place(edge.near)}, runs through a plate."
      )
      @focus.edges.push(edge)
    }
  }
}

fn Explanation.add_narrowing(edit self, sketch: Sketch, narrowing: Narrowing) {
  name = "Plate {letter(narrowing.plate)}"
  ruled_out =
    sketch.plates[narrowing.plate].options.filter(option => not narrowing.left.has(option))
  @title = narrowed(name, narrowing.left, ruled_out)
  match narrowing.contact {
    :seam(seam) => {
      compared = Comparison(sketch, seam)
      @lines.push("The circled seam is {seam.kind.name}. {compared.supposing(ruled_out)}")
      @show(compared)
    }
    :neighbor(other) => {
      @lines.push(
        "It touches plate {letter(other)}, which drifts {either(ruled_out)}, and neighbors never drift alike."
      )
      @focus.plates.extend([narrowing.plate, other])
    }
  }
}

fn Explanation.add_noting(edit self, sketch: Sketch, noting: Noting) {
  cell = noting.seam.edge.near
  ruled_out = sketch.notes.at(cell).filter(option => not noting.left.has(option))
  compared = Comparison(sketch, noting.seam)
  supposition = compared.supposing(ruled_out, subject: "the ringed cell")
  @title = narrowed("The ringed cell", noting.left, ruled_out)
  @lines.push("The circled seam is {noting.seam.kind.name}. {supposition}")
  @lines.push("So note {words.place(cell)} as {either(noting.left)}.")
  @focus.ringed.push(cell)
  @show(compared)
}

fn narrowed(name: Str, left: [Direction], ruled_out: [Direction]) -> Text {
  if left.size == 1 {
    "{name} drifts {either(left)}"
  } else {
    "{name} can't drift {either(ruled_out)}"
  }
}

fn Explanation.add_bars(edit self, sketch: Sketch, bars: [CitedBar]) {
  // A note is cited once, against all the plates that it keeps out.
  by_notes = bars.filter(bar => bar.obstacle == :note)
  for cell in Set.of(by_notes.map(bar => bar.cell)) {
    plates = by_notes.filter(bar => bar.cell == cell).map(bar => bar.plate)
    @add_barred_cell(plates, cell, ", whose note says {either(sketch.notes.at(cell))}.")
  }

  for bar in bars {
    :neighbor(other) = bar.obstacle else continue
    drift = either(sketch.plates[bar.plate].options)
    reason = ". It would touch plate {letter(other)}, and both drift {drift}."
    @add_barred_cell([bar.plate], bar.cell, reason)
    @focus.plates.push(other)
  }
}

fn Explanation.add_barred_cell(edit self, plates: [Int], cell: Cell, reason: Str) {
  // The cell that one plate is kept from may be the very one that another takes.
  is_ringed = @focus.ringed.has(cell)
  mark = if is_ringed { "ringed" } else { "crossed" }
  @lines.push("{words.plates(plates)} can't take the {mark} cell in {words.place(cell)}{reason}")
  @focus.plates.extend(plates)
  if not is_ringed { @focus.crossed.push(cell) }
}

fn Explanation.add_growth(edit self, growth: Growth) {
  name = letter(growth.plate)
  ringed = if growth.cells.size == 1 { "the ringed cell" } else { "the ringed cells" }
  @title = "Plate {name} takes {ringed}"
  @focus.plates.push(growth.plate)
  :in_every_shape(shapes, duties) = growth.grounds else {
    @lines.push(
      "No other plate can reach {ringed} without crossing a seam or outgrowing its number."
    )
    return
  }

  @focus.shapes = shapes
  @focus.dotted = duties
  if not duties.is_empty() {
    @lines.push("Plate {name} has to cover each dot, since no other plate can reach there.")
  }

  @lines.push(
    if shapes.size == 1 {
      "Just one shape fits plate {name}."
    } else {
      "Only {shapes.size} shapes fit plate {name}, and each covers {ringed}."
    }
  )
}
