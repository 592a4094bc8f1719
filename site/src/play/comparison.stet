// The motions that are still possible on a seam's two sides, set against each other.
import ../rules/grid { Cell }
import ../rules/motion { Direction, SeamKind, seam_kind, widening }
import ../rules/puzzle { Seam, letter }
import ../rules/sketch { Sketch }
import ./words { either }

// One side of a seam. `plate` is none for bare crust.
pub data Bank { plate: Int?, options: List<Direction> }

pub fn Bank.new(sketch: Sketch, cell: Cell) -> Bank {
  Bank { plate: sketch.owner(cell), options: sketch.options_at(cell) }
}

pub fn Bank.name(self) -> Text {
  if @plate is some(id) { return "plate {letter(id)}" }
  if @options.size == 4 { "bare crust" } else { "the noted cell" }
}

pub data Comparison { seam: Seam, near: Bank, far: Bank }

// Whether this is the plate, or else the bare cell with what its note leaves.
pub spec fn Bank.shows(self, sketch: Sketch, plate: Int?, cell: Cell) -> Bool {
  id = plate else return @plate is none and @options == sketch.notes.at(cell)
  @plate == id and 0 <= id < sketch.plates.size and @options == sketch.plates[id].options
}

// Whether this sets a plate, on the seam's near side, against whatever lies on its far side.
pub spec fn Comparison.is_of(self, sketch: Sketch, seam: Seam, plate: Int?) -> Bool {
  @seam == seam
    and @near.shows(sketch, plate, seam.edge.near)
    and @far.shows(sketch, sketch.owner(seam.edge.far()), seam.edge.far())
}

pub fn Comparison.new(sketch: Sketch, seam: Seam) -> Comparison {
  claim result.is_of(sketch, seam, sketch.owner(seam.edge.near))

  Comparison { seam, near: Bank(sketch, seam.edge.near), far: Bank(sketch, seam.edge.far()) }
}

pub data Outcome { widening: Int, kind: SeamKind?, fits: Bool }

pub fn Comparison.outcome(self, near: Direction, far: Direction) -> Outcome {
  // A hint accepts just the motions that the verdict will, and its figure agrees with its word.
  claim result.fits == (seam_kind(near, far, @seam.edge.side) == @seam.kind)
  claim result.kind == seam_kind(near, far, @seam.edge.side)
  claim (result.kind == :separating) == (result.widening > 0)
  claim (result.kind == :closing) == (result.widening < 0)

  kind = seam_kind(near, far, @seam.edge.side)
  Outcome { widening: widening(near, far, @seam.edge.side), kind, fits: kind == @seam.kind }
}

pub fn Comparison.fitting_pairs(self) -> Int {
  @near.options.sum(near => @far.options.count(far => @outcome(near, far).fits))
}

// Says what the seam would be if the near side drifted in one of these directions.
pub fn Comparison.supposing(self, directions: [Direction], subject: Str? = none) -> Text {
  kinds = SeamKind.all.filter(kind => {
    directions.any(near => @far.options.any(far => @outcome(near, far).kind == kind))
  })

  near_name: Text = if subject is some(given) { given } else { @near.name() }
  far_name: Text = if @near.plate is none and @far.plate is none {
    "the one across the seam"
  } else {
    @far.name()
  }

  across = if @far.options.size == 4 {
    ""
  } else {
    ", with {far_name} going {either(@far.options)}"
  }

  upshot = if kinds.is_empty() {
    "they would move as one"
  } else {
    can_vanish = @far.options.size == 1 and directions.has(@far.options[0])
    names = kinds.map(kind => Text(kind.name)).join(" or ")
    "the seam would be {names}{if can_vanish { ", or not there at all" } else { "" }}"
  }

  "If {near_name} drifted {either(directions)}{across}, {upshot}."
}
