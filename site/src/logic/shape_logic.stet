// What follows from the plates' sizes, and from the room that they have.
import ../rules/grid { Cell, flood }
import ../rules/plate { Plate }
import ../rules/sketch { Sketch }
import ./deduction { Bar, Growth }

// For each cell that's beside a seam, the cells that can't be in the same plate as it.
type Rivals { across: Map<Cell, List<Cell>> }

fn Rivals.new(sketch: Sketch) -> Rivals {
  var across = Map<Cell, List<Cell>>()
  for face in sketch.puzzle.seam_faces() {
    across.get_or_insert(face.edge.near, []).push(face.edge.far())
  }

  Rivals { across }
}

fn Rivals.keep_apart(self, cell: Cell, cells: [Cell]) -> Bool {
  @across.get(cell) is some(rivals) and rivals.any(rival => cells.has(rival))
}

// The bare cells that each plate could still reach.
pub type Survey { rivals: Rivals, reaches: List<List<Cell>>, reached_by: Map<Cell, Int> }

pub fn Survey.new(sketch: Sketch, bars: [Bar]) -> Survey {
  rivals = Rivals(sketch)
  bare = sketch.bare_cells()
  var reaches = List<List<Cell>>(), reached_by = Map<Cell, Int>()
  for id, plate in sketch.plates {
    barred = bars.filter(bar => bar.plate == id).map(bar => bar.cell)
    flooded = flood(plate.cells, plate.shortfall(), edge => {
      cell = edge.far()
      bare.has(cell)
        and not barred.has(cell)
        and not rivals.keep_apart(cell, plate.cells)
        and not rivals.keep_apart(cell, [edge.near])
    })

    reach = flooded[plate.cells.size..]
    for cell in reach { reached_by.increment(cell) }
    reaches.push(reach)
  }

  Survey { rivals, reaches, reached_by }
}

// The cells that a plate has to cover, since no other can reach them.
fn Survey.duties(self, id: Int) -> List<Cell> {
  @reaches[id].filter(cell => @reached_by[cell] == 1)
}

pub fn Survey.growth_by_reach(self, sketch: Sketch, id: Int) -> Growth? {
  cells = joinable(sketch.plates[id], @duties(id))
  if cells.is_empty() { return none }
  Growth { plate: id, cells, grounds: :no_other_reaches }
}

// Gives up on a plate that has over `max_shapes` shapes, as a person would.
pub fn Survey.growth_by_shapes(self, sketch: Sketch, id: Int, max_shapes: Int) -> Growth? {
  plate = sketch.plates[id]
  var search = Search { size: plate.clue.size, duties: @duties(id), max_shapes }
  search.explore(@rivals, plate.cells, @reaches[id])
  if not (1 <= search.shapes.size <= max_shapes) { return none }

  shared = @reaches[id].filter(cell => search.shapes.all(shape => shape.has(cell)))
  cells = joinable(plate, shared)
  if cells.is_empty() { return none }
  Growth { plate: id, cells, grounds: :in_every_shape(search.shapes, search.duties) }
}

// Those of the cells that can be added now, because they join up with the plate.
fn joinable(plate: Plate, cells: [Cell]) -> List<Cell> {
  flood(plate.cells, cells.size, edge => cells.has(edge.far()))[plate.cells.size..]
}

type Search { size: Int, duties: List<Cell>, max_shapes: Int, shapes: List<List<Cell>> = [] }

// Finds each shape once, by taking one open cell and trying the shapes with it and then without it.
fn Search.explore(edit self, rivals: Rivals, shape: [Cell], open: [Cell]) {
  if @shapes.size > @max_shapes { return }
  if shape.size + @duties.count(duty => not shape.has(duty)) > @size { return }
  if shape.size == @size {
    @shapes.push(copy shape)
    return
  }

  next = open.first_where(cell => shape.any(own => own.touches(cell))) else return
  rest = open.filter(cell => cell != next)
  if not rivals.keep_apart(next, shape) { @explore(rivals, shape + [next], rest) }
  if not @duties.has(next) { @explore(rivals, shape, rest) }
}
