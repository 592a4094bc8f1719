// What follows from the plates' sizes, and from the room that they have.
import ../rules/answer { completes, gives }
import ../rules/flooding { count_outside, flood }
import ../rules/grid { Cell }
import ../rules/plate { Plate }
import ../rules/sketch { Sketch }
import ./deduction { Bar, Growth }

part shape_lemmas

// For each cell that's beside a seam, the cells that can't be in the same plate as it.
type Rivals { across: Map<Cell, List<Cell>> }

spec fn Rivals.divide(self, cell: Cell, other: Cell) -> Bool {
  @across.get(cell) is some(rivals) and rivals.has(other)
}

// Only cells that have a seam between them are rivals.
spec fn Rivals.are_true(self, sketch: Sketch) -> Bool {
  every cell, rivals in @across {
    every rival in rivals { sketch.puzzle.has_seam_between(cell, rival) }
  }
}

fn Rivals.new(sketch: Sketch) -> Rivals {
  claim result.are_true(sketch)

  var across = Map<Cell, List<Cell>>()
  for face in sketch.puzzle.seam_faces() {
    across.get_or_insert(face.edge.near, []).push(face.edge.far())
  }

  Rivals { across }
}

fn Rivals.keep_apart(self, cell: Cell, cells: [Cell]) -> Bool {
  claim result == any other in cells { @divide(cell, other) }

  @across.get(cell) is some(rivals) and rivals.any(rival => cells.has(rival))
}

// The bare cells that each plate could still reach.
pub type Survey { rivals: Rivals, reaches: List<List<Cell>>, reached_by: Map<Cell, Int> }
  claim every reach in @reaches { reach.all_distinct(cell => cell) }
  claim counts_reaches(@reached_by, @reaches)

// A cell that's counted once is in the reach of just one plate.
spec fn counts_reaches(counts: Map<Cell, Int>, reaches: [List<Cell>]) -> Bool {
  (every _, count in counts { count >= 1 }) and every id, reach in reaches {
    every cell in reach {
      counts.has(cell) and every earlier in 0..id {
        if reaches[earlier].has(cell) { counts[cell] >= 2 }
      }
    }
  }
}

// Each plate's reach has all the cells that the answer adds to it.
spec fn reach_all_of(reaches: [List<Cell>], sketch: Sketch, answer: Sketch) -> Bool {
  reaches.size <= sketch.plates.size
    and reaches.size <= answer.plates.size
    and every id, reach in reaches {
      every cell in answer.plates[id].cells { sketch.plates[id].cells.has(cell) or reach.has(cell) }
    }
}

// The survey is of this sketch, and overlooks nothing that the answer does.
pub spec fn Survey.allows_for(self, sketch: Sketch, answer: Sketch) -> Bool {
  completes(answer, sketch)
    and @rivals.are_true(sketch)
    and @reaches.size == sketch.plates.size
    and reach_all_of(@reaches, sketch, answer)
    and every reach in @reaches {
      every cell in reach { sketch.puzzle.cells.has(cell) and sketch.is_bare(cell) }
    }
}

pub fn Survey.new(sketch: Sketch, bars: [Bar]) -> Survey {
  claim every answer: Sketch {
    if completes(answer, sketch) and every bar in bars { bar.holds_in(answer) } {
      result.allows_for(sketch, answer)
    }
  }

  rivals = Rivals(sketch)
  bare = sketch.bare_cells()
  var reaches = List<List<Cell>>(), reached_by = Map<Cell, Int>()
  for id, plate in sketch.plates {
    invariant reaches.size == id and counts_reaches(reached_by, reaches)
    invariant every earlier in reaches {
      every cell in earlier { bare.has(cell) }
    }

    invariant every answer: Sketch {
      if completes(answer, sketch) and every bar in bars { bar.holds_in(answer) } {
        reach_all_of(reaches, sketch, answer)
      }
    }

    barred = bars.filter(bar => bar.plate == id).map(bar => bar.cell)
    reach = reach_of(plate, bare, barred, rivals)
    prove every answer: Sketch {
      if completes(answer, sketch) and every bar in bars { bar.holds_in(answer) } {
        every cell in answer.plates[id].cells { plate.cells.has(cell) or reach.has(cell) }
      }
    } by {
      an_answer_could_be_grown(answer, sketch, id, bare, barred, rivals)
    }

    for cell in reach { reached_by.increment(cell) }
    reaches.push(reach)
  }

  Survey { rivals, reaches, reached_by }
}

// Whether a plate could grow into `grown` over bare cells that it isn't barred from.
spec fn could_become(
  plate: Plate,
  grown: Plate,
  bare: Set<Cell>,
  barred: [Cell],
  rivals: Rivals,
) -> Bool {
  grown.clue == plate.clue
    and (every cell in plate.cells { grown.cells.has(cell) })
    and (every cell in grown.cells {
      plate.cells.has(cell) or (bare.has(cell) and not barred.has(cell))
    })
    and every a in grown.cells {
      every b in grown.cells { not rivals.divide(a, b) }
    }
}

fn reach_of(plate: Plate, bare: Set<Cell>, barred: [Cell], rivals: Rivals) -> List<Cell> {
  claim result.all_distinct(cell => cell) and every cell in result { bare.has(cell) }
  claim every grown: Plate {
    if could_become(plate, grown, bare, barred, rivals) {
      every cell in grown.cells { plate.cells.has(cell) or result.has(cell) }
    }
  }

  flooded = flood(plate.cells, plate.shortfall(), edge => {
    cell = edge.far()
    bare.has(cell)
      and not barred.has(cell)
      and not rivals.keep_apart(cell, plate.cells)
      and not rivals.keep_apart(cell, [edge.near])
  })

  prove every grown: Plate {
    if could_become(plate, grown, bare, barred, rivals) { count_outside(grown.cells, flooded) == 0 }
  } by {
    leaves_room(grown.cells, plate.cells, grown.cells)
  }

  flooded[plate.cells.size..]
}

// The cells that a plate has to cover, since no other can reach them.
fn Survey.duties(self, id: Int) -> List<Cell> {
  claim result.all_distinct(cell => cell)
  claim every cell in result {
    every other, reach in @reaches { reach.has(cell) == (other == id) }
  }

  @reaches[id].filter(cell => @reached_by[cell] == 1)
}

pub fn Survey.growth_by_reach(self, sketch: Sketch, id: Int) -> Growth? {
  claim if result is some(growth) {
    every answer: Sketch {
      if @allows_for(sketch, answer) { growth.holds_in(answer) }
    }
  }

  cells = joinable(sketch.plates[id], @duties(id))
  if cells.is_empty() { return none }
  prove every answer: Sketch {
    if @allows_for(sketch, answer) {
      every cell in cells { gives(answer, id, cell) }
    }
  } by {
    prove every cell in cells { gives(answer, id, cell) } by {
      a_duty_is_done(self, sketch, answer, id, cell)
    }
  }

  Growth { plate: id, cells, grounds: :no_other_reaches }
}

// Gives up on a plate that has over `max_shapes` shapes, as a person would.
pub fn Survey.growth_by_shapes(self, sketch: Sketch, id: Int, max_shapes: Int) -> Growth? {
  claim if result is some(growth) {
    every answer: Sketch {
      if @allows_for(sketch, answer) { growth.holds_in(answer) }
    }
  }

  plate = sketch.plates[id]
  var search = Search { size: plate.clue.size, duties: @duties(id), max_shapes }
  prove every answer: Sketch {
    if @allows_for(sketch, answer) {
      search.is_bound_for(answer.plates[id], @rivals, plate.cells, @reaches[id])
    }
  } by {
    prove every cell in search.duties { gives(answer, id, cell) } by {
      a_duty_is_done(self, sketch, answer, id, cell)
    }
  }

  search.explore(@rivals, plate.cells, @reaches[id])
  if not (1 <= search.shapes.size <= max_shapes) { return none }

  prove every answer: Sketch {
    if @allows_for(sketch, answer) { search.has_found(answer.plates[id]) }
  }

  shared = @reaches[id].filter(cell => search.shapes.all(shape => shape.has(cell)))
  cells = joinable(plate, shared)
  if cells.is_empty() { return none }
  Growth { plate: id, cells, grounds: :in_every_shape(search.shapes, search.duties) }
}

// Those of the cells that can be added now, because they join up with the plate.
fn joinable(plate: Plate, cells: [Cell]) -> List<Cell> {
  claim every cell in result { cells.has(cell) }

  flood(plate.cells, cells.size, edge => cells.has(edge.far()))[plate.cells.size..]
}

type Search { size: Int, duties: List<Cell>, max_shapes: Int, shapes: List<List<Cell>> = [] }

// Whether a search from this shape, over these open cells, ought to come to the plate.
spec fn Search.is_bound_for(
  self,
  plate: Plate,
  rivals: Rivals,
  shape: [Cell],
  open: [Cell],
) -> Bool {
  plate.cells.size == @size
    and shape.has(plate.clue.home)
    and shape.all_distinct(cell => cell)
    and @duties.all_distinct(cell => cell)
    and (every cell in shape { plate.cells.has(cell) and not open.has(cell) })
    and (every duty in @duties { plate.cells.has(duty) })
    and (every cell in plate.cells { shape.has(cell) or open.has(cell) })
    and every a in plate.cells {
      every b in plate.cells { not rivals.divide(a, b) }
    }
}

spec fn Search.has_found(self, plate: Plate) -> Bool {
  any shape in @shapes {
    every cell in shape { plate.cells.has(cell) }
  }
}

// Finds each shape once, by taking one open cell and trying the shapes with it and then without it.
fn Search.explore(edit self, rivals: Rivals, shape: [Cell], open: [Cell]) {
  claim identical(self, Search { ..old self, shapes: @shapes })
  claim @shapes.size >= old @shapes.size and @shapes[..old @shapes.size] == old @shapes
  claim every plate: Plate {
    if (old self).is_bound_for(plate, rivals, shape, open) {
      @has_found(plate) or @shapes.size > @max_shapes
    }
  }

  prove every plate: Plate {
    if @is_bound_for(plate, rivals, shape, open) { @can_go_on(shape, open) }
  } by {
    a_search_goes_on(self, plate, rivals, shape, open)
  }

  if @shapes.size > @max_shapes { return }
  if shape.size + @duties.count(duty => not shape.has(duty)) > @size { return }
  if shape.size == @size {
    @shapes.push(copy shape)
    return
  }

  next = open.first_where(cell => shape.any(own => own.touches(cell))) else return
  rest = open.filter(cell => cell != next)
  if not rivals.keep_apart(next, shape) { @explore(rivals, shape + [next], rest) }
  if not @duties.has(next) { @explore(rivals, shape, rest) }
}
