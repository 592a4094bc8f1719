// Makes a lake from a seed. It breaks the crust into plates, marks every border as a seam, and then
// takes seams away for as long as the solver can still finish.
//
// A seed has to give the same lake for good, so this only draws with `below` and `sample`, which
// Stet keeps the same from one release to the next.
import random { Rng }
import ../rules/answer { has_one_answer }
import ../rules/grid { Cell, Edge, inner_edges }
import ../rules/motion { Direction, seam_kind }
import ../rules/puzzle { Clue, Puzzle, Seam }
import ./solver { Skill, can_finish }

pub data Recipe { columns: Int, rows: Int, smallest_plate: Int, largest_plate: Int, skill: Skill }

type Slab { cells: List<Cell>, direction: Direction }

pub fn generate(recipe: Recipe, seed: Int) -> Puzzle {
  claim has_one_answer(result)

  var rng = random.new(seed)
  cells = lake_shape(recipe, edit rng)
  loop {
    pieces = break_up(cells, recipe, edit rng) else continue
    slabs = set_adrift(pieces, edit rng) else continue
    puzzle = with_every_seam(cells, slabs, edit rng)
    if can_finish(puzzle, recipe.skill) { return thin_out(puzzle, recipe.skill, edit rng) }
  }
}

// A rectangle with an uneven bite out of each corner, in reading order.
fn lake_shape(recipe: Recipe, edit rng: Rng) -> List<Cell> {
  (right, bottom) = (recipe.columns - 1, recipe.rows - 1)
  corners = [(0, 0), (right, 0), (0, bottom), (right, bottom)].map(((x, y)) => Cell { x, y })
  bites = corners.map(corner => (corner, (recipe.rows + rng.below(4)) / 5))
  rectangle = List.filled_by(recipe.columns * recipe.rows, index => {
    Cell { x: index % recipe.columns, y: index / recipe.columns }
  })

  rectangle.filter(cell => bites.all(((corner, depth)) => cell.distance(corner) >= depth))
}

// Returns none if a scrap is left that's too small to be a plate.
fn break_up(cells: [Cell], recipe: Recipe, edit rng: Rng) -> List<List<Cell>>? {
  var free = Set.of(cells), pieces = List<List<Cell>>()

  // Starting in the tightest corner leaves the fewest scraps.
  while free.keys().min_by(cell => cell.neighbors().count(next => free.has(next))) is some(start) {
    var piece: List<Cell> = [start]
    free.swap_remove(start)
    size = recipe.smallest_plate + rng.below(recipe.largest_plate - recipe.smallest_plate + 1)
    for _ in 1..size {
      around = piece.flat_map(cell => cell.neighbors()).filter(cell => free.has(cell))
      if around.is_empty() { break }
      cell = around[rng.below(around.size)]
      piece.push(cell)
      free.swap_remove(cell)
    }

    if piece.size < recipe.smallest_plate { return none }
    pieces.push(piece)
  }

  pieces
}

// Returns none if some piece's neighbors have used up all four directions.
fn set_adrift(pieces: [List<Cell>], edit rng: Rng) -> List<Slab>? {
  var slabs = List<Slab>()
  for cells in pieces {
    neighbors =
      slabs.filter(slab => slab.cells.any(other => cells.any(cell => cell.touches(other))))
    unused = Direction.all.filter(direction => neighbors.all(slab => slab.direction != direction))
    if unused.is_empty() { return none }
    slabs.push(Slab { cells, direction: unused[rng.below(unused.size)] })
  }

  slabs
}

fn with_every_seam(cells: [Cell], slabs: [Slab], edit rng: Rng) -> Puzzle {
  // Each seam has the kind that its two plates make.
  claim every seam in result.seams {
    any near in slabs {
      any far in slabs {
        near.cells.has(seam.edge.near)
          and far.cells.has(seam.edge.far())
          and seam_kind(near.direction, far.direction, seam.edge.side) == seam.kind
      }
    }
  }

  directions = Map.of_pairs(slabs.flat_map(slab => slab.cells.map(cell => (cell, slab.direction))))
  seams = inner_edges(Set.of(cells)).filter_map(edge => {
    seam_kind(directions[edge.near], directions[edge.far()], edge.side)
      .map(kind => Seam { edge, kind })
  })

  clues =
    slabs.map(slab => Clue { home: slab.cells[rng.below(slab.cells.size)], size: slab.cells.size })
  Puzzle { cells: Set.of(cells), clues: clues.sorted_by(clue => (clue.home.y, clue.home.x)), seams }
}

fn thin_out(take puzzle: Puzzle, skill: Skill, edit rng: Rng) -> Puzzle {
  claim if has_one_answer(old puzzle) { has_one_answer(result) }
  claim identical(result, Puzzle { ..old puzzle, seams: result.seams })
  claim every seam in result.seams { (old puzzle).seams.has(seam) }

  for seam in rng.sample(puzzle.seams, puzzle.seams.size) {
    invariant if has_one_answer(old puzzle) { has_one_answer(puzzle) }

    sparser = Puzzle { ..puzzle, seams: puzzle.seams.filter(other => other != seam) }
    if can_finish(sparser, skill) { puzzle = sparser }
  }

  puzzle
}
