// Finds every answer to a puzzle by trying everything. It shares no reasoning with the solver, and
// has its own account of what a seam is.
import ../rules/grid { Cell, Edge }
import ../rules/motion { Direction, SeamKind }
import ../rules/puzzle { Clue, Puzzle, Seam }

// Neighbors never share a direction, so the cells' directions give the plates too.
pub fn all_answers(puzzle: Puzzle) -> List<Map<Cell, Direction>> {
  shapes = puzzle.clues.flat_map(clue => all_shapes(puzzle, clue))
  var drifts = Map<Cell, Direction>(), answers = List<Map<Cell, Direction>>()
  fill(puzzle, shapes, edit drifts, edit answers)
  answers
}

pub fn all_shapes(puzzle: Puzzle, clue: Clue) -> List<List<Cell>> {
  var shapes: List<List<Cell>> = [[clue.home]]
  for _ in 1..clue.size {
    var larger = Set<List<Cell>>()
    for shape in shapes {
      for cell in shape.flat_map(own => own.neighbors()) {
        if shape.has(cell) or not puzzle.cells.has(cell) { continue }
        if puzzle.clues.any(other => other.home == cell) { continue }
        larger.add((shape + [cell]).sorted_by(own => (own.y, own.x)))
      }
    }

    shapes = larger.keys().filter(shape => {
      not puzzle.seams.any(seam => shape.has(seam.edge.near) and shape.has(seam.edge.far()))
    })
  }

  shapes
}

fn fill(
  puzzle: Puzzle,
  shapes: [List<Cell>],
  edit drifts: Map<Cell, Direction>,
  edit answers: List<Map<Cell, Direction>>,
) {
  bare = puzzle.cells.keys().filter(cell => not drifts.has(cell))
  var choices = Map<Cell, Int>()
  for shape in shapes {
    for cell in shape { choices.increment(cell) }
  }

  next = bare.min_by(cell => choices.get(cell) else 0) else {
    answers.push(copy drifts)
    return
  }

  for shape in shapes.filter(candidate => candidate.has(next)) {
    rest = shapes.filter(other => not other.any(cell => shape.has(cell)))
    beside = shape
      .flat_map(cell => cell.neighbors())
      .filter(cell => drifts.has(cell))
      .map(cell => drifts[cell])
    for direction in Direction.all.filter(candidate => not beside.has(candidate)) {
      for cell in shape { drifts[cell] = direction }
      if puzzle.seams.all(seam => may_hold(seam, drifts)) {
        fill(puzzle, rest, edit drifts, edit answers)
      }

      for cell in shape { drifts.swap_remove(cell) }
    }
  }
}

fn may_hold(seam: Seam, drifts: Map<Cell, Direction>) -> Bool {
  near = drifts.get(seam.edge.near) else return true
  far = drifts.get(seam.edge.far()) else return true
  measured_kind(seam.edge, near, far) == seam.kind
}

// Lets both cells drift a tenth of a step, and measures the gap between them again.
pub fn measured_kind(edge: Edge, near: Direction, far: Direction) -> SeamKind {
  (a, b) = (edge.near, edge.far())
  across = ((10 * a.x + near.dx) - (10 * b.x + far.dx)).abs()
  down = ((10 * a.y + near.dy) - (10 * b.y + far.dy)).abs()
  gap = max(across, down)
  if gap > 10 { :separating } else if gap < 10 { :closing } else { :slipping }
}

// Two ways to lay the dominoes, and twelve ways to give them different directions.
expect all_answers(puzzle.from_picture("2 .\n\n. 2")).size == 24
expect all_answers(puzzle.from_picture("1o1")).size == 5
expect all_answers(puzzle.from_picture("1=1")).size == 2
