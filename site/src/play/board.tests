// The parts' tests share these helpers.
import ../logic/lakes { Lake }
import ../logic/solver
import ../rules/samples { at }
import ./random_play { Move, played }

fn sizes(board: Board) -> List<Int> { board.sketch.plates.map(plate => plate.cells.size) }

// The third lesson, where A can spread down from its number to `below`, and then on to `beside`.
const below = at(2, 1)
const beside = at(3, 1)

fn noted(first: [Direction], second: [Direction] = Direction.all) -> Board {
  var board = Board(Lake.lesson(3).puzzle())
  board.sketch.note(below, first)
  board.sketch.note(beside, second)
  board
}

fn still_joined(cells: [Cell], are_joined: fn(Cell, Cell) -> Bool) -> Set<Cell> {
  var joined = Set.of(cells[..1])
  for _ in cells {
    for cell in cells {
      if joined.any(own => own.touches(cell) and are_joined(own, cell)) { joined.add(cell) }
    }
  }

  joined
}

test "a plate that's cut keeps all that's still joined to its number" (
  seed: u16,
  moves: List<Move>,
) {
  board = Board { sketch: solver.solve(played(seed, moves).sketch, solver.expert) }
  for id, plate in board.sketch.plates {
    for lost in plate.cells {
      var sketch = copy board.sketch
      sketch.release(lost)
      expect Set.of(sketch.plates[id].cells) == still_joined(plate.cells, (_, to) => to != lost)
    }

    for border in grid.inner_edges(Set.of(plate.cells)) {
      var cut = copy board
      cut.draw_border(border)
      sides = [border.near, border.far()]
      expect Set.of(cut.sketch.plates[id].cells)
        == still_joined(plate.cells, (from, to) => not (sides.has(from) and sides.has(to)))
    }
  }
}
