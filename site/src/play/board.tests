import ../rules/samples { at, pond, solved_pond }
import ./random_play { Move, played }
import ../logic/solver

fn sizes(board: Board) -> List<Int> { board.sketch.plates.map(plate => plate.cells.size) }

fn edge(x: Int, y: Int, side: Direction) -> Edge { Edge { near: at(x, y), side } }

test "a plate with room takes a cell from another, and a full one doesn't" {
  var board = Board { sketch: solved_pond() }
  expect board.spread(1, at(1, 1)) == :full
  expect sizes(board) == [3, 2, 4]
  board.sketch.release(at(1, 0))
  expect board.spread(0, at(1, 1)) is none
  expect sizes(board) == [3, 2, 3]
}

test "a number can't be taken" {
  var board = Board { sketch: samples.blank("2 1") }
  expect board.spread(0, at(1, 0)) == :taken
}

test "choosing and crossing off both undo themselves" {
  var board = Board { sketch: pond() }
  board.choose(0, :east)
  expect board.sketch.plates[0].options == [:east]
  board.choose(0, :east)
  board.cross_off(0, :south)
  expect board.sketch.plates[0].options == [:north, :east, :west]
  board.cross_off(0, :south)
  expect board.sketch == pond()
}

test "a fence fills its plate, which may complete the next one's fence" {
  var board = Board { sketch: pond() }
  board.toggle_border(edge(1, 1, :west))
  expect sizes(board) == [3, 1, 1]
  board.toggle_border(edge(1, 1, :south))
  expect sizes(board) == [3, 2, 4]
}

test "a fence of the wrong size, or round two numbers, fills nothing" {
  var board = Board { sketch: samples.blank("3 2 . . .") }
  board.toggle_border(edge(each(2, 3), 0, :east))
  expect sizes(board) == [1, 1]
}

test "erasing a border opens the plates on both sides, and drawing it again closes them" {
  var board = Board { sketch: solved_pond() }
  board.toggle_border(edge(1, 1, :south))
  expect sizes(board) == [3, 1, 1]
  board.toggle_border(edge(1, 2, :north))
  expect sizes(board) == [3, 2, 4]
}

test "a border cuts a plate, and spreading across it heals it" {
  var board = Board { sketch: solved_pond() }
  board.toggle_border(edge(2, 0, :south))
  expect sizes(board) == [3, 2, 3]
  board.spread(2, at(2, 0))
  expect board.drawn_borders.is_empty()
}

test "the shore and the seams can't be drawn on" {
  var board = Board { sketch: pond() }
  board.toggle_border(edge(0, 0, :north))
  board.toggle_border(edge(2, 0, :west))
  expect board.drawn_borders.is_empty()
}

fn still_joined(cells: [Cell], are_joined: fn(Cell, Cell) -> Bool) -> Set<Cell> {
  var joined = Set.of(cells[..1])
  for _ in cells {
    for cell in cells {
      if joined.any(own => own.touches(cell) and are_joined(own, cell)) { joined.add(cell) }
    }
  }

  joined
}

test "a plate that's cut keeps all that's still joined to its number" (
  seed: u16,
  moves: List<Move>,
) {
  set_time_limit(120s)
  board = Board { sketch: solver.solve(played(seed, moves).sketch, solver.expert) }
  for id, plate in board.sketch.plates {
    for lost in plate.cells {
      var sketch = copy board.sketch
      sketch.release(lost)
      expect Set.of(sketch.plates[id].cells) == still_joined(plate.cells, (_, to) => to != lost)
    }

    for border in grid.inner_edges(Set.of(plate.cells)) {
      var cut = copy board
      cut.draw_border(border)
      sides = [border.near, border.far()]
      expect Set.of(cut.sketch.plates[id].cells)
        == still_joined(plate.cells, (from, to) => not (sides.has(from) and sides.has(to)))
    }
  }
}
