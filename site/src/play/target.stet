// What a tap at some point would act on.
import ../geometry/point { Point, center, middle }
import ../rules/grid { Cell, Edge }
import ../rules/motion { Direction }
import ../rules/puzzle { Puzzle, Seam }

pub type Tool = fill | border | note

// A cell's `drift` is its plate's compass, or its note if it's bare.
pub type Target = number(Int) | seam(Seam) | cell(Cell) | drift(Cell) | edge(Edge)

// These are distances in cells.
const number_reach = 0.3
const seam_reach = 0.2

pub fn target_at(puzzle: Puzzle, tool: Tool, spot: Point) -> Target? {
  cell = spot.cell()
  if not puzzle.cells.has(cell) { return none }
  edge = try Direction.all
    .map(side => Edge { near: cell, side })
    .min_by(near => middle(near).distance(spot))
  is_on_edge = match tool {
    :fill | :note => middle(edge).distance(spot) < seam_reach
    :border => center(cell).distance(spot) > number_reach
  }

  if is_on_edge and puzzle.seam_at(edge) is some(seam) { return :seam(seam) }
  if is_on_edge and tool == :border and puzzle.is_inner(edge) { return :edge(edge) }
  if puzzle.clues.find_where(clue => clue.home == cell) is some(id) { return :number(id) }
  match tool {
    :fill => :cell(cell)
    :border => none
    :note => :drift(cell)
  }
}

test "each tool aims at its own things, and all at numbers and seams" {
  lake = puzzle.from_picture("2 .o1")
  spots = [0.5, 1.1, 1.5, 1.9, 3.2].map(x => Point { x, y: 0.5 })
  second = Cell { x: 1, y: 0 }
  expect spots.map(spot => target_at(lake, :fill, spot))
    == [:number(0), :cell(second), :cell(second), :seam(lake.seams[0]), none]
  expect spots.map(spot => target_at(lake, :border, spot))
    == [:number(0), :edge(Edge { near: second, side: :west }), none, :seam(lake.seams[0]), none]
  expect spots.map(spot => target_at(lake, :note, spot))
    == [:number(0), :drift(second), :drift(second), :seam(lake.seams[0]), none]
}
