// What a tap at some point would act on.
import ../geometry/point { Point, center, middle }
import ../rules/grid { Cell, Edge }
import ../rules/motion { Direction }
import ../rules/puzzle { Puzzle, Seam }

pub type Tool = fill | border | note

// A cell's `drift` is its plate's compass, or its note if it's bare.
pub type Target = number(Int) | seam(Seam) | cell(Cell) | drift(Cell) | edge(Edge)

// These are distances in cells. A seam's reach takes in its arrowheads, and its line's reach only
// the ragged line itself.
const number_reach = 0.3
const seam_reach = 0.2
const line_reach = 0.07

pub fn target_at(puzzle: Puzzle, tool: Tool, spot: Point) -> Target? {
  cell = spot.cell()
  edge = try Direction.all
    .map(side => Edge { near: cell, side })
    .min_by(near => middle(near).distance(spot))
  is_on_edge =
    tool == :border and center(cell).distance(spot) > number_reach and puzzle.is_inner(edge)
  if seam_within(puzzle, spot, if is_on_edge { line_reach } else { seam_reach }) is some(seam) {
    return :seam(seam)
  }

  if is_on_edge { return :seam(puzzle.seam_at(edge) else return :edge(edge)) }
  if not puzzle.cells.has(cell) { return none }
  if puzzle.clues.find_where(clue => clue.home == cell) is some(id) { return :number(id) }
  match tool {
    :fill => :cell(cell)
    :border => none
    :note => :drift(cell)
  }
}

fn seam_within(puzzle: Puzzle, spot: Point, reach: F64) -> Seam? {
  nearest = try puzzle.seams.min_by(seam => spot.distance_to_edge(seam.edge))
  if spot.distance_to_edge(nearest.edge) < reach { nearest } else { none }
}

test "each tool aims at its own things, and all at numbers and seams" {
  lake = puzzle.from_picture("2 .o1")
  spots = [0.5, 1.1, 1.5, 1.9, 3.2].map(x => Point { x, y: 0.5 })
  second = Cell { x: 1, y: 0 }
  expect spots.map(spot => target_at(lake, :fill, spot))
    == [:number(0), :cell(second), :cell(second), :seam(lake.seams[0]), none]
  expect spots.map(spot => target_at(lake, :border, spot))
    == [:number(0), :edge(Edge { near: second, side: :west }), none, :seam(lake.seams[0]), none]
  expect spots.map(spot => target_at(lake, :note, spot))
    == [:number(0), :drift(second), :drift(second), :seam(lake.seams[0]), none]
}
