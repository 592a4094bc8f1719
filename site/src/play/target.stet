// What a tap at some point would act on.
import ../geometry/point { Point, center, middle }
import ../rules/grid { Cell, Edge }
import ../rules/motion { Direction }
import ../rules/puzzle { Puzzle, Seam }

pub type Tool = fill | border | note

// A cell's `drift` is its plate's compass, or its note if it's bare.
pub type Target = number(Int) | seam(Seam) | cell(Cell) | drift(Cell) | edge(Edge)

// These are distances in cells. A seam's ragged line strays this far from its edge, and its
// arrowheads this far.
const line_reach = 0.07
const arrowhead_reach = 0.2

// This near to a cell's center, Border aims at none of its sides.
const center_radius = 0.3

// A seam or an edge wins over the cell that the spot is in.
pub fn target_at(puzzle: Puzzle, tool: Tool, spot: Point) -> Target? {
  edge = aimed_edge(puzzle, tool, spot) else return target_in(puzzle, tool, spot.cell())
  if puzzle.seam_at(edge) is some(seam) { :seam(seam) } else { :edge(edge) }
}

// Space has only the cursor's cell to act on, where Border would do nothing, so it acts as Fill.
pub fn target_at_cursor(puzzle: Puzzle, tool: Tool, cursor: Cell) -> Target? {
  target_in(puzzle, if tool == :border { :fill } else { tool }, cursor)
}

// Any tool aims at a seam, out to its arrowheads. But Border also aims at the cell's nearest side,
// and that gives way only to a seam's line, so that it can be tapped right up to where they meet.
fn aimed_edge(puzzle: Puzzle, tool: Tool, spot: Point) -> Edge? {
  if tool == :border and nearest_side(puzzle, spot) is some(side) {
    return seam_edge_within(puzzle, spot, line_reach) else side
  }

  seam_edge_within(puzzle, spot, arrowhead_reach)
}

// Returns none near the cell's center, or if that side is the shore.
fn nearest_side(puzzle: Puzzle, spot: Point) -> Edge? {
  near = spot.cell()
  if center(near).distance(spot) <= center_radius { return none }
  sides = Direction.all.map(side => Edge { near, side })
  nearest = try sides.min_by(edge => middle(edge).distance(spot))
  if puzzle.is_inner(nearest) { nearest } else { none }
}

fn seam_edge_within(puzzle: Puzzle, spot: Point, reach: F64) -> Edge? {
  nearest = try puzzle.seams.min_by(seam => spot.distance_to_edge(seam.edge))
  if spot.distance_to_edge(nearest.edge) < reach { nearest.edge } else { none }
}

// A number has the whole of its cell, with any tool.
fn target_in(puzzle: Puzzle, tool: Tool, cell: Cell) -> Target? {
  if not puzzle.cells.has(cell) { return none }
  if puzzle.clues.find_where(clue => clue.home == cell) is some(id) { return :number(id) }
  match tool {
    :fill => :cell(cell)
    :border => none
    :note => :drift(cell)
  }
}
