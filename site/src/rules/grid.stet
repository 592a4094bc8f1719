// Cells, and the edges between them.
import json { Json }
import ./motion { Direction }

pub data Cell { x: Int, y: Int }
pub Cell is Json

pub fn Cell.step(self, side: Direction) -> Cell { Cell { x: @x + side.dx, y: @y + side.dy } }

pub fn Cell.neighbors(self) -> List<Cell> { Direction.all.map(side => @step(side)) }

pub fn Cell.distance(self, other: Cell) -> Int { (@x - other.x).abs() + (@y - other.y).abs() }

// Cells touch if they share a side. A shared corner isn't enough.
pub fn Cell.touches(self, other: Cell) -> Bool {
  claim result == any side: Direction { other.x == @x + side.dx and other.y == @y + side.dy }
  claim result == @is_beside(other)

  @distance(other) == 1
}

// Like `touches`, but with a proof's exact arithmetic.
pub spec fn Cell.is_beside(self, other: Cell) -> Bool {
  (@x - other.x).abs() + (@y - other.y).abs() == 1
}

// One side of the cell `near`. The same edge can also be seen from the cell beyond it.
pub data Edge { near: Cell, side: Direction }
pub Edge is Json

pub fn Edge.far(self) -> Cell { @near.step(@side) }

// Like `far() == cell`, but with a proof's exact arithmetic.
pub spec fn Edge.leads_to(self, cell: Cell) -> Bool {
  cell.x == @near.x + @side.dx and cell.y == @near.y + @side.dy
}

pub fn Edge.flipped(self) -> Edge { Edge { near: @far(), side: @side.opposite() } }

// The edge as it's seen from the west or the north, so that both views of it compare as equal.
pub fn Edge.normalized(self) -> Edge {
  if @side is :east | :south { self } else { @flipped() }
}

// Each edge that lies between two of these cells, once.
pub fn inner_edges(cells: Set<Cell>) -> List<Edge> {
  var edges = List<Edge>()
  for near in cells {
    if cells.has(near.step(:east)) { edges.push(Edge { near, side: :east }) }
    if cells.has(near.step(:south)) { edges.push(Edge { near, side: :south }) }
  }

  edges
}

// Each edge that leads out of these cells.
pub fn outer_edges(cells: [Cell]) -> List<Edge> {
  cells
    .flat_map(near => Direction.all.map(side => Edge { near, side }))
    .filter(edge => not cells.has(edge.far()))
}
