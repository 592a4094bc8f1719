// The ragged outlines of groups of cells. The raggedness depends only on the position, so
// neighboring plates fit together like the pieces of one broken crust.
import ../rules/grid { Cell, Edge, outer_edges }
import ./point { Point, ends, scatter }

const roughness = 0.055

// Each loop round the cells, drawn `inset` inside their edges. A hole has a loop of its own.
pub fn loops(cells: [Cell], inset: F64) -> List<List<Point>> {
  var unwalked = outer_edges(cells), found = List<List<Point>>()
  while unwalked.first() is some(start) {
    walk = walk_round(cells, start)
    found.push(walk.flat_map(edge => points_along(edge, following(cells, edge), inset)))
    unwalked.retain(edge => not walk.has(edge))
  }

  found
}

// Any edge, from end to end.
pub fn ragged_line(edge: Edge) -> List<Point> {
  (from, to) = ends(edge)
  [0.0, 0.25, 0.5, 0.75, 1.0].map(share => roughened(from.toward(to, share)))
}

fn walk_round(cells: [Cell], start: Edge) -> List<Edge> {
  var walk = List<Edge>(), edge = start
  loop {
    walk.push(edge)
    edge = following(cells, edge)
    if edge == start { return walk }
  }
}

// The next edge of a walk that keeps the cells on its right.
fn following(cells: [Cell], edge: Edge) -> Edge {
  along = edge.side.clockwise()
  ahead = edge.near.step(along)
  if not cells.has(ahead) { return Edge { near: edge.near, side: along } }
  if not cells.has(ahead.step(edge.side)) { return Edge { near: ahead, side: edge.side } }
  Edge { near: ahead.step(edge.side), side: along.opposite() }
}

fn points_along(edge: Edge, next: Edge, inset: F64) -> List<Point> {
  var points = ragged_line(edge)[1..].map(spot => spot.moved(edge.side, -inset))
  if next.side != edge.side { points[3] = points[3].moved(next.side, -inset) }
  points
}

fn roughened(spot: Point) -> Point {
  Point {
    x: spot.x + (scatter(spot.x, spot.y) - 0.5) * roughness,
    y: spot.y + (scatter(spot.y + 7.0, spot.x) - 0.5) * roughness,
  }
}
