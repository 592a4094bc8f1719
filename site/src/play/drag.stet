// One press of the pointer, from down to up. It works on its own copy of the board, so a drag
// that's interrupted can simply be dropped, and one that ends is a single step to undo.
import ../geometry/point { Point, center }
import ../rules/grid { Cell, Edge }
import ../rules/sketch { Refusal }
import ./board { Board }
import ./target { Tool }

// These are distances in cells. A drag that only clips a cell or passes wide of a corner misses it.
const sample_spacing = 0.1
const cell_reach = 0.47
const corner_reach = 0.42
const tap_slack = 0.35

pub type Drag {
  pub readonly board: Board,
  pub readonly start: Point,
  pub readonly is_tap: Bool = true,
  // The plate that's being spread, and why it was last refused a cell.
  pub readonly plate: Int? = none,
  pub readonly refusal: Refusal? = none,
  tool: Tool,
  last: Point,
  // The cells that have been crossed. A drag that starts on bare crust gives them to the first
  // plate that it meets.
  trail: List<Cell>,
  // The last corner that was passed, named by the cell to its southeast.
  corner: Cell,
  // The first edge decides whether the whole drag draws or erases.
  is_erasing: Bool? = none,
}

pub fn Drag.new(take board: Board, tool: Tool, start: Point) -> Drag {
  plate = if tool == :fill { board.sketch.owner(start.cell()) } else { none }
  Drag {
    board,
    start,
    plate,
    tool,
    last: start,
    trail: [start.cell()],
    corner: nearest_corner(start),
  }
}

pub fn Drag.move_to(edit self, spot: Point) {
  if @is_tap and spot.distance(@start) < tap_slack { return }
  @is_tap = false

  // A quick pointer jumps several cells between events.
  samples = (@last.distance(spot) / sample_spacing).ceil().to_int_clamped(1, 1000)
  for index in 1..=samples {
    sample = @last.toward(spot, F64(index) / F64(samples))
    match @tool {
      :fill => @pass_cell(sample)
      :border => @pass_corner(sample)
      :note => {}
    }
  }

  @last = spot
}

pub fn Drag.has_worked_on_borders(self) -> Bool { @is_erasing is not none }

pub fn Drag.finish(self) -> Board {
  var board = @board
  if @has_worked_on_borders() { board.fill_fences() }
  board
}

fn Drag.pass_cell(edit self, spot: Point) {
  cell = spot.cell()
  if center(cell).distance(spot) > cell_reach or @trail.last() == cell { return }
  if @plate is some(id) {
    @spread(id, cell)
  } else if @board.sketch.owner(cell) is some(id) {
    @plate = id
    for crossed in @trail.reversed() { @spread(id, crossed) }
  }

  @trail.push(cell)
}

fn Drag.spread(edit self, id: Int, cell: Cell) {
  // Past a cell that was refused, the rest are merely out of touch, which isn't the real trouble.
  plate = @board.sketch.plates[id]
  if plate.cells.has(cell) or not plate.touches(cell) { return }
  refusal = @board.spread(id, cell)
  if refusal != :off_the_lake { @refusal = refusal }
}

fn Drag.pass_corner(edit self, spot: Point) {
  corner = nearest_corner(spot)
  if spot.distance(Point { x: F64(corner.x), y: F64(corner.y) }) > corner_reach { return }
  edge = edge_between(replace(edit @corner, corner), corner) else return
  if not @board.can_draw_on(edge) { return }
  is_erasing = @is_erasing else @board.is_border(edge)
  @is_erasing = is_erasing
  if is_erasing { @board.erase_border(edge) } else { @board.draw_border(edge) }
}

fn nearest_corner(spot: Point) -> Cell { Point { x: spot.x + 0.5, y: spot.y + 0.5 }.cell() }

fn edge_between(a: Cell, b: Cell) -> Edge? {
  if not a.touches(b) { return none }
  near = Cell { x: min(a.x, b.x), y: min(a.y, b.y) }
  Edge { near, side: if a.y == b.y { :north } else { :west } }
}
