// What the player is given: the lake's shape, its plates' sizes and a few seams.
import ./grid { Cell, Edge }
import ./motion { SeamKind }

// A plate's size, which is written on one of its cells.
pub data Clue { home: Cell, size: Int } where size >= 1

pub data Seam { edge: Edge, kind: SeamKind }

pub fn Seam.flipped(self) -> Seam { Seam { edge: @edge.flipped(), kind: @kind } }

// A plate is known by its position in `clues`.
pub data Puzzle { cells: Set<Cell>, clues: List<Clue>, seams: List<Seam> }

pub fn Puzzle.columns(self) -> Int { @cells.map(cell => cell.x + 1).max() else 0 }
pub fn Puzzle.rows(self) -> Int { @cells.map(cell => cell.y + 1).max() else 0 }

// Whether the edge has lake on both sides, and so could be a border between plates.
pub fn Puzzle.is_inner(self, edge: Edge) -> Bool {
  @cells.has(edge.near) and @cells.has(edge.far())
}

pub spec fn Puzzle.has_seam_between(self, a: Cell, b: Cell) -> Bool {
  any seam in @seams {
    (seam.edge.near == a and seam.edge.leads_to(b))
      or (seam.edge.near == b and seam.edge.leads_to(a))
  }
}

pub fn Puzzle.seam_at(self, edge: Edge) -> Seam? {
  claim (result is not none) == @has_seam_between(edge.near, edge.far())

  flipped = edge.flipped()
  @seams.first_where(seam => seam.edge == edge or seam.edge == flipped)
}

// Whether this is one of the lake's seams, as it's seen from either of its cells.
pub spec fn Puzzle.has_face(self, face: Seam) -> Bool {
  any seam in @seams {
    seam == face
      or (seam.kind == face.kind
        and seam.edge.leads_to(face.edge.near)
        and face.edge.side == seam.edge.side.opposite())
  }
}

// Every seam twice, as it's seen from each of its cells.
pub fn Puzzle.seam_faces(self) -> List<Seam> {
  claim every face in result { @has_face(face) }

  @seams + @seams.map(seam => seam.flipped())
}

// No plate is called N, E, S or W, which would be taken for its direction.
pub fn letter(plate: Int) -> Str { "ABCDFGHIJKLMOPQRTUVXYZ"[plate..plate + 1] }

// Reads a puzzle that's drawn in the source. Cells are at even rows and columns, as a dot or a
// plate's size. Between them, `o` is a separating seam, `x` a closing one and `=` a slipping one.
pub fn from_picture(picture: Str) -> Puzzle {
  var puzzle = Puzzle { cells: Set(), clues: [], seams: [] }
  for row, line in picture.lines() {
    for column, mark in line.bytes {
      cell = Cell { x: column / 2, y: row / 2 }
      edge = Edge { near: cell, side: if column % 2 == 1 { :east } else { :south } }
      if mark is '.' | '1'..='9' { puzzle.cells.add(cell) }
      match mark {
        '1'..='9' => puzzle.clues.push(Clue { home: cell, size: mark - '0' })
        'o' => puzzle.seams.push(Seam { edge, kind: :separating })
        'x' => puzzle.seams.push(Seam { edge, kind: :closing })
        '=' => puzzle.seams.push(Seam { edge, kind: :slipping })
        else => {}
      }
    }
  }

  puzzle
}

test "a picture gives the cells, the sizes and the seams" {
  puzzle = from_picture("2 .\n  x\n  1")
  below = Edge { near: Cell { x: 1, y: 0 }, side: :south }
  expect (puzzle.cells.size, puzzle.columns(), puzzle.rows()) == (3, 2, 2)
  expect puzzle.clues.map(clue => (clue.home.x, clue.home.y, clue.size)) == [(0, 0, 2), (1, 1, 1)]
  expect puzzle.seams == [Seam { edge: below, kind: :closing }]
  expect puzzle.seam_at(below.flipped())?.kind == :closing
}
