// How plates move, and the one rule that says what happens where two of them meet. Clues, hints,
// the verdict and the drifting lake all ask `seam_kind`.
import json { Json }

// Every plate drifts at the same speed. As on a screen, y grows toward the south.
pub table Direction | dx: Int | dy: Int {
  north             | 0       | -1
  east              | 1       | 0
  south             | 0       | 1
  west              | -1      | 0
}

pub Direction is Json

pub fn Direction.clockwise(self) -> Direction {
  match self {
    :north => :east
    :east => :south
    :south => :west
    :west => :north
  }
}

pub fn Direction.opposite(self) -> Direction {
  claim result.dx == -@dx and result.dy == -@dy

  @clockwise().clockwise()
}

pub type SeamKind = separating | closing | slipping

// How fast the gap between two plates widens. The far plate lies on `side` of the near one, and
// this is the part of the difference between their motions that points that way.
pub fn widening(near: Direction, far: Direction, side: Direction) -> Int {
  (far.dx - near.dx) * side.dx + (far.dy - near.dy) * side.dy
}

// Returns none for plates that move as one, since they have no seam between them.
pub fn seam_kind(near: Direction, far: Direction, side: Direction) -> SeamKind? {
  // These say the rule again as a player would, without the arithmetic.
  spec backs_away = near == side.opposite() or far == side
  spec pushes_in = near == side or far == side.opposite()
  claim (result is none) == (near == far)
  claim (result == :separating) == (backs_away and not pushes_in)
  claim (result == :closing) == (pushes_in and not backs_away)
  claim (result == :slipping) == (far == near.opposite() and not backs_away and not pushes_in)

  if near == far { return none }
  rate = widening(near, far, side)
  if rate > 0 { :separating } else if rate < 0 { :closing } else { :slipping }
}

pub proof fn a_seam_looks_the_same_from_both_sides(
  near: Direction,
  far: Direction,
  side: Direction,
) {
  claim seam_kind(near, far, side) == seam_kind(far, near, side.opposite())
}

// Those of the near plate's directions that make this kind of seam with one of the far plate's.
pub fn fitting(
  near: [Direction],
  far: [Direction],
  side: Direction,
  kind: SeamKind,
) -> List<Direction> {
  claim every mine: Direction {
    result.has(mine)
      == (near.has(mine) and any theirs in far { seam_kind(mine, theirs, side) == kind })
  }

  near.filter(mine => far.any(theirs => seam_kind(mine, theirs, side) == kind))
}
