// Judges a sketch by the rules alone. Nothing here knows the lake's answer.
import ./motion { SeamKind, fitting, seam_kind }
import ./puzzle { Seam }
import ./grid { Edge }
import ./sketch { Sketch }

// What the plates on an edge's two sides do there, once they have different directions.
pub fn kind_across(sketch: Sketch, edge: Edge) -> SeamKind? {
  seam_kind(try sketch.direction_at(edge.near), try sketch.direction_at(edge.far()), edge.side)
}

pub type Standing = undecided | matched | broken

// Notes can break a seam, but only plates can match it.
pub fn standing(sketch: Sketch, seam: Seam) -> Standing {
  claim (result == :matched) == (kind_across(sketch, seam.edge) == seam.kind)
  claim (result == :broken) == every mine in sketch.options_at(seam.edge.near) {
    every theirs in sketch.options_at(seam.edge.far()) {
      seam_kind(mine, theirs, seam.edge.side) != seam.kind
    }
  }

  if kind_across(sketch, seam.edge) == seam.kind { return :matched }
  (near, far) = (sketch.options_at(seam.edge.near), sketch.options_at(seam.edge.far()))
  if fitting(near, far, seam.edge.side, seam.kind).is_empty() { :broken } else { :undecided }
}

// Whether two plates are neighbors that have been given the same direction.
pub fn clash(sketch: Sketch, id: Int, other_id: Int) -> Bool {
  plate = sketch.plates[id]
  other = sketch.plates[other_id]
  id != other_id
    and plate.direction() is not none
    and plate.direction() == other.direction()
    and plate.borders(other)
}

pub fn first_clash(sketch: Sketch) -> (Int, Int)? {
  for id in 0..sketch.plates.size {
    for other in 0..sketch.plates.size {
      if clash(sketch, id, other) { return (id, other) }
    }
  }

  none
}

// The game's rules, as the brief gives them. The types of Plate and Sketch see to the rest: that
// each plate is connected, and that no cell is in two.
pub spec fn obeys_the_rules(sketch: Sketch) -> Bool {
  plates = sketch.plates
  is_covered = every cell in sketch.puzzle.cells {
    any plate in plates { plate.cells.has(cell) }
  }

  sizes_match = every id in 0..plates.size { plates[id].cells.size == sketch.puzzle.clues[id].size }
  all_drift = every plate in plates { plate.options.size == 1 }

  neighbors_differ = every a in 0..plates.size {
    every b in 0..plates.size {
      every mine in plates[a].cells {
        every theirs in plates[b].cells {
          if a != b and mine.touches(theirs) { plates[a].options[0] != plates[b].options[0] }
        }
      }
    }
  }

  seams_match = every seam in sketch.puzzle.seams {
    any near in plates {
      any far in plates {
        near.cells.has(seam.edge.near)
          and far.cells.has(seam.edge.far())
          and seam_kind(near.options[0], far.options[0], seam.edge.side) == seam.kind
      }
    }
  }

  is_covered and sizes_match and all_drift and neighbors_differ and seams_match
}

pub fn is_solved(sketch: Sketch) -> Bool {
  claim result == obeys_the_rules(sketch)

  sketch.plates.all(plate => plate.is_full() and plate.direction() is not none)
    and sketch.puzzle.cells.all(cell => sketch.owner(cell) is not none)
    and first_clash(sketch) is none
    and sketch.puzzle.seams.all(seam => standing(sketch, seam) == :matched)
}
