// A small lake that several files' tests share.
import ./grid { Cell }
import ./puzzle
import ./sketch { Sketch }

pub fn at(x: Int, y: Int) -> Cell { Cell { x, y } }

pub fn blank(picture: Str) -> Sketch { Sketch(puzzle.from_picture(picture)) }

// Its answer has A drifting north, B west and C south:
//
//     A A C
//     A C C
//     B B C
pub fn pond() -> Sketch {
  blank("""
    3 .=.
      o
    . . .
    o
    2 .o4
    """)
}

pub fn solved_pond() -> Sketch {
  var sketch = pond()
  sketch.extend_over(0, [at(1, 0), at(0, 1)])
  sketch.extend_over(2, [at(2, 0), at(1, 1), at(2, 1)])
  sketch.extend(1, at(1, 2))
  sketch.allow_only(0, [:north])
  sketch.allow_only(2, [:south])
  sketch.allow_only(1, [:west])
  sketch
}
