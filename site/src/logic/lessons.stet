// Three small lakes, each of which turns on one idea.

pub data Lesson { title: Text, advice: Text, picture: Text }

const first_picture = """
    . 5=.
      o
  . . . .

  . . 5
  """

const second_picture = """
    . . .
      =
  3 . .x4
        o
    3 . .
  """

const third_picture = """
  . . 4
    o
  . . . .
      x
  5 .o5 .
  =
  . . .
  """

pub const all: List<Lesson> = [
  Lesson {
    title: "Two plates",
    advice: "Break the crust into drifting plates. Drag from each number until its plate has that many cells. No plate crosses a glowing seam. Then tap each number, and choose the drift that makes both seams true.",
    picture: first_picture,
  },
  Lesson {
    title: "Neighbors differ",
    advice: "Plates that touch never drift the same way. When the seams leave a plate two directions, see whether a neighbor has taken one.",
    picture: second_picture,
  },
  Lesson {
    title: "Motion shapes the plate",
    advice: "Work out the directions first. A plate can't take a cell beside a seam that its motion would make false, and that settles the last borders.",
    picture: third_picture,
  },
]
