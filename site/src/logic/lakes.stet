// The lakes that can be played. Each volcano has its own size and difficulty, and each of its
// numbered lakes is the same for everyone.
import ../rules/answer { has_one_answer }
import ../rules/puzzle { Puzzle }
import ./generator { Recipe }
import ./lessons { Lesson }
import ./solver { Skill }

pub table Volcano | title: Str   | level: Str {
  erebus          | "Erebus"     | "Gentle"
  masaya          | "Masaya"     | "Easy"
  ambrym          | "Ambrym"     | "Medium"
  kilauea         | "Kīlauea"    | "Hard"
  nyiragongo      | "Nyiragongo" | "Fierce"
}

const novice = Skill { max_shapes: 2, uses_bars: false }
const adept = Skill { max_shapes: 3, uses_bars: true }

pub table recipe(volcano: Volcano) -> Recipe {
  :erebus     => Recipe { columns: 5, rows: 4, smallest_plate: 3, largest_plate: 5, skill: novice }
  :masaya     => Recipe { columns: 6, rows: 5, smallest_plate: 3, largest_plate: 5, skill: novice }
  :ambrym     => Recipe { columns: 7, rows: 6, smallest_plate: 3, largest_plate: 6, skill: adept }
  :kilauea    => Recipe { columns: 8, rows: 7, smallest_plate: 3, largest_plate: 7, skill: adept }
  :nyiragongo => Recipe { columns: 9, rows: 8, smallest_plate: 3, largest_plate: 7, skill: solver.expert }
}

pub type LessonNumber = Int where 1 <= it <= 3
pub type LakeNumber = Int where 1 <= it <= 999_999_999

pub type Lake = lesson(LessonNumber) | wild(Volcano, LakeNumber)

pub fn Lake.puzzle(self) -> Puzzle {
  // There are only three lessons, and a test tries each by brute force.
  claim if self is :wild(_, _) { has_one_answer(result) }

  match self {
    :lesson(number) => puzzle.from_picture(lessons.all[number - 1].picture)
    :wild(volcano, number) => generator.generate(recipe(volcano), number)
  }
}

pub fn Lake.title(self) -> Text {
  match self {
    :lesson(number) => "Lesson {number}"
    :wild(volcano, number) => "{volcano.title} {number}"
  }
}

pub fn Lake.teaching(self) -> Lesson? {
  if self is :lesson(number) { lessons.all[number - 1] } else { none }
}

pub fn Lake.next(self) -> Lake {
  match self {
    :lesson(number) => :lesson(LessonNumber.of(number + 1) else return :wild(:erebus, 1))
    :wild(volcano, number) => :wild(volcano, LakeNumber.of(number + 1) else 1)
  }
}

// A lake's name in an address or in saved progress, such as "masaya-3".
pub fn Lake.slug(self) -> Text {
  match self {
    :lesson(number) => "lesson-{number}"
    :wild(volcano, number) => "{volcano.name}-{number}"
  }
}

pub fn from_slug(slug: Str) -> Lake? {
  lowered = slug.lower_ascii()
  (name, some(digits)) = lowered.cut('-') else return none
  number = try digits.to_int()
  if name == "lesson" { return :lesson(try LessonNumber.of(number)) }
  :wild(try Volcano.from_name(name), try LakeNumber.of(number))
}
