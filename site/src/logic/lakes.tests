import ../rules/sketch { Sketch }
import ../rules/verdict
import ./brute_force

fn expect_one_answer(puzzle: Puzzle) {
  solved = solver.solve(Sketch(puzzle), solver.expert)
  answers = brute_force.all_answers(puzzle)
  expect verdict.is_solved(solved)
  expect answers.size == 1
  expect answers[0].all((cell, direction) => solved.direction_at(cell) == direction)
}

test "each volcano's first eight lakes have just one answer, which is the solver's" {
  set_time_limit(120s)  // Brute force is slow on the largest lakes.
  expect_one_answer(Lake.wild(each(Volcano.all), each(1..=8)).puzzle())
}

test "each lesson has just one answer, which is the solver's" {
  expect_one_answer(Lake.lesson(each(1..=3)).puzzle())
}

test "any small lake that needs all of the solver's skill has just one answer" (seed: u32) {
  expect_one_answer(generator.generate(Recipe { ..recipe(:masaya), skill: solver.expert }, seed))
}

// Hints, and a solved lake that's opened again, get the answer from the expert solver.
test "any lake at all can be made, lettered and finished by the expert" (
  volcano: Volcano,
  number: LakeNumber,
) {
  set_time_limit(120s)  // Some of the largest lakes take many tries to generate.
  solved = solver.solve(Sketch(Lake.wild(volcano, number).puzzle()), solver.expert)
  expect verdict.is_solved(solved)
  expect puzzle.letter(solved.plates.size - 1).size == 1
}

test "a lake depends on its number and on nothing else" {
  first = Lake.wild(:masaya, 1)
  expect first.puzzle() == first.puzzle()
  expect first.puzzle() != Lake.wild(:masaya, 2).puzzle()
}

test "a slug leads back to its lake" (lake: Lake) { expect from_slug(lake.slug()) == lake }

test "a slug leads back to its lake with any letters in capitals" (lake: Lake, capitals: u16) {
  slug = lake.slug()
  var written = ""
  for index in 0..slug.size {
    letter = slug[index..index + 1]
    written.add(
      if (capitals >> (index % 16)) & 1 == 1 { letter.upper_ascii() } else { Text(letter) }
    )
  }

  expect from_slug(written) == lake
}

expect ["", "masaya", "masaya-0", "lesson-4", "etna-1"].all(slug => from_slug(slug) is none)
expect Lake.lesson(3).next() == :wild(:erebus, 1)
expect Lake.wild(:ambrym, 7).next() == :wild(:ambrym, 8)
