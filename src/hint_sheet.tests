import ./book
import ./cookbook
import ./maker
import ./pencil { Step }
import ./proofreader { misfits, rows_on, words_on }
import ./samples { longest_steps, widest_step }

test "the page has everyone's first hints, then the second, then the third, and nothing more" {
  chosen = [edition.make(18, :easy), edition.make(2, :medium), edition.make(63, :hard)]
  var expected = "Fold In Two Geese Hints Cover the page, and read just one. "
  for level in 1..=3 {
    expected.add("{heading(level)} ")
    for at, label in ["1. No. 18, easy", "2. No. 2, medium", "3. No. 63, hard"] {
      expected.add("{label} {hints.text(chosen[at].puzzle.cards, chosen[at].solution, level)} ")
    }
  }

  svg = sheet(chosen).xml()
  expect words_on(svg).replace("\n", " ") == expected
  expect misfits(rows_on(svg)).is_empty()
}

test "a full book fits in type of 7 points, with the largest numbers and the longest hints" {
  set_time_limit(120s)
  var made = edition.make(1, :easy)
  made.number = Int.max_value()
  made.grade = :medium  // It has the longest name.
  recipe = cookbook.recipes[each(0..cookbook.recipes.size)]
  longest = widest_step(recipe, made.puzzle.cards)
  wordiest = longest_steps(recipe)
      .max_by(step => typeset.measure(step.clue.original.text(), Style { size: 1000 }))
    else panic("a recipe has phrases")

  // A first step has no earlier ones to rely on, so it learns all three facts itself.
  first = Step { ..longest, relies_on: [], learned: longest.relies_on + longest.learned }
  made.solution.steps = [first] + List.filled(maker.max_steps - 1, wordiest)
  rows = rows_on(sheet(List.filled(book.max_size, made)).xml())
  expect misfits(rows).is_empty() and rows.all(row => row.size >= 25)
}

test "the hints for one number at two grades are labeled with their grades" {
  said = words_on(sheet(book.choose(1, 2, none, last: 1)).xml()).lines()
  expect said.count(row => row == "1. No. 1, easy") == 3
  expect said.count(row => row == "2. No. 1, medium") == 3
}
