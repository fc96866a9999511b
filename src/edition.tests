import ./lines { line }

fn draft_of(edition: Edition) -> Draft {
  Draft { recipe: edition.recipe, puzzle: edition.puzzle, solution: edition.solution }
}

test "a number and a grade always give the same puzzle" {
  expect make(7, :medium) == make(7, :medium)
  expect make(7, :medium).puzzle != make(8, :medium).puzzle
}

test "any number has a puzzle, with nonsense in every line" (number: Number, grade: Grade) {
  set_time_limit(120s)
  made = make(number, grade)
  expect made.recipe == recipe_of(number, grade)
  original = made.recipe.lines()
  for at, entry in made.puzzle.entries { expect entry.printed.text() != original[at].text() }
  expect made.puzzle.entries.count(entry => entry.remembered is not none) is 3 | 4
  expect made.puzzle.note().remembered is none
  expect made.solution.steps.size <= maker.max_steps
}

test "the check refuses each kind of faulty puzzle" {
  good = draft_of(make(1, :medium))
  expect is_sound(good, :medium) and not is_sound(good, :easy) and not is_sound(good, :hard)

  var wrong_order = copy good
  wrong_order.solution.order.swap(0, 1)
  expect not is_sound(wrong_order, :medium)

  var no_clues = copy good
  for edit entry in no_clues.puzzle.entries { entry.remembered = none }
  expect not is_sound(no_clues, :medium)

  var misprinted = copy good
  misprinted.puzzle.note().printed = line("[keep] the [egg].")
  expect not is_sound(misprinted, :medium)
}

test "sixty puzzles have every dish and every translator among them" {
  editions = List.filled_by(60, at => make(at + 1, :easy))
  expect Set.of(editions.map(edition => edition.recipe.dish)).size == 8
  expect Set.of(
    editions.flat_map(edition => edition.puzzle.cards.map(card => card.translator))
  ).size == 13
}

test "the order owes nothing to where the cards stand on the page" {
  firsts = List.filled_by(60, at => make(at + 1, :easy).solution.order[0])
  for seat in 0..6 { expect 3 <= firsts.count(first => first == seat) <= 20 }
}
