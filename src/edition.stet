// A numbered puzzle with its answers. The search only proposes one, and the check here decides.
import random
import ./cookbook { Recipe }
import ./maker { Draft, Grade }
import ./pencil { Solution }
import ./puzzle { Order, Puzzle, garble_line, has_everyone_once }

pub type Number = Int where it >= 1

pub data Edition {
  number: Number,
  grade: Grade,
  recipe: Recipe,
  puzzle: Puzzle,
  solution: Solution,
}

pub fn make(number: Number, grade: Grade) -> Edition {
  claim terminates
  claim result.number == number and result.grade == grade
  claim result.recipe == recipe_of(number, grade)

  // The answer's order fits what the family remembers, and no other order does.
  claim has_everyone_once(result.solution.order) and result.puzzle.fits(result.solution.order)
  claim every other: Order {
    if has_everyone_once(other) and result.puzzle.fits(other) { other == result.solution.order }
  }

  // The newspaper printed Grandmother's recipe, as that order garbles it.
  claim is_garbling_of(result.puzzle, result.solution.order, result.recipe)

  // A pencil gets to that order from the page alone, in as many rounds as the grade says.
  claim pencil.solve(pencil.clues_in(result.puzzle)) == result.solution
  claim result.solution.rounds == grade.rounds

  // Each of its steps takes one remembered phrase and at most three suspects, and guesses nothing.
  claim result.solution.is_reasoned() and result.solution.uses_only(result.puzzle)

  var rng = stream_for(number, grade)
  recipe = pick_recipe(edit rng)
  draft = maker.search(recipe, grade, maker.max_attempts, edit rng)
    else panic("this recipe can't be set at this grade")
  if not is_sound(draft, grade) { panic("the search proposed a faulty puzzle") }
  Edition { number, grade, recipe: draft.recipe, puzzle: draft.puzzle, solution: draft.solution }
}

// The recipe that `make` uses, without the search for its puzzle.
pub fn recipe_of(number: Number, grade: Grade) -> Recipe {
  var rng = stream_for(number, grade)
  pick_recipe(edit rng)
}

// Each grade has its own stream, so that solving one doesn't spoil another of the same number.
fn stream_for(number: Number, grade: Grade) -> random.Rng { random.stream(number, grade.rounds) }

fn pick_recipe(edit rng: random.Rng) -> Recipe {
  cookbook.recipes[rng.below(cookbook.recipes.size)]
}

pub fn is_sound(draft: Draft, grade: Grade) -> Bool {
  draft.puzzle.has_only_order(draft.solution.order)
    and is_garbling_of(draft.puzzle, draft.solution.order, draft.recipe)
    and pencil.solve(pencil.clues_in(draft.puzzle)) == draft.solution
    and draft.solution.rounds == grade.rounds
}

pub fn is_garbling_of(given: Puzzle, order: Order, recipe: Recipe) -> Bool {
  original = recipe.lines()
  given.entries.size == original.size and every at in 0..original.size {
    given.entries[at].printed == garble_line(given.cards, order, original[at])
  }
}
