import ./cookbook

fn draft_of(recipe: Recipe, grade: Grade) -> Draft {
  var rng = random.new(1)
  search(recipe, grade, max_attempts, edit rng) else panic("no puzzle was found")
}

test "choices lists each combination once" {
  expect choices(4, 3) == [[0, 1, 2], [0, 1, 3], [0, 2, 3], [1, 2, 3]]
  expect choices(2, 3).is_empty()
}

test "every recipe can be set at every grade" {
  set_time_limit(120s)
  (recipe, grade) = (cookbook.recipes[each(0..cookbook.recipes.size)], each(Grade.all))
  draft = draft_of(recipe, grade)
  expect draft.puzzle.has_only_order(draft.solution.order)
  expect draft.solution.rounds == grade.rounds
  expect draft.puzzle.entries.count(entry => entry.remembered is not none) is 3 | 4
  expect draft.puzzle.note().remembered is none
  expect draft.puzzle.cards.all(card => card.failing.size() <= max_card_entries)
}

test "the search gives up when its attempts run out, and more of them don't change its puzzle" {
  var rng = random.new(1), failures = 0
  while search(cookbook.recipes[0], :medium, 1, edit rng) is none { failures += 1 }

  rng = random.new(1)
  expect failures > 0 and search(cookbook.recipes[0], :medium, failures, edit rng) is none
  rng = random.new(1)
  expect search(cookbook.recipes[0], :medium, failures + 1, edit rng)
    == draft_of(cookbook.recipes[0], :medium)
}

test "a card that speaks of anything covers every word that its translator really meets" {
  recipe = cookbook.recipes[each(0..cookbook.recipes.size)]
  draft = draft_of(recipe, :easy)
  for start in recipe.lines().flat_map(line => line.phrases) {
    var phrase = start
    for seat in draft.solution.order {
      card = draft.puzzle.cards[seat]
      if card.translator.is_sweeping() {
        expect card.failing.apply(phrase) == card.translator.failing().apply(phrase)
      }

      phrase = card.failing.apply(phrase)
    }
  }
}
