import ./words { Word }

fn words_of(recipe: Recipe) -> List<Word> {
  recipe.lines().flat_map(step => step.phrases.map(phrase => phrase.word))
}

test "every recipe has eight lines of method and then its note" {
  recipe = recipes[each(0..recipes.size)]
  expect recipe.lines().size == 9
  expect recipe.method_lines() == recipe.lines()[..8] and recipe.note_line() == recipe.lines()[8]
}

test "every note is used" {
  note = each(Note.all)
  expect recipes.any(recipe => recipe.note == note)
}

test "a dish has what it's named after" {
  recipe = recipes[each(0..recipes.size)]
  ingredient = recipe.dish.title.cut(' ').0.lower_ascii().replace("poached", "pear")
  expect words_of(recipe).any(word => word.name == ingredient)
}

test "everything is cooked, and nothing is baked in a cold oven" {
  used = words_of(recipes[each(0..recipes.size)])
  expect used.any(word => word is :bake | :fry | :simmer)
  if used.find(:bake) is some(at) { expect used[..at].has(:preheat) }
}

test "only things are counted" {
  for step in recipes[each(0..recipes.size)].lines() {
    expect step.phrases.all(phrase => phrase.count is none or phrase.word.kind is :thing)
  }
}

// A solver would take such a word for one that a translator had missed.
test "the fixed wording has no word that a translator could change" {
  for step in recipes[each(0..recipes.size)].lines() {
    for token in step.wording.join(" ").lower_ascii().words() {
      bare = token.trim_chars(ascii_set(".,"))
      expect Word.from_name(bare) is none
    }
  }
}
