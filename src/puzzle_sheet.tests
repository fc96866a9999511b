import ./samples { words_on }

test "the sheet has every card entry and line, and nothing of the answer" {
  made = edition.make(each(1..=10), :easy)
  said = words_on(draw(made.puzzle, made.number, made.grade))
  for card in made.puzzle.cards {
    listed = wording.entries(card).join("\n")
    who = card.translator
    expect said.contains(
      "{who.full_name}\nwrites {who.language}\n{wording.sentence(card)}\n{listed}\n"
    )
  }

  flowing = said.replace("\n", " ")
  for at, original in made.recipe.lines() {
    entry = made.puzzle.entries[at]
    expect flowing.contains(entry.printed.text())
    expect flowing.contains(original.text()) == (entry.remembered is not none)
  }

  expect not flowing.contains(made.recipe.dish.title)
}

test "lines fit their rows, and cards need no type below 7 points" {
  made = edition.make(each(1..=60), :easy)
  for entry in made.puzzle.entries {
    expect paper.recipe_rows(entry.printed, recipe_size, recipe_room).size <= 2
  }

  for card in made.puzzle.cards { expect entry_style(wording.entries(card)).size >= 25 }
}
