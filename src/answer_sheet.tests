import ./maker { Grade }
import ./samples { words_on }

test "the sheet has the dish in dots, the note, the order, the recipe and every step" {
  made = edition.make(2, :medium)
  svg = draw(made)
  said = words_on(svg).replace("\n", " ")
  expect svg.count("h0") > 10_000
  expect said.contains("Grandmother’s {made.recipe.dish.title}")
  expect said.contains(
    made.solution.order.map(seat => made.puzzle.cards[seat].translator.first_name()).join(" → ")
  )
  for line in made.recipe.lines() { expect said.contains(line.text()) }
  for step in made.solution.steps {
    expect said.contains(wording.explain(made.puzzle.cards, step))
  }
}

test "the reasoning ends above the bottom margin" {
  expect reasoning(edition.make(each(1..=20), each(Grade.easy, Grade.medium))).1
    <= paper.height - 50
}
