import ./cookbook
import ./lines { Line }
import ./maker { Grade }
import ./proofreader { misfits, rows_on, words_on }
import ./puzzle { Card }
import ./samples { Journey, journeys, widest_step }
import ./translators { Translator }

test "the sheet has the dish in dots, the note, the order, the recipe and every step" {
  made = edition.make(2, :medium)
  svg = draw(made)
  said = words_on(svg).replace("\n", " ")
  expect svg.count("h0") > 10_000
  expect said.contains("Grandmother’s {made.recipe.dish.title}")
  expect said.contains(
    made.solution.order.map(seat => made.puzzle.cards[seat].translator.first_name()).join(" → ")
  )
  for line in made.recipe.lines() { expect said.contains(line.text()) }
  for step in made.solution.steps {
    expect said.contains(wording.explain(made.puzzle.cards, step))
  }
}

test "the picture is of the recipe's own dish" {
  set_time_limit(120s)
  var made = edition.make(1, :easy)
  made.recipe.dish = each(cookbook.Dish.all)
  picture = still_life.picture_of(made.recipe.dish, 230, 125)
  expect draw(made).contains(halftone.print(picture, left, 255, right - left, 1000).xml())
}

// This asks for a blank row more than `misfits` does.
test "the reasoning ends above the bottom margin" {
  set_time_limit(120s)
  rows = rows_on(reasoning(edition.make(each(1..=20), each(Grade.all))).xml())
  expect rows[rows.size - 1].y <= paper.height - 100
}

test "at every grade, no type runs into a margin or other type" {
  set_time_limit(120s)
  made = edition.make(each(21..=40), each(Grade.all))
  (steps, arguments) = (rows_on(recipe(made).xml()), rows_on(reasoning(made).xml()))
  expect misfits(rows_on(caption(made).xml()) + steps + arguments).is_empty()
  expect steps.all(row => row.extent().right <= left + recipe_room)
}

test "the reasoning fits even if it has the most steps, and each is as long as a step can be" {
  var made = edition.make(1, :easy)
  longest = widest_step(cookbook.recipes[each(0..cookbook.recipes.size)], made.puzzle.cards)
  made.solution.steps = List.filled(maker.max_steps, longest)
  expect misfits(rows_on(reasoning(made).xml())).is_empty()
}

// Has every word of the note go on this journey, with idle translators to make up the six.
fn Edition.send_note_on(edit self, journey: Journey) {
  @solution.order = [0, 1, 2, 3, 4, 5]
  for edit card in @puzzle.cards { card.failing = :swaps([]) }
  for seat, translator in journey.hands {
    @puzzle.cards[seat] = Card { translator, failing: translator.failing() }
  }

  note = @recipe.note_line()
  @puzzle.note().printed = Line { ..note, phrases: note.phrases.map(_ => journey.end) }
}

test "the left column fits for every recipe, however far each word of the note has to walk" {
  set_time_limit(120s)
  var made = edition.make(1, :easy)
  made.recipe = cookbook.recipes[each(0..cookbook.recipes.size)]
  for journey in made.recipe.note_line().phrases.flat_map(phrase => journeys(phrase)) {
    made.send_note_on(journey)
    expect misfits(rows_on(recipe(made).xml())).is_empty()
  }
}

test "every dish's name and note fit above the six longest names" {
  var made = edition.make(1, :easy)
  made.recipe = cookbook.recipes[each(0..cookbook.recipes.size)]
  longest =
    Translator.all.sorted_by(who => -typeset.measure(who.first_name(), Style { size: 1000 }))
  for seat in 0..6 { made.puzzle.cards[seat].translator = longest[seat] }
  expect misfits(rows_on(caption(made).xml())).is_empty()
}
