import ./cookbook { Recipe }
import ./lines { Phrase }
import ./maker { max_card_entries }
import ./samples { words_on }
import ./translators { Translator }
import ./words { Word }

test "the sheet has every card entry and line, and nothing of the answer" {
  made = edition.make(each(1..=10), :easy)
  said = words_on(draw(made.puzzle, made.number, made.grade))
  for card in made.puzzle.cards {
    listed = wording.entries(card).join("\n")
    who = card.translator
    expect said.contains(
      "{who.full_name}\nwrites {who.language}\n{wording.sentence(card)}\n{listed}\n"
    )
  }

  flowing = said.replace("\n", " ")
  for at, original in made.recipe.lines() {
    entry = made.puzzle.entries[at]
    expect flowing.contains(entry.printed.text())
    expect flowing.contains(original.text()) == (entry.remembered is not none)
  }

  expect not flowing.contains(made.recipe.dish.title)
}

test "lines fit their rows, and cards need no type below 7 points" {
  made = edition.make(each(1..=60), :easy)
  for entry in made.puzzle.entries {
    expect paper.recipe_rows(entry.printed, recipe_size, recipe_room).size <= 2
  }

  for card in made.puzzle.cards { expect entry_style(wording.entries(card)).size >= 25 }
}

// Every word that this recipe's words could turn into, with any translators in any order.
fn words_within_reach(recipe: Recipe) -> List<Word> {
  var found = recipe.lines().flat_map(line => line.phrases.map(phrase => phrase.word))
  var done = 0
  while done < found.size {
    phrase = Phrase { word: found[done] }
    for translator in Translator.all { found.push_unique(translator.failing().apply(phrase).word) }
    done += 1
  }

  found
}

test "no card of any puzzle needs type below 7 points, even with a widest entry in each stack" {
  reach = words_within_reach(cookbook.recipes[each(0..cookbook.recipes.size)])
  for translator in Translator.all {
    fullest = Card { translator, failing: translator.failing().limited_to(word => reach.has(word)) }
    widest = wording.entries(fullest)
      .sorted_by(entry => paper.measure(entry, Style { size: 1000 }))
      .last_items(max_card_entries.ceil_div(entries_per_stack))
      .flat_map(entry => List.filled(entries_per_stack, entry))
    expect entry_style(widest).size >= 25
  }
}
