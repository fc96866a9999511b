import ./cookbook { Recipe }
import ./lines { Line, Phrase }
import ./maker { max_card_entries }
import ./plain_text
import ./proofreader { Row, misfits, rows_on, words_on }
import ./puzzle { Entry }
import ./samples { journeys }
import ./translators { Translator }
import ./words { Word }

test "the sheet has every card entry and line, and nothing of the answer" {
  made = edition.make(each(1..=10), each(Grade.all))
  said = words_on(draw(made.puzzle, made.number, made.grade))
  for card in made.puzzle.cards {
    listed = card_wording.entries(card).join("\n")
    who = card.translator
    expect said.contains(
      "{who.full_name}\nwrites {who.language}\n{card_wording.sentence(made.puzzle, card)}\n{listed}\n"
    )
  }

  flowing = said.replace("\n", " ")
  for at, original in made.recipe.lines() {
    entry = made.puzzle.entries[at]
    expect flowing.contains(entry.printed.text())
    expect flowing.contains(original.text()) == (entry.remembered is not none)
  }

  expect not flowing.contains(made.recipe.dish.title)
}

// Reads the two versions of the recipe across the sheet, and lays them out as the text does.
fn recipe_as_text(rows: [Row]) -> Text {
  var text = ""
  for at, name in ["1.", "2.", "3.", "4.", "5.", "6.", "7.", "8.", "P.S."] {
    label = rows.first_where(row => row.marked == name) else panic("a line has no label")
    beside = rows.filter(row => row.x > label.x and (row.y - label.y).abs() < row_height / 2)
    printed = beside.filter(row => row.x < paper.width / 2).map(row => row.marked)
    remembered = beside.filter(row => row.x >= paper.width / 2).map(row => row.marked)
    text.add("{at + 1}. {printed.join(" ")}\n")
    if not remembered.is_empty() {
      text.add("   The family remembers: {remembered.join(" ")}\n")
    }
  }

  text
}

// The tests of plain_text show that the bracketed words are the ones that change.
test "the bold words are the text's bracketed ones, and each memory stands beside its line" {
  set_time_limit(120s)
  made = edition.make(each(1..=12), each(Grade.all))
  rows = rows_on(draw(made.puzzle, made.number, made.grade))
  text = plain_text.puzzle_text(made.puzzle, made.number, made.grade)
  expect text.cut_text("IN THE NEWSPAPER\n").1 == recipe_as_text(rows)
  expect rows.any(row => row.marked.starts_with("Only the bold words change"))
}

test "a line of any recipe has just its phrases in bold, wherever its rows break" {
  line = cookbook.recipes[each(0..cookbook.recipes.size)].lines()[each(0..9)]
  for room in [recipe_room, recipe_room / 2, recipe_room / 3] {
    rows = rows_on(typeset.recipe_line(0, 0, room, Style { size: recipe_size }, line).xml())
    stretches = rows.map(row => row.marked).join(" ").replace("]", "[").split('[').map(s => "{s}")
    expect stretches.size == 2 * line.phrases.size + 1
    for at, plain in line.wording { expect stretches[2 * at] == plain }
    for at, bold in line.phrases { expect stretches[2 * at + 1].lower_ascii() == bold.text() }
  }
}

test "at every grade, no type runs into a margin or other type" {
  set_time_limit(120s)
  made = edition.make(each(1..=20), each(Grade.all))
  expect misfits(rows_on(draw(made.puzzle, made.number, made.grade))).is_empty()
}

fn with_phrase(take line: Line, at: Int, phrase: Phrase) -> Line {
  line.phrases[at] = phrase
  line
}

test "every line of every recipe fits two rows, however long its nonsense is" {
  recipe = cookbook.recipes[each(0..cookbook.recipes.size)]
  style = Style { size: 1000, is_bold: true }
  for line in recipe.lines() {
    // A phrase is measured in its place, since one that starts the line gets a capital.
    var widest = copy line
    for at, phrase in line.phrases {
      widest = journeys(phrase)
          .map(journey => with_phrase(widest, at, journey.end))
          .max_by(nonsense => typeset.measure(nonsense.text(), style))
        else panic("a phrase can always stay as it is")
    }

    expect typeset.recipe_rows(line, recipe_size, recipe_room).size <= 2
    expect typeset.recipe_rows(widest, recipe_size, recipe_room).size <= 2
  }
}

test "each translator's name, language and sentence stay on their card" {
  translator = each(Translator.all)
  card = Card { translator, failing: translator.failing().limited_to(word => word == :egg) }
  entry = Entry { printed: lines.line(each("[1 egg].", "[1 piccolo].")), remembered: none }
  given = Puzzle { cards: [card, card, card, card, card, card], entries: [entry] }
  rows = rows_on(draw_card(left, 490, card, card_wording.sentence(given, card)).xml())
  expect misfits(rows).is_empty() and rows.all(row => row.extent().right < left + column)
}

// Every word that this recipe's words could turn into, with any translators in any order.
fn words_within_reach(recipe: Recipe) -> List<Word> {
  var found = recipe.lines().flat_map(line => line.phrases.map(phrase => phrase.word))
  var done = 0
  while done < found.size {
    phrase = Phrase { word: found[done] }
    for translator in Translator.all { found.push_unique(translator.failing().apply(phrase).word) }
    done += 1
  }

  found
}

test "no card of any puzzle needs type below 7 points, even with a widest entry in each stack" {
  reach = words_within_reach(cookbook.recipes[each(0..cookbook.recipes.size)])
  for translator in Translator.all {
    fullest = Card { translator, failing: translator.failing().limited_to(word => reach.has(word)) }
    widest = card_wording.entries(fullest)
      .sorted_by(entry => typeset.measure(entry, Style { size: 1000 }))
      .last_items(max_card_entries.ceil_div(entries_per_stack))
      .flat_map(entry => List.filled(entries_per_stack, entry))
    expect entry_style(widest).size >= 25
  }
}
