// The puzzle and its answer for a terminal. Brackets mark the words that can change.
import unicode/wrapping
import ./card_wording
import ./edition { Edition, Number }
import ./lines { Line }
import ./maker { Grade }
import ./puzzle { Puzzle }
import ./wording

fn wrapped(text: Str, indent: Str = "") -> Text {
  wrapping
    .at_spaces(text, F64(80 - indent.size), word => F64(word.char_count()))
    .map(row => "{indent}{row}\n")
    .join("")
}

fn marked(line: Line) -> Text {
  line.spans().map(span => if span.is_phrase { "[{span.text}]" } else { span.text }).join("")
}

pub fn puzzle_text(given: Puzzle, number: Number, grade: Grade) -> Text {
  var out = "{wording.title}. {wording.label(number, grade)}. {wording.promise(grade)}\n"
  for paragraph in [wording.story, wording.rules("marked"), wording.how_to_reason] {
    out.add("\n{wrapped(paragraph)}")
  }

  out.add("\nTHE TRANSLATORS\n")
  for card in given.cards {
    who = card.translator
    out.add("{who.initial()}: {who.full_name}, who writes {who.language}\n")
    out.add("   {card_wording.sentence(given, card)}\n")
    for row in card_wording.entries(card).chunks(3) {
      out.add("     {row.map(entry => entry.pad_end(23)).join("  ").trim_end()}\n")
    }
  }

  out.add("\nIN THE NEWSPAPER\n")
  for at, entry in given.entries {
    out.add("{at + 1}. {marked(entry.printed)}\n")
    if entry.remembered is some(original) {
      out.add("   The family remembers: {marked(original)}\n")
    }
  }

  out
}

pub fn answer_text(made: Edition) -> Text {
  cards = made.puzzle.cards
  var out = "{wording.title}. The answer to {wording.label(made.number, made.grade)}.\n"
  out.add(
    "\nTHE ORDER\n{made.solution.order.map(seat => cards[seat].translator.first_name()).join(", ")}\n"
  )

  out.add("\nHOW TO FIND IT\n")
  for step in made.solution.steps {
    out.add("- {wrapped(wording.explain(cards, step), "  ").trim_start()}")
  }

  out.add("\nWALKING THE NOTE HOME\n{wording.note_trails(made).join("\n")}\n")
  out.add("\nGRANDMOTHER’S {made.recipe.dish.title.upper_ascii()}\n")
  for at, line in made.recipe.lines() { out.add("{at + 1}. {line.text()}\n") }
  out
}
