import random
import ./edition
import ./plain_text
import ./puzzle { Puzzle }
import ./puzzle_sheet
import ./samples { random_card, words_on }
import ./translators { Translator }
import ./words { Word }

// People keep printed puzzles and come back for the answer. If this fails, a change to the words or
// the search has renumbered every puzzle.
test "old numbers still have their answers" {
  (grade, order) = each((Grade.easy, "DGIFKB"), (Grade.medium, "HGJKIB"), (Grade.hard, "BFGAIJ"))
  made = edition.make(1, grade)
  expect initials(made.puzzle.cards, made.solution.order).join("") == order
}

test "a step says what it rests on, and the note is followed home" {
  made = edition.make(1, :hard)
  expect explain(made.puzzle.cards, made.solution.steps[6])
    == "In line 5, “four cups” became “four bells”. Only A, I and J could touch it, and it only "
      + "works as AIJ or JAI. By now we know that A is before J. So I is before J."
  expect note_trails(made)[1] == "supreme → first (J) → last (G)"
}

type Medium = text | sheet

// What a solver reads on a card: its sentence, and the two sides of each pair.
data Reading { sentence: Text, pairs: List<(Text, Text)> }

// Prints a page of six such cards, and reads the first one back.
fn read_card(card: Card, medium: Medium) -> Reading {
  given = Puzzle { cards: [card, card, card, card, card, card], entries: [] }
  page = match medium {
    :text => plain_text.puzzle_text(given, 1, :easy)
    :sheet => words_on(puzzle_sheet.draw(given, 1, :easy))
  }

  rows = page.split_text("writes {card.translator.language}\n").list()[1].lines()
  var pairs = List<(Text, Text)>()
  for row in rows[1..] {
    for entry in row.trim().split_text("  ") {
      if entry.trim().cut_text(" ↔ ") is (left, some(right)) { pairs.push(("{left}", "{right}")) }
    }
  }

  Reading { sentence: rows[0].trim(), pairs }
}

fn words_named_in(clause: Str) -> List<Word> {
  spaced = " {clause.lower_ascii().replace(".", "")} "
  Word.all.filter(
    word => spaced.contains(" {word.text()} ") or spaced.contains(" {word.plural()} ")
  )
}

test "two words of a kind that a card's sentence names together are a pair on that card" {
  (translator, medium) = (each(Translator.all), each(Medium.all))
  var rng = random.new(1)
  for _ in 0..30 {
    reading = read_card(random_card(translator, edit rng), medium)
    for clause in reading.sentence.split(',') {
      named = words_named_in(clause)
      for at, one in named {
        for other in named[..at].filter(word => word.kind == one.kind) {
          expect reading.pairs.has((one.text(), other.text()))
            or reading.pairs.has((other.text(), one.text()))
        }
      }
    }
  }
}
