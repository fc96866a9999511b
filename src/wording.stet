// The sentences that the text and the printed sheets share.
import ./edition { Edition, Number }
import ./failings { Pair }
import ./lines { Phrase }
import ./maker { Grade }
import ./pencil { Fact, Step }
import ./puzzle { Card, Cards, Puzzle, Seat }
import ./translators { overlooked_by_lotte }
import ./words { Word }

pub const title = "Fold In Two Geese"

pub const story: Text =
  "Grandmother’s recipe went through six translators on its way to the newspaper. "
    + "Each had it once, and each has one dependable failing, but nobody recalls who came when. "
    + "Work out the order from the lines that the family remembers. Then walk the rest home, "
    + "last translator first, to read the note that she wrote at the bottom."

pub const rules: Text =
  "Only the marked words change, and only as the cards say. A swap works both ways "
    + "and keeps the number. A word with no number never gets one."

pub const hint: Text =
  "You never need to guess. Take one remembered word, see who could touch it or "
    + "what it turns into (three people at most), and try them in each order."

pub fn label(number: Number, grade: Grade) -> Text { "No. {number}, {grade.name}" }

pub table promise(grade: Grade) -> Str {
  :easy   => "Each clue can be read on its own."
  :medium => "One deduction has to build on another."
  :hard   => "Three deductions have to build on each other."
}

// The sentence on one of this puzzle's cards. It promises no change that the card leaves out.
pub fn sentence(given: Puzzle, card: Card) -> Text {
  if card.translator is :agnes and card.failing.apply(Phrase { word: :egg }).word is :button {
    return "Confuses eggs with buttons, and cooking with sewing."
  }

  if card.translator is :lotte and counted_words(given).any(word => overlooked_by_lotte.has(word)) {
    return "Adds one, for luck, to the number of just these hollow things."
  }

  card.translator.habit
}

// The words that a solver could meet with a number, in any order of the cards.
fn counted_words(given: Puzzle) -> List<Word> {
  shown =
    given.entries.map(entry => entry.printed) + given.entries.filter_map(entry => entry.remembered)
  var found = List<Word>()
  for phrase in shown.flat_map(line => line.phrases) {
    if phrase.count is none { continue }
    found.push(phrase.word)
    for change in pencil.changes_to(given.cards, phrase) {
      found.push(given.cards[change.seat].failing.apply(change.reached).word)
    }
  }

  found
}

// A pair's words in alphabetical order. As the pair holds them, the left one tends to be nearer to
// what Grandmother wrote, which would give her note away.
fn sides(pair: Pair) -> (Text, Text) {
  (one, other) = (pair.left.text(), pair.right.text())
  if one < other { (one, other) } else { (other, one) }
}

// What a card lists: pairs such as "egg ↔ goose", or the words whose number changes.
pub fn entries(card: Card) -> List<Text> {
  match card.failing {
    :swaps(pairs) =>
      pairs.map(pair => sides(pair)).sorted().map(((left, right)) => "{left} ↔ {right}")
    :miscounts(miscount, words) => {
      sum = match miscount {
        :doubles => "× 2"
        :quadruples => "× 4"
        :adds_one => "+ 1"
      }

      words.sorted_by(word => word.name).map(word => "{word.plural()} {sum}")
    }
  }
}

// Joins items as in "A, B and C".
fn series(items: [Text], conjunction: Str) -> Text {
  if items.size < 2 { return items.join("") }
  "{items[..items.size - 1].join(", ")} {conjunction} {items[items.size - 1]}"
}

fn initials(cards: Cards, seats: [Seat]) -> List<Text> {
  seats.map(seat => "{cards[seat].translator.initial()}")
}

fn stated(cards: Cards, facts: [Fact]) -> Text {
  series(facts.map(fact => initials(cards, [fact.earlier, fact.later]).join(" is before ")), "and")
}

pub fn explain(cards: Cards, step: Step) -> Text {
  clue = step.clue
  outcome = if clue.printed == clue.original {
    "came out unchanged"
  } else {
    "became “{clue.printed.text()}”"
  }

  suspects = series(initials(cards, clue.suspects).sorted(), "and")
  ways = series(clue.ways.map(way => initials(cards, way).join("")), "or")
  premise = if step.relies_on.is_empty() {
    ""
  } else {
    " By now we know that {stated(cards, step.relies_on)}."
  }

  "In line {clue.line_number}, “{clue.original.text()}” {outcome}. Only {suspects} could touch it, "
    + "and it only works as {ways}.{premise} So {stated(cards, step.learned)}."
}

// Follows each phrase of the note home, as in "mend → keep (A)".
pub fn note_trails(made: Edition) -> List<Text> {
  note = made.puzzle.entries[made.puzzle.entries.size - 1].printed
  note.phrases.map(printed => trail(made.puzzle.cards, made.solution.order, printed))
}

fn trail(cards: Cards, route: [Seat], printed: Phrase) -> Text {
  var phrase = printed, text = printed.text()
  for seat in route.reversed() {
    earlier = cards[seat].failing.undo(phrase) else panic("a checked puzzle can be walked home")
    if earlier != phrase {
      text.add(" → {earlier.text()} ({cards[seat].translator.initial()})")
    }

    phrase = earlier
  }

  text
}
