// The sentences that the text and the printed sheets share, apart from the cards.
import ./edition { Edition, Number }
import ./lines { Phrase }
import ./maker { Grade }
import ./pencil { Fact, Step }
import ./puzzle { Cards, Seat }

pub const title = "Fold In Two Geese"

pub const story: Text =
  "Grandmother’s recipe went through six translators on its way to the newspaper. "
    + "Each had it once, and each has one dependable failing, but nobody recalls who came when. "
    + "Work out the order from the lines that the family remembers. Then walk the rest home, "
    + "last translator first, to read the note that she wrote at the bottom."

// `marking` is the page's name for the words that can change, such as "bold".
pub fn rules(marking: Str) -> Text {
  "Only the {marking} words change, and only as the cards say. A swap works both ways "
    + "and keeps the number. A word with no number never gets one."
}

pub const how_to_reason: Text =
  "You never need to guess. Take one remembered word, see who could touch it or "
    + "what it turns into (three people at most), and try them in each order."

pub fn label(number: Number, grade: Grade) -> Text { "No. {number}, {grade.name}" }

// What a book calls each of its puzzles, as in "2. No. 1, medium".
pub fn book_labels(chosen: [Edition]) -> List<Text> {
  List.filled_by(chosen.size, at => "{at + 1}. {label(chosen[at].number, chosen[at].grade)}")
}

pub table promise(grade: Grade) -> Str {
  :easy   => "Each clue can be read on its own."
  :medium => "One deduction has to build on another."
  :hard   => "Three deductions have to build on each other."
}

// Joins items as in "A, B and C".
fn series(items: [Text], conjunction: Str) -> Text {
  if items.size < 2 { return items.join("") }
  "{items[..items.size - 1].join(", ")} {conjunction} {items[items.size - 1]}"
}

fn initials(cards: Cards, seats: [Seat]) -> List<Text> {
  seats.map(seat => "{cards[seat].translator.initial()}")
}

fn stated(cards: Cards, facts: [Fact]) -> Text {
  series(facts.map(fact => initials(cards, [fact.earlier, fact.later]).join(" is before ")), "and")
}

pub fn explain(cards: Cards, step: Step) -> Text {
  clue = step.clue
  outcome = if clue.printed == clue.original {
    "came out unchanged"
  } else {
    "became “{clue.printed.text()}”"
  }

  suspects = series(initials(cards, clue.suspects).sorted(), "and")
  ways = series(clue.ways.map(way => initials(cards, way).join("")), "or")
  premise = if step.relies_on.is_empty() {
    ""
  } else {
    " By now we know that {stated(cards, step.relies_on)}."
  }

  "In line {clue.line_number}, “{clue.original.text()}” {outcome}. Only {suspects} could touch it, "
    + "and it only works as {ways}.{premise} So {stated(cards, step.learned)}."
}

// Follows each phrase of the note home, as in "mend → keep (A)".
pub fn note_trails(made: Edition) -> List<Text> {
  note = made.puzzle.note().printed
  note.phrases.map(printed => trail(made.puzzle.cards, made.solution.order, printed))
}

fn trail(cards: Cards, route: [Seat], printed: Phrase) -> Text {
  var phrase = printed, text = printed.text()
  for seat in route.reversed() {
    earlier = cards[seat].failing.undo(phrase) else panic("a checked puzzle can be walked home")
    if earlier != phrase {
      text.add(" → {earlier.text()} ({cards[seat].translator.initial()})")
    }

    phrase = earlier
  }

  text
}
