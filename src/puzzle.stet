// What the solver is given, and what it means for an answer to fit it.
import ./failings { Failing }
import ./lines { Line, Phrase }
import ./translators { Translator }

// A translator as the page introduces them. The card's failing is the whole truth for its puzzle.
pub data Card { translator: Translator, failing: Failing }

pub type Cards = [Card; 6]

// A card's position on the page.
pub type Seat = Int where 0 <= it < 6

// The translators from Grandmother to the newspaper.
pub type Order = [Seat; 6]

pub data Entry { printed: Line, remembered: Line? }

// Holds nothing that isn't on the puzzle page, so the code that draws it can't leak the answer.
pub data Puzzle { cards: Cards, entries: List<Entry> }

pub fn has_everyone_once(order: Order) -> Bool {
  every i in 0..6 {
    every j in 0..i { order[i] != order[j] }
  }
}

pub const all_orders: List<Order> = arrangements([0, 1, 2, 3, 4, 5])
  .map(seats => [seats[0], seats[1], seats[2], seats[3], seats[4], seats[5]])

// Every way to put these translators in a row.
pub fn arrangements(seats: [Seat]) -> List<List<Seat>> {
  if seats.is_empty() { return [[]] }
  var rows = List<List<Seat>>()
  for first in seats {
    for rest in arrangements(seats.filter(seat => seat != first)) {
      var row: List<Seat> = [first]
      row.extend(rest)
      rows.push(row)
    }
  }

  rows
}

// Passes a phrase through these translators, from first to last.
pub fn garble(cards: Cards, route: [Seat], original: Phrase) -> Phrase {
  // Walking home always works, and always ends at what was written.
  claim restore(cards, route, result) == original

  last = route.last() else return original
  cards[last].failing.apply(garble(cards, route[..route.size - 1], original))
}

// Walks a phrase home, from the last translator to the first.
pub fn restore(cards: Cards, route: [Seat], printed: Phrase) -> Phrase? {
  last = route.last() else return printed
  restore(cards, route[..route.size - 1], try cards[last].failing.undo(printed))
}

pub fn garble_line(cards: Cards, order: Order, original: Line) -> Line {
  claim result.wording == original.wording and result.phrases.size == original.phrases.size
  claim every at in 0..original.phrases.size {
    restore(cards, order, result.phrases[at]) == original.phrases[at]
  }

  Line { ..original, phrases: original.phrases.map(phrase => garble(cards, order, phrase)) }
}

// No two lines come out as the same nonsense, so a printed line has at most one original.
pub proof fn one_original(cards: Cards, order: Order, one: Line, other: Line) {
  require one != other
  claim garble_line(cards, order, one) != garble_line(cards, order, other)
}

// Whether this order turns each remembered line into what the newspaper printed.
pub fn Puzzle.fits(self, order: Order) -> Bool {
  @entries.all(entry => match entry.remembered {
    some(original) => garble_line(@cards, order, original) == entry.printed
    none => true
  })
}

// Tries every order. It doesn't use all_orders, so that the proof covers the list of candidates
// too.
pub fn Puzzle.has_only_order(self, answer: Order) -> Bool {
  claim if result { has_everyone_once(answer) and @fits(answer) }
  claim if result {
    every other: Order {
      if has_everyone_once(other) and @fits(other) { other == answer }
    }
  }

  for number in 0..seatings {
    invariant every other: Order {
      if number_of(other) < number and has_everyone_once(other) and @fits(other) { other == answer }
    }

    candidate = seating(number)
    if candidate != answer and has_everyone_once(candidate) and @fits(candidate) { return false }
  }

  has_everyone_once(answer) and @fits(answer)
}

const seatings = 6 * 6 * 6 * 6 * 6 * 6

// The digits of a number in base six.
fn seating(number: Size) -> Order {
  [
    number % 6,
    number / 6 % 6,
    number / 36 % 6,
    number / 216 % 6,
    number / 1296 % 6,
    number / 7776 % 6,
  ]
}

spec fn number_of(order: Order) -> Int {
  order[0] + 6 * order[1] + 36 * order[2] + 216 * order[3] + 1296 * order[4] + 7776 * order[5]
}
