// What the solver is given, and what it means for an answer to fit it.
import ./failings { Failing }
import ./lines { Line, Phrase }
import ./translators { Translator }

// A translator as the page introduces them. The card's failing is the whole truth for its puzzle.
pub data Card { translator: Translator, failing: Failing }

pub type Cards = [Card; 6]

// A card's position on the page.
pub type Seat = Int where 0 <= it < 6

// The translators from Grandmother to the newspaper.
pub type Order = [Seat; 6]

pub data Entry { printed: Line, remembered: Line? }

// Holds nothing that isn't on the puzzle page, so the code that draws it can't leak the answer.
pub data Puzzle { cards: Cards, entries: List<Entry> }

// The entries are the lines of the method, and then the note.
pub fn Puzzle.note_index(self) -> Int { @entries.size - 1 }

pub fn Puzzle.note(self) -> edit Entry { @entries[@note_index()] }

pub fn has_everyone_once(order: Order) -> Bool {
  every i in 0..6 {
    every j in 0..i { order[i] != order[j] }
  }
}

pub type Orders = List<Order> where it.all(order => has_everyone_once(order))

pub const all_orders: Orders = arrangements([0, 1, 2, 3, 4, 5])
  .map(seats => [seats[0], seats[1], seats[2], seats[3], seats[4], seats[5]])

// Whether the row has each of these translators once, and nobody else.
pub spec fn is_arrangement(row: [Seat], seats: [Seat]) -> Bool {
  are_distinct(row) and every seat: Seat { row.has(seat) == seats.has(seat) }
}

// Every way to put these translators in a row.
pub fn arrangements(seats: [Seat]) -> List<List<Seat>> {
  claim every row: List<Seat> {
    if is_arrangement(row, seats) { result.has(row) }
  }

  claim every row in result { is_arrangement(row, seats) }

  if seats.is_empty() { return [[]] }

  var rows = List<List<Seat>>()
  for at, first in seats {
    invariant every row: List<Seat> {
      if is_arrangement(row, seats) and row.size > 0 and seats[..at].has(row[0]) { rows.has(row) }
    }

    others = seats.filter(seat => seat != first)
    endings = arrangements(others)
    for done, rest in endings {
      invariant every row in rows { is_arrangement(row, seats) }
      invariant every ending in endings[..done] { rows.has([first] + ending) }

      var row: List<Seat> = [first]
      row.extend(rest)
      proof first_and_rest(row, seats)
      rows.push(row)
    }

    prove every row: List<Seat> {
      if is_arrangement(row, seats) and row.size > 0 and row[0] == first { rows.has(row) }
    } by {
      first_and_rest(row, seats)
      prove endings.has(row[1..])
    }
  }

  rows
}

proof fn first_and_rest(row: [Seat], seats: [Seat]) {
  require row.size > 0
  claim is_arrangement(row, seats)
    == (seats.has(row[0]) and is_arrangement(row[1..], seats.filter(seat => seat != row[0])))
}

pub spec fn are_distinct(seats: [Seat]) -> Bool {
  every i in 0..seats.size {
    every j in 0..i { seats[i] != seats[j] }
  }
}

// Whether these translators, from first to last, make the one phrase into the other.
pub spec fn turns_into(cards: Cards, route: [Seat], original: Phrase, printed: Phrase) -> Bool {
  first = route.first() else return original == printed
  cards[first].failing.apply(original) returns _
    and turns_into(cards, route[1..], cards[first].failing.apply(original), printed)
}

// Passes a phrase through these translators, from first to last.
pub fn garble(cards: Cards, route: [Seat], original: Phrase) -> Phrase {
  claim every printed: Phrase {
    turns_into(cards, route, original, printed) == (printed == result)
  }

  // Walking home always works, and always ends at what was written.
  claim restore(cards, route, result) == original

  first = route.first() else return original
  garble(cards, route[1..], cards[first].failing.apply(original))
}

// Walks a phrase home, from the last translator to the first.
pub fn restore(cards: Cards, route: [Seat], printed: Phrase) -> Phrase? {
  first = route.first() else return printed
  cards[first].failing.undo(try restore(cards, route[1..], printed))
}

pub fn garble_line(cards: Cards, order: Order, original: Line) -> Line {
  claim result.wording == original.wording and result.phrases.size == original.phrases.size
  claim every at in 0..original.phrases.size {
    restore(cards, order, result.phrases[at]) == original.phrases[at] and every printed: Phrase {
      turns_into(cards, order, original.phrases[at], printed) == (printed == result.phrases[at])
    }
  }

  Line { ..original, phrases: original.phrases.map(phrase => garble(cards, order, phrase)) }
}

// No two lines come out as the same nonsense, so a printed line has at most one original.
pub proof fn one_original(cards: Cards, order: Order, one: Line, other: Line) {
  require one != other
  claim garble_line(cards, order, one) != garble_line(cards, order, other)
}

// What `fits` comes to, a phrase at a time. Unlike `fits`, it has an answer where a number
// overflows.
pub spec fn Puzzle.is_explained_by(self, order: Order) -> Bool {
  every entry in @entries {
    if entry.remembered is some(original) {
      original.wording == entry.printed.wording and every at in 0..original.phrases.size {
        turns_into(@cards, order, original.phrases[at], entry.printed.phrases[at])
      }
    }
  }
}

// Whether this order turns each remembered line into what the newspaper printed.
pub fn Puzzle.fits(self, order: Order) -> Bool {
  claim result == @is_explained_by(order)

  @entries.all(entry => match entry.remembered {
    some(original) => garble_line(@cards, order, original) == entry.printed
    none => true
  })
}

pub spec fn Puzzle.is_explained_only_by(self, answer: Order) -> Bool {
  has_everyone_once(answer) and @is_explained_by(answer) and every other: Order {
    if has_everyone_once(other) and @is_explained_by(other) { other == answer }
  }
}

// Tries every order. It doesn't use all_orders, so that the proof covers the list of candidates
// too.
pub fn Puzzle.has_only_order(self, answer: Order) -> Bool {
  claim if result { has_everyone_once(answer) and @fits(answer) }
  claim if result {
    every other: Order {
      if has_everyone_once(other) and @fits(other) { other == answer }
    }
  }

  // Nor does it refuse a good puzzle.
  claim result == @is_explained_only_by(answer)

  for number in 0..seatings {
    invariant every other: Order {
      if number_of(other) < number and has_everyone_once(other) and @is_explained_by(other) {
        other == answer
      }
    }

    candidate = seating(number)
    if candidate != answer and has_everyone_once(candidate) and @fits(candidate) { return false }
  }

  has_everyone_once(answer) and @fits(answer)
}

const seatings = 6 * 6 * 6 * 6 * 6 * 6

// The digits of a number in base six.
fn seating(number: Size) -> Order {
  [
    number % 6,
    number / 6 % 6,
    number / 36 % 6,
    number / 216 % 6,
    number / 1296 % 6,
    number / 7776 % 6,
  ]
}

spec fn number_of(order: Order) -> Int {
  order[0] + 6 * order[1] + 36 * order[2] + 216 * order[3] + 1296 * order[4] + 7776 * order[5]
}
