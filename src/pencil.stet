// Finds the order as a person with a pencil would, and measures how much reasoning that takes.
//
// A step takes one remembered phrase, and the orders of the few translators who could touch it. It
// crosses out those that print something else or go against what's known, and notes whatever the
// rest agree on. A round tries every phrase, using only what earlier rounds found. So the number of
// rounds is the shortest chain of steps, each resting on the one before, that gets to the order.
import ./lines { Phrase }
import ./puzzle {
  Cards, Order, Puzzle, Seat, are_distinct, arrangements, garble, has_everyone_once, is_arrangement,
  turns_into,
}

part proofs/pencil

// Three translators have six orders, which fit in a margin. Trying more would be guessing.
pub const max_suspects = 3

// One translator had the recipe at some time before another.
pub data Fact { earlier: Seat, later: Seat }

spec fn place(order: Order, seat: Seat) -> Int { order.find(seat) else 6 }

pub spec fn Fact.holds_in(self, order: Order) -> Bool {
  place(order, @earlier) < place(order, @later)
}

// Whether these translators come one after another in this order, with or without others between.
spec fn keeps_to(order: Order, way: [Seat]) -> Bool {
  every j in 0..way.size {
    every i in 0..j { place(order, way[i]) < place(order, way[j]) }
  }
}

pub data Clue {
  line_number: Int,
  original: Phrase,
  printed: Phrase,
  suspects: List<Seat>,
  ways: List<List<Seat>>,  // The suspects' orders that give what was printed.
}

pub spec fn Clue.allows(self, order: Order) -> Bool {
  any way in @ways { keeps_to(order, way) }
}

pub data Step {
  round: Int,
  clue: Clue,
  relies_on: List<Fact>,  // What earlier rounds found that rules out some of the clue's ways.
  learned: List<Fact>,
}

pub data Solution { order: Order, steps: List<Step>, rounds: Int }

// A translator, and a phrase that they'd change if it reached them.
pub data Change { seat: Seat, reached: Phrase }

// For each seat, whether that translator has yet to have the recipe.
type Waiting = [Bool; 6]

const everyone: Waiting = [true; 6]

fn without(waiting: Waiting, seat: Seat) -> Waiting {
  var rest = waiting
  rest[seat] = false
  rest
}

// Whether `who` would change this phrase, or something that those still waiting could make of it.
spec fn could_touch(cards: Cards, waiting: Waiting, phrase: Phrase, who: Seat) -> Bool {
  decreases (waiting.count(is_waiting => is_waiting), 1)

  any first in 0..6 { could_touch_from(first, cards, waiting, phrase, who) }
}

// The same, if `first` is the first to change it.
spec fn could_touch_from(
  first: Seat,
  cards: Cards,
  waiting: Waiting,
  phrase: Phrase,
  who: Seat,
) -> Bool {
  decreases (waiting.count(is_waiting => is_waiting), 0)

  if not waiting[first] or not (cards[first].failing.apply(phrase) returns _) { return false }
  changed = cards[first].failing.apply(phrase)
  changed != phrase and (first == who or could_touch(cards, without(waiting, first), changed, who))
}

// Each change that the phrase could go through, in any order of the translators.
pub fn changes_to(cards: Cards, phrase: Phrase) -> List<Change> {
  claim every who: Seat {
    names(result, who) == could_touch(cards, everyone, phrase, who)
  }

  var changes = List<Change>()
  add_changes(cards, everyone, phrase, edit changes)
  changes
}

fn add_changes(cards: Cards, waiting: Waiting, phrase: Phrase, edit changes: List<Change>) {
  claim every who: Seat {
    names(changes, who) == (names(old changes, who) or could_touch(cards, waiting, phrase, who))
  }

  for seat in 0..6 {
    invariant every who: Seat {
      names(changes, who)
        == (names(old changes, who)
          or any first in 0..seat { could_touch_from(first, cards, waiting, phrase, who) })
    }

    if not waiting[seat] { continue }
    changed = cards[seat].failing.apply(phrase)
    if changed == phrase { continue }
    changes.push(Change { seat, reached: phrase })
    add_changes(cards, without(waiting, seat), changed, edit changes)
  }
}

spec fn names(changes: [Change], who: Seat) -> Bool {
  any change in changes { change.seat == who }
}

// The translators who could touch this phrase, or anything that it could turn into.
pub fn suspects_of(cards: Cards, phrase: Phrase) -> List<Seat> {
  claim every who: Seat { result.has(who) == could_touch(cards, everyone, phrase, who) }

  var suspects = List<Seat>()
  changes = changes_to(cards, phrase)
  for at, change in changes {
    invariant every who: Seat { suspects.has(who) == names(changes[..at], who) }

    suspects.push_unique(change.seat)
  }

  suspects.sorted()
}

// Returns none if the phrase has too many suspects to work through.
fn clue_from(cards: Cards, line_number: Int, original: Phrase, printed: Phrase) -> Clue? {
  claim if result is some(clue) {
    clue.line_number == line_number
      and clue.original == original
      and clue.printed == printed
      and clue.is_true_of(cards)
  }

  suspects = suspects_of(cards, original)
  if suspects.size > max_suspects { return none }
  ways = arrangements(suspects).filter(way => garble(cards, way, original) == printed)
  prove every order: Order {
    if has_everyone_once(order) and turns_into(cards, order, original, printed) {
      any way in ways { keeps_to(order, way) }
    }
  } by {
    suspects_decide(cards, order, suspects, original, printed)
    prove ways.has(order.filter(seat => suspects.has(seat)))
  }

  Clue { line_number, original, printed, suspects, ways }
}

// What the answer says of a clue: that only these could touch it, and it only works in these ways.
pub spec fn Clue.is_true_of(self, cards: Cards) -> Bool {
  @suspects.size <= 3
    and (every who: Seat {
      @suspects.has(who) == could_touch(cards, everyone, @original, who)
    })
    and (every way in @ways {
      is_arrangement(way, @suspects) and turns_into(cards, way, @original, @printed)
    })
    and every order: Order {
      if has_everyone_once(order) and turns_into(cards, order, @original, @printed) {
        @allows(order)
      }
    }
}

// Whether the family remembers this phrase in the clue's line, and the newspaper has that for it.
pub spec fn Clue.is_on(self, given: Puzzle) -> Bool {
  if not (1 <= @line_number <= given.entries.size) { return false }
  entry = given.entries[@line_number - 1]
  remembered = entry.remembered else return false
  any at in 0..min(remembered.phrases.size, entry.printed.phrases.size) {
    remembered.phrases[at] == @original and entry.printed.phrases[at] == @printed
  }
}

// Leaves out the phrases that have too many suspects to work through.
pub fn clues_in(given: Puzzle) -> List<Clue> {
  claim every clue in result { clue.is_on(given) and clue.is_true_of(given.cards) }

  var clues = List<Clue>()
  for index, entry in given.entries {
    remembered = entry.remembered else continue
    for at, original in remembered.phrases {
      clues.push(
        clue_from(given.cards, index + 1, original, entry.printed.phrases[at]) else continue
      )
    }
  }

  clues
}

// No clue rules out an order that fits the page.
pub proof fn clues_allow_what_fits(given: Puzzle, clue: Clue, order: Order) {
  require clue.is_on(given), clue.is_true_of(given.cards)
  claim if has_everyone_once(order) and given.fits(order) { clue.allows(order) }
}

// Facts, with all that follows by joining them up: A before B and B before C give A before C.
type Knowledge { is_before: [[Bool; 6]; 6] = [[false; 6]; 6] }

fn Knowledge.has(self, fact: Fact) -> Bool { @is_before[fact.earlier][fact.later] }

fn Knowledge.learn(edit self, fact: Fact) {
  known = @is_before
  for first in 0..6 {
    if first != fact.earlier and not known[first][fact.earlier] { continue }
    for last in 0..6 {
      if last == fact.later or known[fact.later][last] { @is_before[first][last] = true }
    }
  }
}

// Returns a known fact that rules this way out.
fn Knowledge.objection(self, way: [Seat]) -> Fact? {
  facts_in(way).map(fact => fact.opposite()).first_where(fact => @has(fact))
}

// Returns the order, if every pair of translators is settled one way.
fn Knowledge.order(self) -> Order? {
  var order: Order = [0; 6]
  for position in 0..6 {
    order[position] =
      try @is_before.find_where(row => row.count(is_later => is_later) == 5 - position)
  }

  order
}

fn Fact.opposite(self) -> Fact { Fact { earlier: @later, later: @earlier } }

// Neighbors come first, since the other facts follow from them.
fn facts_in(way: [Seat]) -> List<Fact> {
  var facts = List<Fact>()
  for gap in 1..way.size {
    for at in gap..way.size { facts.push(Fact { earlier: way[at - gap], later: way[at] }) }
  }

  facts
}

// Returns none if the clues run out before the order is known.
pub fn solve(clues: [Clue]) -> Solution? {
  var known = Knowledge {}, steps = List<Step>(), round = 0
  loop {
    if known.order() is some(order) { return Solution { order, steps, rounds: round } }
    round += 1
    earlier_rounds = known
    for clue in clues {
      left = clue.ways.filter(way => earlier_rounds.objection(way) is none)
      var learned = List<Fact>()
      for fact in facts_in(try left.first()) {
        if known.has(fact) or not left.all(way => facts_in(way).has(fact)) { continue }
        if known.has(fact.opposite()) { return none }
        known.learn(fact)
        learned.push(fact)
      }

      if learned.is_empty() { continue }
      relies_on = Set.of(clue.ways.filter_map(way => earlier_rounds.objection(way))).keys()
      steps.push(Step { round, clue, relies_on, learned })
    }

    if known == earlier_rounds { return none }
  }
}
