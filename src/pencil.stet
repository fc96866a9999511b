// Finds the order as a person with a pencil would, and measures how much reasoning that takes.
//
// A step takes one remembered phrase, and the orders of the few translators who could touch it. It
// crosses out those that print something else or go against what's known, and notes whatever the
// rest agree on. A round tries every phrase, using only what earlier rounds found. So the number of
// rounds is the shortest chain of steps, each resting on the one before, that gets to the order.
import ./lines { Phrase }
import ./puzzle { Cards, Order, Puzzle, Seat, arrangements, garble }

// Three translators have six orders, which fit in a margin. Trying more would be guessing.
pub const max_suspects = 3

// One translator had the recipe at some time before another.
pub data Fact { earlier: Seat, later: Seat }

pub data Clue {
  line_number: Int,
  original: Phrase,
  printed: Phrase,
  suspects: List<Seat>,
  ways: List<List<Seat>>,  // The suspects' orders that give what was printed.
}

pub data Step {
  round: Int,
  clue: Clue,
  relies_on: List<Fact>,  // What earlier rounds found that rules out some of the clue's ways.
  learned: List<Fact>,
}

pub data Solution { order: Order, steps: List<Step>, rounds: Int }

// Calls `visit` for each change that the phrase could go through, in any order of the translators.
pub fn each_change(cards: Cards, phrase: Phrase, visit: fn(Seat, Phrase)) {
  var trails: List<(Phrase, List<Seat>)> = [(phrase, [])]
  while trails.pop() is some((reached, used)) {
    for seat in 0..6 {
      changed = cards[seat].failing.apply(reached)
      if changed == reached or used.has(seat) { continue }
      visit(seat, reached)
      var longer = copy used
      longer.push(seat)
      trails.push((changed, longer))
    }
  }
}

// The translators who could touch this phrase, or anything that it could turn into.
pub fn suspects_of(cards: Cards, phrase: Phrase) -> List<Seat> {
  var suspects = List<Seat>()
  each_change(cards, phrase, (seat, _) => suspects.push_unique(seat))
  suspects.sorted()
}

// Leaves out the phrases that have too many suspects to work through.
pub fn clues_in(given: Puzzle) -> List<Clue> {
  var clues = List<Clue>()
  for index, entry in given.entries {
    remembered = entry.remembered else continue
    for at, original in remembered.phrases {
      suspects = suspects_of(given.cards, original)
      if suspects.size > max_suspects { continue }
      printed = entry.printed.phrases[at]
      ways = arrangements(suspects).filter(way => garble(given.cards, way, original) == printed)
      clues.push(Clue { line_number: index + 1, original, printed, suspects, ways })
    }
  }

  clues
}

// Facts, with all that follows by joining them up: A before B and B before C give A before C.
type Knowledge { is_before: [[Bool; 6]; 6] = [[false; 6]; 6] }

fn Knowledge.has(self, fact: Fact) -> Bool { @is_before[fact.earlier][fact.later] }

fn Knowledge.learn(edit self, fact: Fact) {
  known = @is_before
  for first in 0..6 {
    if first != fact.earlier and not known[first][fact.earlier] { continue }
    for last in 0..6 {
      if last == fact.later or known[fact.later][last] { @is_before[first][last] = true }
    }
  }
}

// Returns a known fact that rules this way out.
fn Knowledge.objection(self, way: [Seat]) -> Fact? {
  facts_in(way).map(fact => fact.opposite()).first_where(fact => @has(fact))
}

// Returns the order, if every pair of translators is settled one way.
fn Knowledge.order(self) -> Order? {
  var order: Order = [0; 6]
  for position in 0..6 {
    order[position] =
      try @is_before.find_where(row => row.count(is_later => is_later) == 5 - position)
  }

  order
}

fn Fact.opposite(self) -> Fact { Fact { earlier: @later, later: @earlier } }

// Neighbors come first, since the other facts follow from them.
fn facts_in(way: [Seat]) -> List<Fact> {
  var facts = List<Fact>()
  for gap in 1..way.size {
    for at in gap..way.size { facts.push(Fact { earlier: way[at - gap], later: way[at] }) }
  }

  facts
}

// Returns none if the clues run out before the order is known.
pub fn solve(clues: [Clue]) -> Solution? {
  var known = Knowledge {}, steps = List<Step>(), round = 0
  loop {
    if known.order() is some(order) { return Solution { order, steps, rounds: round } }
    round += 1
    earlier_rounds = known
    for clue in clues {
      left = clue.ways.filter(way => earlier_rounds.objection(way) is none)
      var learned = List<Fact>()
      for fact in facts_in(try left.first()) {
        if known.has(fact) or not left.all(way => facts_in(way).has(fact)) { continue }
        if known.has(fact.opposite()) { return none }
        known.learn(fact)
        learned.push(fact)
      }

      if learned.is_empty() { continue }
      relies_on = Set.of(clue.ways.filter_map(way => earlier_rounds.objection(way))).keys()
      steps.push(Step { round, clue, relies_on, learned })
    }

    if known == earlier_rounds { return none }
  }
}
