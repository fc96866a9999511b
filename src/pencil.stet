// Finds the order as a person with a pencil would, and measures how much reasoning that takes.
//
// A step takes one remembered phrase, and the orders of the few translators who could touch it. It
// crosses out those that print something else or go against what's known, and notes whatever the
// rest agree on. A round tries every phrase, using only what earlier rounds found. So the number of
// rounds is the shortest chain of steps, each resting on the one before, that gets to the order.
import ./lines { Phrase }
import ./puzzle {
  Cards, Entry, Order, Puzzle, Seat, are_distinct, arrangements, garble, has_everyone_once,
  is_arrangement, turns_into,
}
import ./words { Word }

part proofs/pencil

// Three translators have six orders, which fit in a margin. Trying more would be guessing.
pub const max_suspects = 3

// One translator had the recipe at some time before another.
pub data Fact { earlier: Seat, later: Seat }

spec fn place(order: Order, seat: Seat) -> Int { order.find(seat) else 6 }

pub spec fn Fact.holds_in(self, order: Order) -> Bool {
  place(order, @earlier) < place(order, @later)
}

pub spec fn all_hold(facts: [Fact], order: Order) -> Bool {
  every fact in facts { fact.holds_in(order) }
}

// Whether these translators come one after another in this order, with or without others between.
spec fn keeps_to(order: Order, way: [Seat]) -> Bool {
  every j in 0..way.size {
    every i in 0..j { place(order, way[i]) < place(order, way[j]) }
  }
}

pub data Clue {
  line_number: Int,
  original: Phrase,
  printed: Phrase,
  suspects: List<Seat>,
  ways: List<List<Seat>>,  // The suspects' orders that give what was printed.
}

pub spec fn Clue.allows(self, order: Order) -> Bool {
  any way in @ways { keeps_to(order, way) }
}

pub data Step {
  round: Int,
  clue: Clue,
  relies_on: List<Fact>,  // What earlier rounds found that rules out some of the clue's ways.
  learned: List<Fact>,
}

// What the step learns follows from its clue, and the facts that it says it relies on.
pub spec fn Step.is_valid(self) -> Bool {
  every order: Order {
    if @clue.allows(order) and all_hold(@relies_on, order) { all_hold(@learned, order) }
  }
}

// Whether this order agrees with all that these steps learned before that round.
pub spec fn agrees_before(round: Int, steps: [Step], order: Order) -> Bool {
  every step in steps {
    if step.round < round { all_hold(step.learned, order) }
  }
}

// Whatever a step relies on follows from steps that stand above it, in earlier rounds.
pub spec fn build_on_each_other(steps: [Step]) -> Bool {
  every at in 0..steps.size {
    every order: Order {
      if agrees_before(steps[at].round, steps[..at], order) { all_hold(steps[at].relies_on, order) }
    }
  }
}

pub data Solution { order: Order, steps: List<Step>, rounds: Int }

// Nothing is guessed: each step is valid, and together they leave just one order open.
pub spec fn Solution.is_reasoned(self) -> Bool {
  (every step in @steps { step.is_valid() and 1 <= step.round <= @rounds })
    and build_on_each_other(@steps)
    and every order: Order {
      if has_everyone_once(order) and agrees_before(@rounds + 1, @steps, order) { order == @order }
    }
}

// A translator, and a phrase that they'd change if it reached them.
pub data Change { seat: Seat, reached: Phrase }

// For each seat, whether that translator has yet to have the recipe.
type Waiting = [Bool; 6]

const everyone: Waiting = [true; 6]

fn without(waiting: Waiting, seat: Seat) -> Waiting {
  var rest = waiting
  rest[seat] = false
  rest
}

// Whether `who` would change this phrase, or something that those still waiting could make of it.
spec fn could_touch(cards: Cards, waiting: Waiting, phrase: Phrase, who: Seat) -> Bool {
  decreases (waiting.count(is_waiting => is_waiting), 1)

  any first in 0..6 { could_touch_from(first, cards, waiting, phrase, who) }
}

// The same, if `first` is the first to change it.
spec fn could_touch_from(
  first: Seat,
  cards: Cards,
  waiting: Waiting,
  phrase: Phrase,
  who: Seat,
) -> Bool {
  decreases (waiting.count(is_waiting => is_waiting), 0)

  if not waiting[first] or not (cards[first].failing.apply(phrase) returns _) { return false }
  changed = cards[first].failing.apply(phrase)
  changed != phrase and (first == who or could_touch(cards, without(waiting, first), changed, who))
}

// Each change that the phrase could go through, in any order of the translators.
pub fn changes_to(cards: Cards, phrase: Phrase) -> List<Change> {
  claim every who: Seat {
    names(result, who) == could_touch(cards, everyone, phrase, who)
  }

  var changes = List<Change>()
  add_changes(cards, everyone, phrase, edit changes)
  changes
}

fn add_changes(cards: Cards, waiting: Waiting, phrase: Phrase, edit changes: List<Change>) {
  decreases waiting.count(is_waiting => is_waiting)
  claim every who: Seat {
    names(changes, who) == (names(old changes, who) or could_touch(cards, waiting, phrase, who))
  }

  for seat in 0..6 {
    invariant every who: Seat {
      names(changes, who)
        == (names(old changes, who)
          or any first in 0..seat { could_touch_from(first, cards, waiting, phrase, who) })
    }

    if not waiting[seat] { continue }
    changed = cards[seat].failing.apply(phrase)
    if changed == phrase { continue }
    changes.push(Change { seat, reached: phrase })
    add_changes(cards, without(waiting, seat), changed, edit changes)
  }
}

spec fn names(changes: [Change], who: Seat) -> Bool {
  any change in changes { change.seat == who }
}

// The translators who could touch this phrase, or anything that it could turn into.
pub fn suspects_of(cards: Cards, phrase: Phrase) -> List<Seat> {
  claim every who: Seat { result.has(who) == could_touch(cards, everyone, phrase, who) }

  var suspects = List<Seat>()
  changes = changes_to(cards, phrase)
  for at, change in changes {
    invariant every who: Seat { suspects.has(who) == names(changes[..at], who) }

    suspects.push_unique(change.seat)
  }

  suspects.sorted()
}

// The words that a solver could meet with a number, in any order of the cards.
pub fn counted_words(given: Puzzle) -> List<Word> {
  shown =
    given.entries.map(entry => entry.printed) + given.entries.filter_map(entry => entry.remembered)
  var found = List<Word>()
  for phrase in shown.flat_map(line => line.phrases) {
    if phrase.count is none { continue }
    found.push(phrase.word)
    for change in changes_to(given.cards, phrase) {
      found.push(given.cards[change.seat].failing.apply(change.reached).word)
    }
  }

  found
}

// Returns none if the phrase has too many suspects to work through.
fn clue_from(cards: Cards, line_number: Int, original: Phrase, printed: Phrase) -> Clue? {
  claim if result is some(clue) {
    clue.line_number == line_number
      and clue.original == original
      and clue.printed == printed
      and clue.is_true_of(cards)
  }

  suspects = suspects_of(cards, original)
  if suspects.size > max_suspects { return none }
  ways = arrangements(suspects).filter(way => garble(cards, way, original) == printed)
  prove every order: Order {
    if has_everyone_once(order) and turns_into(cards, order, original, printed) {
      any way in ways { keeps_to(order, way) }
    }
  } by {
    suspects_decide(cards, order, suspects, original, printed)
    prove ways.has(order.filter(seat => suspects.has(seat)))
  }

  Clue { line_number, original, printed, suspects, ways }
}

// What the answer says of a clue: that only these could touch it, and it only works in these ways.
pub spec fn Clue.is_true_of(self, cards: Cards) -> Bool {
  @suspects.size <= 3
    and (every who: Seat {
      @suspects.has(who) == could_touch(cards, everyone, @original, who)
    })
    and (every way in @ways {
      is_arrangement(way, @suspects) and turns_into(cards, way, @original, @printed)
    })
    and every order: Order {
      if has_everyone_once(order) and turns_into(cards, order, @original, @printed) {
        @allows(order)
      }
    }
}

// Whether the family remembers this phrase in the clue's line, and the newspaper has that for it.
pub spec fn Clue.is_on(self, given: Puzzle) -> Bool {
  1 <= @line_number <= given.entries.size and @is_in(given.entries[@line_number - 1])
}

spec fn Clue.is_in(self, entry: Entry) -> Bool {
  remembered = entry.remembered else return false
  any at in 0..min(remembered.phrases.size, entry.printed.phrases.size) {
    remembered.phrases[at] == @original and entry.printed.phrases[at] == @printed
  }
}

// Each step takes one remembered phrase of this page, and says what's true of it.
pub spec fn Solution.uses_only(self, given: Puzzle) -> Bool {
  every step in @steps { step.clue.is_on(given) and step.clue.is_true_of(given.cards) }
}

// Leaves out the phrases that have too many suspects to work through.
pub fn clues_in(given: Puzzle) -> List<Clue> {
  claim every clue in result { clue.is_on(given) and clue.is_true_of(given.cards) }
  claim result == clues_above(given, given.entries.size)

  var clues = List<Clue>()
  for index, entry in given.entries { clues += clues_in_line(given.cards, index + 1, entry) }

  clues
}

fn clues_in_line(cards: Cards, line_number: Int, entry: Entry) -> List<Clue> {
  claim every clue in result {
    clue.line_number == line_number and clue.is_in(entry) and clue.is_true_of(cards)
  }

  remembered = entry.remembered else return []
  var clues = List<Clue>()
  for at, original in remembered.phrases {
    clues.push(clue_from(cards, line_number, original, entry.printed.phrases[at]) else continue)
  }

  clues
}

// The clues in the first `count` lines.
pub spec fn clues_above(given: Puzzle, count: Int) -> [Clue] {
  if not (1 <= count <= given.entries.size) { return [] }
  entry = given.entries[count - 1]
  above = clues_above(given, count - 1)
  if entry.remembered is none or not (clues_in_line(given.cards, count, entry) returns _) {
    return above
  }

  above + clues_in_line(given.cards, count, entry)
}

// Forgetting some lines takes away just their clues, so the search needn't work out the rest again.
pub proof fn forgetting_drops_clues(full: Puzzle, fewer: Puzzle, kept: [Int], count: Int) {
  require fewer.cards == full.cards, fewer.entries.size == full.entries.size
  require every at, entry in fewer.entries {
    if kept.has(at) { entry == full.entries[at] } else { entry.remembered is none }
  }

  claim clues_above(fewer, count)
    == clues_above(full, count).filter(clue => kept.has(clue.line_number - 1))

  if 1 <= count <= full.entries.size { forgetting_drops_clues(full, fewer, kept, count - 1) }
}

// No clue rules out an order that fits the page.
pub proof fn clues_allow_what_fits(given: Puzzle, clue: Clue, order: Order) {
  require clue.is_on(given), clue.is_true_of(given.cards)
  claim if has_everyone_once(order) and given.is_explained_by(order) { clue.allows(order) }
}

// Facts, with all that follows by joining them up: A before B and B before C give A before C.
type Knowledge { is_before: [[Bool; 6]; 6] = [[false; 6]; 6] }

fn Knowledge.has(self, fact: Fact) -> Bool { @is_before[fact.earlier][fact.later] }

spec fn Knowledge.holds_in(self, order: Order) -> Bool {
  every earlier in 0..6 {
    every later in 0..6 {
      if @is_before[earlier][later] { place(order, earlier) < place(order, later) }
    }
  }
}

spec fn Knowledge.unknowns(self) -> Int {
  claim result >= 0

  @is_before.sum(row => row.count(is_known => not is_known))
}

fn Knowledge.learn(edit self, fact: Fact) {
  claim self == old self or @unknowns() < (old self).unknowns()
  claim every order: Order {
    if (old self).holds_in(order) and fact.holds_in(order) { @holds_in(order) }
  }

  known = @is_before
  for first in 0..6 {
    invariant self == old self or @unknowns() < (old self).unknowns()

    if first != fact.earlier and not known[first][fact.earlier] { continue }
    for last in 0..6 {
      if last == fact.later or known[fact.later][last] { @is_before[first][last] = true }
    }
  }
}

// Learns what all of these ways agree on, and returns the facts that are new. Returns none if there
// are no ways, or they go against what's known.
fn Knowledge.learn_from(edit self, ways: [List<Seat>]) -> List<Fact>? {
  claim self == old self or @unknowns() < (old self).unknowns()
  claim if result is some(learned) {
    every order: Order {
      (if any way in ways { keeps_to(order, way) } { all_hold(learned, order) })
        and (if (old self).holds_in(order) and all_hold(learned, order) { @holds_in(order) })
    }
  }

  var learned = List<Fact>()
  for fact in facts_in(try ways.first()) {
    if @has(fact) or not ways.all(way => facts_in(way).has(fact)) { continue }
    if @has(fact.opposite()) { return none }
    @learn(fact)
    learned.push(fact)
  }

  learned
}

// Returns a known fact that rules this way out.
fn Knowledge.objection(self, way: [Seat]) -> Fact? {
  claim if result is some(fact) {
    @has(fact) and every order: Order { not (keeps_to(order, way) and fact.holds_in(order)) }
  }

  facts_in(way).map(fact => fact.opposite()).first_where(fact => @has(fact))
}

// Returns the order, if every pair of translators is settled one way.
fn Knowledge.order(self) -> Order? {
  claim if result is some(found) {
    every other: Order {
      if has_everyone_once(other) and @holds_in(other) { other == found }
    }
  }

  var order: Order = [0; 6]
  for position in 0..6 {
    order[position] =
      try @is_before.find_where(row => row.count(is_later => is_later) == 5 - position)
  }

  prove every other: Order {
    if has_everyone_once(other) and @holds_in(other) { other == order }
  } by {
    counts_settle_the_order(self, order, other)
  }

  order
}

fn Fact.opposite(self) -> Fact { Fact { earlier: @later, later: @earlier } }

// Neighbors come first, since the other facts follow from them.
fn facts_in(way: [Seat]) -> List<Fact> {
  claim every order: Order {
    if keeps_to(order, way) { all_hold(result, order) }
  }

  var facts = List<Fact>()
  for gap in 1..way.size {
    for at in gap..way.size { facts.push(Fact { earlier: way[at - gap], later: way[at] }) }
  }

  facts
}

// Returns none if the clues run out before the order is known.
pub fn solve(clues: [Clue]) -> Solution? {
  claim terminates
  claim if result is some(solution) {
    solution.is_reasoned() and every step in solution.steps { clues.has(step.clue) }
  }

  var known = Knowledge {}, steps = List<Step>(), round = 0
  loop {
    decreases known.unknowns()
    invariant round >= 0
    invariant every step in steps {
      step.is_valid() and 1 <= step.round <= round and clues.has(step.clue)
    }

    invariant build_on_each_other(steps)
    invariant every order: Order {
      if agrees_before(round + 1, steps, order) { known.holds_in(order) }
    }

    if known.order() is some(order) { return Solution { order, steps, rounds: round } }
    round += 1
    earlier_rounds = known
    for clue in clues {
      invariant known == earlier_rounds or known.unknowns() < earlier_rounds.unknowns()
      invariant every step in steps {
        step.is_valid() and 1 <= step.round <= round and clues.has(step.clue)
      }

      invariant build_on_each_other(steps)
      invariant every order: Order {
        if agrees_before(round + 1, steps, order) { known.holds_in(order) }
      }

      invariant every order: Order {
        if agrees_before(round, steps, order) { earlier_rounds.holds_in(order) }
      }

      left = clue.ways.filter(way => earlier_rounds.objection(way) is none)
      learned = try known.learn_from(left)
      if learned.is_empty() { continue }
      relies_on = Set.of(clue.ways.filter_map(way => earlier_rounds.objection(way))).keys()
      steps.push(Step { round, clue, relies_on, learned })
    }

    if known == earlier_rounds { return none }
  }
}

// The pencil is never wrong. Whatever it learns holds in every order that fits the page, so if it
// gets to an order, no other one fits.
pub proof fn learns_only_the_truth(given: Puzzle, solution: Solution, order: Order) {
  require solution.is_reasoned(), solution.uses_only(given)
  claim if has_everyone_once(order) and given.is_explained_by(order) {
    order == solution.order and every step in solution.steps { all_hold(step.learned, order) }
  } by {
    valid_steps_hold(solution.steps, solution.steps.size, order)
  }
}
