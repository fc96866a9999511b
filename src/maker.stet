// Proposes puzzles of the grade that was asked for.
import random
import ./cookbook { Recipe }
import ./edition { is_garbling_of, is_sound }
import ./lines { Line }
import ./pencil { Solution }
import ./puzzle { Card, Cards, Entry, Order, Puzzle, Seat, garble_line, has_everyone_once }
import ./translators { Translator }
import ./words { Word }

part proofs/maker

pub table Grade | rounds: Int {
  easy          | 1
  medium        | 2
  hard          | 3
}

// What the two sheets have room for.
pub const max_card_entries = 12
pub const max_steps = 8

// A puzzle, and everything that goes on its answer sheet.
pub data Draft { recipe: Recipe, puzzle: Puzzle, solution: Solution }

// The indexes of the lines that the family remembers.
type Memory = List<Int>

// Every way to choose `size` of the numbers below `count`, each in rising order.
fn choices(count: Size, size: Size) -> List<List<Int>> {
  if size == 0 { return [[]] }
  var found = List<List<Int>>()
  for last in 0..count {
    for rest in choices(last, size - 1) { found.push(rest + [last]) }
  }

  found
}

// The hardest recipes take about 15,000 attempts on average, so bad luck won't use these up. A
// recipe that can't be set at all does, in about a minute.
pub const max_attempts = 1_000_000

// Returns the first attempt that works, or none if they all fail.
pub fn search(recipe: Recipe, grade: Grade, attempts: Int, edit rng: random.Rng) -> Draft? {
  claim if result is some(draft) { draft.recipe == recipe }

  // The check never has to refuse a proposal.
  claim if result is some(draft) {
    if is_sound(draft, grade) returns passes { passes }
  }

  (method, note) = (recipe.method_lines(), recipe.note_line())
  for _ in 0..attempts {
    if attempt(recipe, method, note, grade, edit rng) is some(draft) { return draft }
  }

  none
}

// Tries one random set of cards in every order, with every choice of lines to remember.
fn attempt(
  recipe: Recipe,
  method: [Line],
  note: Line,
  grade: Grade,
  edit rng: random.Rng,
) -> Draft? {
  proved require method == recipe.method_lines() and note == recipe.note_line()
  claim if result is some(draft) { draft.recipe == recipe }
  claim if result is some(draft) {
    if is_sound(draft, grade) returns passes { passes }
  }

  original = method + [note]
  cards = deal(original, edit rng)
  if not cards.all(card => 1 <= card.failing.size() <= max_card_entries) { return none }

  memorable = memorable_lines(cards, method)
  var orders = discoverable_orders(memorable)
  if orders.is_empty() { return none }
  fullest_memory = memorable.map(line => line.at)
  var memories = three_or_four_of(fullest_memory)
  rng.shuffle(edit orders)
  rng.shuffle(edit memories)
  for order in orders {
    if not hides_note(cards, order, note) { continue }
    printed = original.map(line => garble_line(cards, order, line))
    if any at in 0..original.size { printed[at] == original[at] } { continue }
    if not everyone_errs(cards, order, original) { continue }
    fullest = remembering(fullest_memory, cards, original, printed)
    (given, solution) = forget_down_to(grade, fullest, memories) else continue

    // This order printed the page, so the pencil has found it, and no other fits.
    prove has_everyone_once(order)
    proof garbling_explains(given, order, original)
    proof solving_finds_the_only_order(given, order, solution)
    prove if is_garbling_of(given, order, recipe) returns passes { passes }
    return Draft { recipe, puzzle: given, solution }
  }

  none
}

// A line that the family could remember: its index, and the suspects for each of its phrases.
data Memorable { at: Int, suspects: List<List<Seat>> }

// The lines of the method that a pencil can cope with.
fn memorable_lines(cards: Cards, method: [Line]) -> List<Memorable> {
  var found = List<Memorable>()
  for at, line in method {
    suspects = line.phrases.map(phrase => pencil.suspects_of(cards, phrase))
    if suspects.any(seats => seats.size > pencil.max_suspects) { continue }
    found.push(Memorable { at, suspects })
  }

  found
}

// If two neighbors never touch the same phrase, nothing can show which of them came first.
fn discoverable_orders(memorable: [Memorable]) -> List<Order> {
  claim every order in result { has_everyone_once(order) }

  var meet = [[false; 6]; 6]
  for line in memorable {
    for seats in line.suspects {
      for one in seats {
        for other in seats { meet[one][other] = true }
      }
    }
  }

  puzzle.all_orders.filter(order => every at in 1..6 { meet[order[at - 1]][order[at]] })
}

fn three_or_four_of(memory: Memory) -> List<Memory> {
  (choices(memory.size, 3) + choices(memory.size, 4)).map(chosen => chosen.map(at => memory[at]))
}

// Cuts what the family remembers down to the first of these memories that gives the grade.
fn forget_down_to(grade: Grade, fullest: Puzzle, memories: [Memory]) -> (Puzzle, Solution)? {
  claim if result is some((given, solution)) {
    is_forgetful_copy(given, fullest)
      and solution.rounds == grade.rounds
      and solution.is_reasoned()
      and solution.uses_only(given)
  }

  claim if result is some((given, solution)) {
    if pencil.solve(pencil.clues_in(given)) returns solved { solved == solution }
  }

  all_clues = pencil.clues_in(fullest)
  if pencil.solve(all_clues) is none { return none }
  for memory in memories {
    clues = all_clues.filter(clue => memory.has(clue.line_number - 1))
    solution = pencil.solve(clues) else continue
    if solution.rounds != grade.rounds or solution.steps.size > max_steps { continue }
    given = remembering_only(memory, fullest)

    // The clues that were just solved are the ones on this page.
    proof pencil.forgetting_drops_clues(fullest, given, memory, fullest.entries.size)
    return (given, solution)
  }

  none
}

// Picks six translators, and lists on their cards only the words that could come up in this recipe.
// The cards are shuffled. In alphabetical order their places would hint at the answer, since some
// failings suit the start of the journey better than others.
fn deal(original: [Line], edit rng: random.Rng) -> Cards {
  var cast = copy Translator.all
  rng.shuffle(edit cast)
  full = cast[..6].map(translator => Card { translator, failing: translator.failing() })
  var cards: Cards = [full[0], full[1], full[2], full[3], full[4], full[5]]

  // Leaving out a few pairs varies the cards, and keeps the suspects for a word few.
  for edit card in cards {
    if card.translator.is_sweeping() { continue }
    if card.failing is :swaps(pairs) { card.failing = :swaps(pairs.filter(_ => rng.below(4) > 0)) }
  }

  var met = Set<(Int, Word)>()
  for line in original {
    for phrase in line.phrases {
      for change in pencil.changes_to(cards, phrase) {
        _ = met.add((change.seat, change.reached.word))
      }
    }
  }

  for seat in 0..6 {
    cards[seat].failing = cards[seat].failing.limited_to(word => met.has((seat, word)))
  }

  cards
}

// Every word of the note is garbled, and at least one is more than one card from home. That doesn't
// always mean that a solver needs the order, so a book also asks for a stubborn word.
fn hides_note(cards: Cards, order: Order, note: Line) -> Bool {
  var has_far_word = false
  for phrase in note.phrases {
    printed = puzzle.garble(cards, order, phrase)
    if printed == phrase { return false }
    if not cards.any(card => card.failing.apply(phrase) == printed) { has_far_word = true }
  }

  has_far_word
}

// It's no fun to meet someone who doubles geese, and never see them do it.
fn everyone_errs(cards: Cards, order: Order, original: [Line]) -> Bool {
  var phrases = original.flat_map(line => line.phrases)
  for seat in order {
    translated = phrases.map(phrase => cards[seat].failing.apply(phrase))
    if translated == phrases { return false }
    phrases = translated
  }

  true
}

fn remembering(memory: Memory, cards: Cards, original: [Line], printed: [Line]) -> Puzzle {
  entries = List.filled_by(original.size, at => Entry {
    printed: printed[at],
    remembered: if memory.has(at) { original[at] } else { none },
  })

  Puzzle { cards, entries }
}

fn remembering_only(memory: Memory, fullest: Puzzle) -> Puzzle {
  entries = List.filled_by(fullest.entries.size, at => Entry {
    printed: fullest.entries[at].printed,
    remembered: if memory.has(at) { fullest.entries[at].remembered } else { none },
  })

  Puzzle { cards: fullest.cards, entries }
}
