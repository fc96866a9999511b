// Small puzzles that tests can write by hand.
import random
import ./cookbook { Dish, Note, Recipe }
import ./failings { Failing }
import ./lines { Phrase, line }
import ./maker { max_card_entries }
import ./pencil { Clue, Fact, Step }
import ./puzzle { Card, Cards, Entry, Puzzle }
import ./translators { Translator, pairs }
import ./typeset { Style }
import ./wording

// Cards for Agnes to Fergus, who swap just the given pairs.
pub fn cards_of(swaps: [Str; 6]) -> Cards {
  card = List.filled_by(6, at => Card {
    translator: Translator.all[at],
    failing: Failing.swaps(pairs(swaps[at])),
  })

  [card[0], card[1], card[2], card[3], card[4], card[5]]
}

// A card with a random handful of the translator's entries, as any way of dealing might leave.
pub fn random_card(translator: Translator, edit rng: random.Rng) -> Card {
  whole = translator.failing()
  size = rng.between(1, min(whole.size(), max_card_entries))
  failing = match whole {
    :swaps(swaps) => Failing.swaps(rng.sample(swaps, size))
    :miscounts(miscount, words) => Failing.miscounts(miscount, rng.sample(words, size))
  }

  Card { translator, failing }
}

// The translators who changed a phrase, from first to last, and what they made of it.
pub data Journey { hands: List<Translator>, end: Phrase }

// Everything that could happen to a phrase in any puzzle, whichever six translators it has.
pub fn journeys(start: Phrase) -> List<Journey> {
  var found: List<Journey> = [Journey { hands: [], end: start }], done = 0
  while done < found.size {
    so_far = copy found[done]
    done += 1
    if so_far.hands.size == 6 { continue }
    for next in Translator.all {
      end = next.failing().apply(so_far.end)
      if end == so_far.end or so_far.hands.has(next) { continue }
      found.push(Journey { hands: so_far.hands + [next], end })
    }
  }

  found
}

// Every fact about three suspects is mentioned, and all but one of their orders.
fn fullest_step(original: Phrase, printed: Phrase) -> Step {
  ways = puzzle.arrangements([0, 1, 2])
  Step {
    round: 2,
    clue: Clue { line_number: 8, original, printed, suspects: [0, 1, 2], ways: copy ways[..5] },
    relies_on: [Fact { earlier: 0, later: 1 }, Fact { earlier: 0, later: 2 }],
    learned: [Fact { earlier: 1, later: 2 }],
  }
}

// The longest step that each phrase of the method could have, for each way that it could come out.
pub fn longest_steps(recipe: Recipe) -> List<Step> {
  recipe.method_lines()
    .flat_map(line => line.phrases)
    .flat_map(
      phrase => journeys(phrase)
        .filter(journey => journey.hands.size <= pencil.max_suspects)
        .map(journey => fullest_step(phrase, journey.end))
    )
}

// Of those, the one whose explanation is widest on paper.
pub fn widest_step(recipe: Recipe, cards: Cards) -> Step {
  longest_steps(recipe)
      .max_by(step => typeset.measure(wording.explain(cards, step), Style { size: 1000 }))
    else panic("a recipe has phrases")
}

// What no cover or hint may say: each dish's title and each note, in lower case.
pub fn secrets() -> List<Text> {
  Dish.all.map(dish => dish.title.lower_ascii())
    + Note.all.map(note => line(note.source).text().lower_ascii())
}

// Each memory is an original and what was printed.
pub fn puzzle_of(cards: Cards, memories: [(Str, Str)]) -> Puzzle {
  entries = memories.map(((original, printed)) => Entry {
    printed: line(printed),
    remembered: line(original),
  })

  Puzzle { cards, entries }
}

// Only the order ABCDEF gets an apple all the way to an egg.
pub fn relay() -> Cards {
  cards_of(["apple/bowl", "bowl/carrot", "carrot/chair", "chair/cup", "cup/door", "door/egg"])
}
