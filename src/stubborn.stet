// Tells the notes that need the translators' order from those that a shortcut gives away.
import ./edition { Edition }
import ./lines { Phrase }
import ./puzzle { Card, Puzzle }
import ./words { Word }

pub fn has_stubborn_word(made: Edition) -> Bool {
  hers = made.recipe.note_line().phrases
  printed = made.puzzle.note().printed.phrases
  any at in 0..hers.size { is_stubborn(made.puzzle, printed[at].word, hers[at].word) }
}

fn is_stubborn(given: Puzzle, printed: Word, hers: Word) -> Bool {
  not is_in_remembered_line(given, printed)
    and not given.cards.any(card => swapped(card, printed) == hers)
    and follow_blind(given.cards, printed) != hers
}

// Only the newspaper's version of the line counts.
fn is_in_remembered_line(given: Puzzle, word: Word) -> Bool {
  given.entries.any(
    entry => entry.remembered is not none
      and entry.printed.phrases.any(phrase => phrase.word == word)
  )
}

fn swapped(card: Card, word: Word) -> Word { card.failing.apply(Phrase { word }).word }

// Keeps swapping the word by the only unused card that can, and returns what it is when none can.
// Returns none if there's ever a choice of cards.
fn follow_blind(unused: [Card], word: Word) -> Word? {
  able = unused.filter(card => swapped(card, word) != word)
  if able.is_empty() { return word }
  [only] = able else return none
  follow_blind(unused.filter(card => swapped(card, word) == word), swapped(only, word))
}
