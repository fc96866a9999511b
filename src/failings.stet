// What a translator does to a phrase, and how a solver undoes it.
import ./lines { Count, Phrase }
import ./words { Word }

// Two words that are mistaken for each other, in both directions.
pub data Pair { left: Word, right: Word }

pub fn Pair.has(self, word: Word) -> Bool { @left == word or @right == word }

// No word is in two pairs, or a swap couldn't be undone.
pub type Pairs = List<Pair> where are_apart(it)

fn are_apart(pairs: [Pair]) -> Bool {
  every i in 0..pairs.size {
    every j in 0..i {
      not pairs[j].has(pairs[i].left) and not pairs[j].has(pairs[i].right)
    }
  }
}

pub type Miscount = doubles | quadruples | adds_one

pub type Failing = swaps(Pairs) | miscounts(Miscount, List<Word>)

fn partner(pairs: Pairs, word: Word) -> Word {
  claim every pair in pairs {
    (pair.left != word or result == pair.right) and (pair.right != word or result == pair.left)
  }

  claim pairs.any(pair => pair.has(word)) or result == word

  for pair in pairs {
    if pair.left == word { return pair.right }
    if pair.right == word { return pair.left }
  }

  word
}

fn Miscount.apply(self, count: Count) -> Count {
  match self {
    :doubles => count * 2
    :quadruples => count * 4
    :adds_one => count + 1
  }
}

fn Miscount.undo(self, count: Count) -> Count? {
  match self {
    :doubles => if count % 2 == 0 { count / 2 } else { none }
    :quadruples => if count % 4 == 0 { count / 4 } else { none }
    :adds_one => Count.of(count - 1)
  }
}

pub fn Failing.apply(self, phrase: Phrase) -> Phrase {
  match self {
    :swaps(pairs) => Phrase { ..phrase, word: partner(pairs, phrase.word) }
    :miscounts(miscount, words) => {
      count = phrase.count else return phrase
      if words.has(phrase.word) {
        Phrase { ..phrase, count: miscount.apply(count) }
      } else {
        phrase
      }
    }
  }
}

// Returns none if this translator could never have written the phrase, as with an odd number of
// geese from someone who doubles them.
pub fn Failing.undo(self, phrase: Phrase) -> Phrase? {
  match self {
    :swaps(pairs) => Phrase { ..phrase, word: partner(pairs, phrase.word) }
    :miscounts(miscount, words) => {
      count = phrase.count else return phrase
      if words.has(phrase.word) {
        Phrase { ..phrase, count: try miscount.undo(count) }
      } else {
        phrase
      }
    }
  }
}

// How many pairs or words a card has to list.
pub fn Failing.size(self) -> Size {
  match self {
    :swaps(pairs) => pairs.size
    :miscounts(_, words) => words.size
  }
}

// Drops the entries that have none of the wanted words.
pub fn Failing.limited_to(self, is_wanted: fn(Word) -> Bool) -> Failing {
  match self {
    :swaps(pairs) => :swaps(pairs.filter(pair => is_wanted(pair.left) or is_wanted(pair.right)))
    :miscounts(miscount, words) => :miscounts(miscount, words.filter(word => is_wanted(word)))
  }
}

pub proof fn undoing_restores(failing: Failing, original: Phrase) {
  claim failing.undo(failing.apply(original)) == original
}

pub proof fn undoing_invents_nothing(failing: Failing, printed: Phrase) {
  claim if failing.undo(printed) is some(original) { failing.apply(original) == printed }
}

// Two different phrases never come out as the same nonsense.
pub proof fn nothing_is_lost(failing: Failing, one: Phrase, other: Phrase) {
  require one != other
  claim failing.apply(one) != failing.apply(other)
}
