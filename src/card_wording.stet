// All that a card says of its translator's failing: a sentence, and a list of entries.
import ./failings { Pair }
import ./lines { Phrase }
import ./pencil
import ./puzzle { Card, Puzzle }
import ./words { Word }

// A sentence mustn't promise a change that this puzzle's card leaves out.
pub fn sentence(given: Puzzle, card: Card) -> Str {
  match card.translator {
    :agnes if swaps_eggs_with_buttons(card) =>
      "Confuses eggs with buttons, and cooking with sewing."
    :agnes => "Confuses cooking with sewing."
    :bertil => "Turns anything round into a bird, and birds into round things."
    :cosima => "Doubles the number of whatever has wings."
    :dorian => "Cannot tell kitchen work from good manners."
    :edda => "Listens through the wall, and writes down something that rhymes."
    :fergus => "Has been at sea so long that he mixes it up with the land."
    :greta => "Says the opposite, with great confidence."
    :hollis => "Mistakes anything that pours for the weather, and the reverse."
    :ivo => "Cannot tell cooking from music."
    :juniper => "Promotes whatever is humble, and humbles whatever is grand."
    :kasimir => "Takes anything with a handle for a farm animal, and the reverse."
    :lotte if lotte_could_miss_a_hollow_thing(given) =>
      "Adds one, for luck, to the number of just these hollow things."
    :lotte => "Adds one, for luck, to the number of anything hollow."
    :milo => "Counts legs, so he multiplies whatever has four of them by four."
  }
}

fn swaps_eggs_with_buttons(card: Card) -> Bool {
  card.failing.apply(Phrase { word: :egg }).word is :button
}

// These are hollow and can have a number, but aren't on her list. Adding them to it would renumber
// the puzzles.
const overlooked_by_lotte: List<Word> = [:bagpipe, :banjo, :castanet, :crown, :piccolo]

fn lotte_could_miss_a_hollow_thing(given: Puzzle) -> Bool {
  pencil.counted_words(given).any(word => overlooked_by_lotte.has(word))
}

// A pair's words in alphabetical order. As the pair holds them, the left one tends to be nearer to
// what Grandmother wrote, which would give her note away.
fn sides(pair: Pair) -> (Text, Text) {
  (one, other) = (pair.left.text(), pair.right.text())
  if one < other { (one, other) } else { (other, one) }
}

// What a card lists: pairs such as "egg ↔ goose", or the words whose number changes.
pub fn entries(card: Card) -> List<Text> {
  match card.failing {
    :swaps(pairs) =>
      pairs.map(pair => sides(pair)).sorted().map(((left, right)) => "{left} ↔ {right}")
    :miscounts(miscount, words) => {
      sum = match miscount {
        :doubles => "× 2"
        :quadruples => "× 4"
        :adds_one => "+ 1"
      }

      words.sorted_by(word => word.name).map(word => "{word.plural()} {sum}")
    }
  }
}
