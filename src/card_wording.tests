import random
import ./cookbook
import ./edition
import ./failings { Failing }
import ./lines { Line, word_named }
import ./maker { Grade }
import ./plain_text
import ./proofreader { words_on }
import ./puzzle { Cards, Entry }
import ./puzzle_sheet
import ./samples { Journey, cards_of, journeys, random_card }
import ./translators { Translator }

type Medium = text | sheet

// What a solver reads on a card: its sentence, and the two sides of each pair.
data Reading { sentence: Text, pairs: List<(Text, Text)> }

// Prints a page of six such cards, and reads the first one back.
fn read_card(card: Card, medium: Medium) -> Reading {
  read_card_on(Puzzle { cards: [card, card, card, card, card, card], entries: [] }, card, medium)
}

fn read_card_on(given: Puzzle, card: Card, medium: Medium) -> Reading {
  page = match medium {
    :text => plain_text.puzzle_text(given, 1, :easy)
    :sheet => words_on(puzzle_sheet.draw(given, 1, :easy))
  }

  rows = page.split_text("writes {card.translator.language}\n").list()[1].lines()
  var pairs = List<(Text, Text)>()
  for row in rows[1..] {
    for entry in row.trim().split_text("  ") {
      if entry.trim().cut_text(" ↔ ") is (left, some(right)) { pairs.push(("{left}", "{right}")) }
    }
  }

  Reading { sentence: rows[0].trim(), pairs }
}

test "Agnes speaks of eggs and buttons only when her card swaps them" {
  (number, grade, sentence) = each(
    (92, Grade.easy, "Confuses cooking with sewing."),
    (46, Grade.easy, "Confuses cooking with sewing."),
    (2, Grade.medium, "Confuses eggs with buttons, and cooking with sewing."),
  )
  page = plain_text.puzzle_text(edition.make(number, grade).puzzle, number, grade)
  expect page.contains("A: Agnes Ploom, who writes Hemmish\n   {sentence}\n")
}

test "Lotte doesn't speak of anything hollow when a piccolo or a bagpipe could get past her" {
  (number, grade, sentence) = each(
    (67, Grade.easy, "Adds one, for luck, to the number of just these hollow things."),
    (131, Grade.easy, "Adds one, for luck, to the number of just these hollow things."),
    (859, Grade.medium, "Adds one, for luck, to the number of just these hollow things."),
    (9, Grade.easy, "Adds one, for luck, to the number of just these hollow things."),
    (17, Grade.easy, "Adds one, for luck, to the number of anything hollow."),
  )
  page = plain_text.puzzle_text(edition.make(number, grade).puzzle, number, grade)
  expect page.contains("L: Lotte Moor, who writes Extravian\n   {sentence}\n")
}

fn words_named_in(clause: Str) -> List<Word> {
  spaced = " {clause.lower_ascii().replace(".", "")} "
  Word.all.filter(
    word => spaced.contains(" {word.text()} ") or spaced.contains(" {word.plural()} ")
  )
}

test "two words of a kind that a card's sentence names together are a pair on that card" {
  (translator, medium) = (each(Translator.all), each(Medium.all))
  var rng = random.new(1)
  for _ in 0..30 {
    reading = read_card(random_card(translator, edit rng), medium)
    for clause in reading.sentence.split(',') {
      named = words_named_in(clause)
      for at, one in named {
        for other in named[..at].filter(word => word.kind == one.kind) {
          expect reading.pairs.has((one.text(), other.text()))
            or reading.pairs.has((other.text(), one.text()))
        }
      }
    }
  }
}

// The words that could be handed to this translator, in any puzzle and any order.
fn words_that_reach(translator: Translator) -> Set<Word> {
  phrases = cookbook.recipes.flat_map(recipe => recipe.lines()).flat_map(line => line.phrases)
  var found = Set<Word>()
  for start in Set.of(phrases) {
    for journey in journeys(start) {
      if journey.hands.size == 6 or journey.hands.has(translator) { continue }
      _ = found.add(journey.end.word)
    }
  }

  found
}

// These have a marked word in them, but don't say that it's mistaken for anything. That was judged
// by hand, and any other use of a marked word counts as naming a swap.
const figures_of_speech: List<Text> = [
  "kitchen work",
  "good manners",
  "through the wall",
  "anything that pours",
  "Adds one",
]

test "a sentence names a word that could reach its translator only as part of a swap on the card" {
  (translator, medium) = (each(Translator.all), each(Medium.all))
  within_reach = words_that_reach(translator)
  var rng = random.new(4)
  for _ in 0..30 {
    reading = read_card(random_card(translator, edit rng), medium)
    var said = reading.sentence.replace(",", "")
    for figure in figures_of_speech { said = said.replace(figure, "") }
    named = words_named_in(said)
    listed = reading.pairs
      .map(((left, right)) => [word_named(left), word_named(right)])
      .filter(pair => pair.all(word => named.has(word)))
    for word in named {
      expect not within_reach.has(word) or listed.any(pair => pair.has(word))
    }
  }
}

// Everything that could have a number, as a solver would class it. This isn't taken from the
// translators' lists, since it's there to show what they leave out.
const classes: List<(Text, Text)> = [
  (
    "hollow",
    """
      bagpipe banjo barrel bell boat boot bowl bucket castanet chalice crown cup drum flagon flute
      goblet hat mitten pan piccolo pot slipper sock thimble yacht
      """,
  ),
  (
    "wings",
    """
      albatross angel bat beetle butterfly canary duck eagle finch goose gull hawk hen linnet moth owl
      parrot peacock pelican penguin pigeon rooster swan wren
      """,
  ),
  ("legs", "bear bull donkey goat horse kitten lion moose pig pup unicorn wolf"),
  (
    "none of those",
    """
      apple button cannonball carrot century cymbal door egg gong hour imp inch instant league lemon
      mile minute moon needle oar onion opera pear pearl plate plum porpoise porthole potato spoon sun
      towel truck wall walnut waltz wig
      """,
  ),
]

// Whether a solver would take this sentence to cover the word, whatever the card goes on to list.
fn sweeps_up(said: Str, word: Word) -> Bool {
  (class, _) = classes.first_where(((_, members)) => members.words().has(word.name))
    else panic("a word that can have a number isn't in classes")
  (said.contains("anything") or said.contains("whatever")) and said.contains(class)
}

// Cards that take the phrase on its journey, and leave the sixth seat for one more.
fn cards_for(start: Phrase, journey: Journey, last: Card) -> Cards {
  var cards = cards_of(["", "", "", "", "", ""]), phrase = start
  for seat, translator in journey.hands {
    failing = translator.failing().limited_to(word => word == phrase.word)
    phrase = failing.apply(phrase)
    cards[seat] = Card { translator, failing }
  }

  cards[5] = last
  cards
}

// Unlike a swap, a miscount can be worked out from its sentence alone, so a solver may never look
// at the list.
test "whoever is said to miscount anything of a class miscounts all of it that could reach them" {
  set_time_limit(120s)
  (translator, medium) = (each(Translator.all), each(Medium.all))
  if translator.failing() is :swaps(_) { return }
  phrases = cookbook.recipes.flat_map(recipe => recipe.lines()).flat_map(line => line.phrases)
  for start in Set.of(phrases.filter(phrase => phrase.count is not none)) {
    original = Line { wording: ["", "."], phrases: [start] }
    for journey in journeys(start) {
      if journey.hands.size == 6 or journey.hands.has(translator) { continue }
      failing = translator.failing().limited_to(word => word == journey.end.word)
      card = Card { translator, failing }
      cards = cards_for(start, journey, card)
      is_miscounted = failing.apply(journey.end) != journey.end

      // The solver meets the word on the way home, or by trying a remembered line in a wrong order.
      for entry in [
        Entry {
          printed: puzzle.garble_line(cards, [0, 1, 2, 3, 4, 5], original),
          remembered: none,
        },
        Entry {
          printed: puzzle.garble_line(cards, [5, 4, 3, 2, 1, 0], original),
          remembered: original,
        },
      ] {
        said = read_card_on(Puzzle { cards, entries: [entry] }, card, medium).sentence
        expect is_miscounted or not sweeps_up(said, journey.end.word)
      }
    }
  }
}

test "a card's pairs are printed the same, whichever way round and in whatever order it holds them" {
  (translator, medium) = (each(Translator.all), each(Medium.all))
  var rng = random.new(2)
  for _ in 0..30 {
    card = random_card(translator, edit rng)
    :swaps(swaps) = card.failing else return
    var jumbled = List<Pair>()
    for pair in rng.sample(swaps, swaps.size) {
      jumbled.push(if rng.chance(0.5) { Pair { left: pair.right, right: pair.left } } else { pair })
    }

    expect read_card(Card { translator, failing: :swaps(jumbled) }, medium)
      == read_card(card, medium)
  }
}

// Letter by letter, with a space before any letter, and a word before a longer one that it starts.
fn is_earlier(one: Str, other: Str) -> Bool {
  alphabet = " abcdefghijklmnopqrstuvwxyz"
  for at in 0..min(one.size, other.size) {
    if one[at] == other[at] { continue }
    return (alphabet.find(one[at]) else panic("not a letter"))
      < (alphabet.find(other[at]) else panic("not a letter"))
  }

  one.size < other.size
}

test "a card lists just its own swaps, alphabetically within each pair and by their left sides" {
  (translator, medium) = (each(Translator.all), each(Medium.all))
  var rng = random.new(3)
  for _ in 0..30 {
    card = random_card(translator, edit rng)
    :swaps(swaps) = card.failing else return
    pairs = read_card(card, medium).pairs
    expect pairs.size == swaps.size
    for at, (left, right) in pairs {
      expect swaps.any(pair => pair.has(word_named(left)) and pair.has(word_named(right)))
      expect is_earlier(left, right)
      if at > 0 { expect is_earlier(pairs[at - 1].0, left) }
    }
  }
}

test "articles count, a space comes before a letter, and a word before a longer one" {
  failing = Failing.swaps(
    translators.pairs(
      "excuse/accuse drum_on/row the_queen/a_peasant pot/drum potato/pan sandpaper/sand"
    )
  )
  expect entries(Card { translator: :greta, failing }) == [
    "a peasant ↔ the queen",
    "accuse ↔ excuse",
    "drum ↔ pot",
    "drum on ↔ row",
    "pan ↔ potato",
    "sand ↔ sandpaper",
  ]
}
