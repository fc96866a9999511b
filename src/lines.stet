// A line of a recipe: fixed wording around a few phrases, which are all that translators change.
import ./words { Word }

pub type Count = Int where it >= 1

// A word, and how many there are if the line says so, as in "two eggs".
pub data Phrase { word: Word, count: Count? = none }

// The wording goes before, between and after the phrases.
pub data Line { wording: List<Text>, phrases: List<Phrase> } where wording.size == phrases.size + 1

// A stretch of a line as it's printed.
pub data Span { text: Text, is_phrase: Bool }

const small_numbers: List<Text> = [
  "zero", "one", "two", "three", "four", "five", "six", "seven", "eight", "nine", "ten", "eleven",
  "twelve", "thirteen", "fourteen", "fifteen", "sixteen", "seventeen", "eighteen", "nineteen",
]

const tens: List<Text> = [
  "twenty", "thirty", "forty", "fifty", "sixty", "seventy", "eighty", "ninety",
]

fn spell(count: Count) -> Text {
  if count < 20 { return small_numbers[count] }
  if count >= 100 { return "{count}" }
  ten = tens[count / 10 - 2]
  if count % 10 == 0 { ten } else { "{ten}-{small_numbers[count % 10]}" }
}

pub fn Phrase.text(self) -> Text {
  count = @count else return @word.text()
  "{spell(count)} {if count == 1 { @word.text() } else { @word.plural() }}"
}

// Reads a phrase of this program's own recipes, such as "fold in" or "2 egg".
pub fn phrase(source: Str) -> Phrase {
  if source.cut(' ') is (digits, some(name)) and digits.to_int() is some(count) {
    return Phrase { word: word_named(name), count: Count.of(count) else panic("a count below 1") }
  }

  Phrase { word: word_named(source) }
}

pub fn word_named(name: Str) -> Word {
  Word.from_name(name.replace(" ", "_")) else panic("a word that isn't in Word")
}

// Reads a line of this program's own recipes, such as "[fold in] [2 egg].".
pub fn line(source: Str) -> Line {
  var wording = List<Text>(), phrases = List<Phrase>()
  for stretch in source.split('[') {
    if stretch.cut(']') is (inside, some(after)) {
      phrases.push(phrase(inside))
      wording.push(after)
    } else {
      wording.push(stretch)
    }
  }

  Line { wording, phrases }
}

pub fn Line.spans(self) -> List<Span> {
  var spans = List<Span>()
  for at, wording in @wording {
    if not wording.is_empty() { spans.push(Span { text: wording, is_phrase: false }) }
    if @phrases.get(at) is some(next) {
      text = if spans.is_empty() { capitalized(next.text()) } else { next.text() }
      spans.push(Span { text, is_phrase: true })
    }
  }

  spans
}

pub fn Line.text(self) -> Text { @spans().map(span => span.text).join("") }

pub fn capitalized(text: Str) -> Text { text[..1].upper_ascii() + text[1..] }

expect line("[fold in] [2 egg].").text() == "Fold in two eggs."
expect line("Always [peel] [1 potato] for [me].").text() == "Always peel one potato for me."
expect line("[preheat] the [oven].").phrases == [Phrase { word: :preheat }, Phrase { word: :oven }]

expect [19, 20, 41, 99, 100].map(n => spell(n)).join(" ")
  == "nineteen twenty forty-one ninety-nine 100"
