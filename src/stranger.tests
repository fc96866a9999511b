// A second solver, which plays the printed puzzle as a stranger would, and then checks the printed
// answer. It reads nothing but the text, and shares only the spelling of plurals with the program.
import ./words { Word }

// A word in the singular, and its number, which is 0 if it has none.
pub data Item { word: Text, count: Int }

// A card's entries, each as its three parts, such as ("egg", "↔", "goose") or ("hen", "×", "2").
pub data Person { name: Text, entries: List<(Text, Text, Text)> }

pub data Page {
  people: List<Person>,
  printed: List<Text>,
  clues: List<(Item, Item)>,
  clue_lines: List<Int>,  // The number of the line that each clue is in.
}

const number_words: List<Text> = """
  one two three four five six seven eight nine ten eleven twelve thirteen fourteen fifteen sixteen
  seventeen eighteen nineteen twenty thirty forty fifty sixty seventy eighty ninety
  """.words()
  .map(word => "{word}")

fn read_number(text: Str) -> Int? {
  if text.to_int() is some(digits) { return digits }
  var total = 0
  for part in text.split('-') {
    at = try number_words.find(part)
    total += if at < 20 { at + 1 } else { (at - 17) * 10 }
  }

  total
}

fn singular(plural: Str) -> Text {
  (Word.all.first_where(word => word.plural() == plural) else panic("not a plural")).text()
}

pub fn read_items(line: Str) -> List<Item> {
  line.lower_ascii().split('[').list()[1..].map(stretch => {
    marked = stretch.cut(']').0
    if marked.cut(' ') is (number, some(thing)) and read_number(number) is some(count) {
      return Item { word: if count == 1 { "{thing}" } else { singular(thing) }, count }
    }

    Item { word: marked, count: 0 }
  })
}

pub fn section(text: Str, heading: Str) -> List<Str> {
  rest = text.cut_text("\n{heading}").1 else panic("a heading is missing")
  copy rest.cut_text("\n\n").0.lines()[1..]
}

pub fn read_page(text: Str) -> Page {
  var page = Page { people: [], printed: [], clues: [], clue_lines: [] }
  for row in section(text, "THE TRANSLATORS") {
    if row[1] == ':' {
      page.people.push(Person { name: row[3..].cut(' ').0, entries: [] })
    }

    if not row.starts_with("     ") { continue }
    for entry in row.split_text("  ") {
      for sign in ["↔", "×", "+"] {
        (left, some(right)) = entry.cut_text(sign) else continue
        word: Text = if sign == "↔" { "{left.trim()}" } else { singular(left.trim()) }
        page.people[page.people.size - 1].entries.push((word, "{sign}", "{right.trim()}"))
      }
    }
  }

  for row in section(text, "IN THE NEWSPAPER") {
    if not row.contains("The family remembers") {
      page.printed.push(row)
      continue
    }

    nonsense = read_items(page.printed[page.printed.size - 1])
    for at, item in read_items(row) {
      page.clues.push((item, nonsense[at]))
      page.clue_lines.push(page.printed.size)
    }
  }

  page
}

fn Person.translate(self, item: Item) -> Item {
  for (word, sign, other) in @entries {
    if sign == "↔" and item.word == other { return Item { ..item, word } }
    if item.word != word { continue }
    if sign == "↔" { return Item { ..item, word: other } }
    amount = other.to_int() else panic("not a number")
    if item.count > 0 {
      return Item {
        ..item,
        count: if sign == "×" { item.count * amount } else { item.count + amount },
      }
    }
  }

  item
}

// What becomes of an item, and who changes it on the way.
pub fn Page.follow(self, order: [Int], start: Item) -> (Item, List<Int>) {
  var item = start, hands = List<Int>()
  for who in order {
    next = @people[who].translate(item)
    if next != item { hands.push(who) }
    item = next
  }

  (item, hands)
}

pub fn every_order() -> List<List<Int>> {
  var orders: List<List<Int>> = [[]]
  for _ in 0..6 {
    orders = orders.flat_map(
      start => [0, 1, 2, 3, 4, 5].filter(who => not start.has(who)).map(who => start + [who])
    )
  }

  orders
}

// The pairs of people whom all of these orders put the same way round.
fn agreed(orders: [List<Int>]) -> Set<(Int, Int)> {
  var pairs = Set<(Int, Int)>()
  for a in 0..6 {
    for b in 0..6 {
      if orders.all(order => (order.find(a) else 6) < (order.find(b) else 6)) {
        _ = pairs.add((a, b))
      }
    }
  }

  pairs
}

// Takes all that one clue at a time can say about who came before whom, round after round.
pub fn Page.rounds_needed(self) -> Int? {
  var possible = every_order(), rounds = 0
  while possible.size > 1 {
    var known = Set<(Int, Int)>()
    for (original, printed) in @clues {
      known.add_all(agreed(possible.filter(order => @follow(order, original).0 == printed)))
    }

    left = possible.filter(
      order => known.all(((a, b)) => (order.find(a) else 6) < (order.find(b) else 6))
    )
    if left.size == possible.size { return none }
    possible = left
    rounds += 1
  }

  rounds
}

// One paragraph of the answer's reasoning. A fact is a row of two people, the earlier one first.
pub data Argument {
  line: Int,
  clue: (Item, Item),
  suspects: List<Int>,
  ways: List<List<Int>>,
  premises: List<List<Int>>,
  conclusions: List<List<Int>>,
}

fn read_item(text: Str) -> Item { read_items("[{text}]")[0] }

// Takes the words up to `end` off the front of the text.
fn read_until(edit text: Text, end: Str) -> Text {
  (before, some(after)) = text.cut_text(end) else panic("a sentence has other words")
  words = "{before}"
  text = "{after}"
  words
}

// Reads "A, B and C", "AB or BA" or "A is before B and C is before D" as rows of people.
fn Page.read_rows(self, series: Str) -> List<List<Int>> {
  rows = series.replace(" is before ", "").replace(" and ", ", ").replace(" or ", ", ")
  rows.split_text(", ").map(row => row.bytes.map(initial => {
    @people.find_where(person => person.name[0] == initial) else panic("nobody has that initial")
  }))
}

// Every word has to be accounted for, so that no sentence goes unchecked.
fn Page.read_argument(self, paragraph: Str) -> Argument {
  var rest = "{paragraph}"
  expect read_until(edit rest, "In line ") == ""
  line = read_until(edit rest, ", “").to_int() else panic("not a line's number")
  original = read_item(read_until(edit rest, "” "))
  outcome = read_until(edit rest, ". Only ")
  printed = if outcome == "came out unchanged" {
    original
  } else {
    read_item(outcome.trim_prefix("became “").trim_suffix("”"))
  }

  suspects = @read_rows(read_until(edit rest, " could touch it, and it only works as "))
  ways = @read_rows(read_until(edit rest, ". "))
  var premises = List<List<Int>>()
  if rest.starts_with("By now") {
    expect read_until(edit rest, "By now we know that ") == ""
    premises = @read_rows(read_until(edit rest, ". "))
  }

  expect read_until(edit rest, "So ") == ""
  conclusions = @read_rows(read_until(edit rest, "."))
  expect rest == "" and (premises + conclusions).all(fact => fact.size == 2)
  Argument {
    line,
    clue: (original, printed),
    suspects: suspects.flat_map(row => row),
    ways,
    premises,
    conclusions,
  }
}

pub fn Page.read_reasoning(self, answer: Str) -> List<Argument> {
  flowing = section(answer, "HOW TO FIND IT").join("\n").replace("\n  ", " ")
  flowing.lines().map(paragraph => @read_argument(paragraph.trim_prefix("- ")))
}

fn obeys(order: [Int], facts: [List<Int>]) -> Bool {
  facts.all(fact => order.filter(who => fact.has(who)) == fact)
}

// The orders that these arguments' conclusions leave open.
pub fn left_by(arguments: [Argument]) -> List<List<Int>> {
  facts = arguments.flat_map(argument => argument.conclusions)
  every_order().filter(order => obeys(order, facts))
}

pub type Flaw =
  | not_on_the_page
  | wrong_suspects
  | wrong_ways
  | premise_not_yet_shown
  | does_not_follow
  | order_left_open

// Tries each sentence on all 720 orders, and returns the first thing that's wrong.
pub fn Page.flaw_in(self, reasoning: [Argument]) -> Flaw? {
  orders = every_order()
  for at, said in reasoning {
    if not any i in 0..@clues.size { @clues[i] == said.clue and @clue_lines[i] == said.line } {
      return :not_on_the_page
    }

    (original, printed) = said.clue
    hands = Set.of(orders.flat_map(order => @follow(order, original).1))
    if said.suspects.sorted() != hands.keys().sorted() or hands.size > 3 { return :wrong_suspects }

    working = orders.filter(order => @follow(order, original).0 == printed)
    ways = Set.of(working.map(order => order.filter(who => hands.has(who))))
    if said.ways.sorted() != ways.keys().sorted() { return :wrong_ways }

    if not left_by(reasoning[..at]).all(order => obeys(order, said.premises)) {
      return :premise_not_yet_shown
    }

    if working.any(order => obeys(order, said.premises) and not obeys(order, said.conclusions)) {
      return :does_not_follow
    }
  }

  if left_by(reasoning).size != 1 { return :order_left_open }
  none
}

// How many of these arguments have to build on one another before one order is left.
pub fn chain_length(reasoning: [Argument]) -> Int {
  var possible = every_order()
  for length in 1..=reasoning.size {
    possible = left_by(reasoning.filter(said => possible.all(order => obeys(order, said.premises))))
    if possible.size == 1 { return length }
  }

  panic("the reasoning leaves the order open")
}

// What the answer should say of a word of the note: each thing that it was, and who changed that.
pub fn Page.way_home(self, order: [Int], original: Item) -> List<(Item, Text)> {
  var item = original, changes = List<(Item, Text)>()
  for who in @follow(order, original).1 {
    changes.push((item, "{@people[who].name[..1]}"))
    item = @people[who].translate(item)
  }

  changes.push((item, ""))
  changes.reversed()
}

pub fn read_trail(trail: Str) -> List<(Item, Text)> {
  trail.split_text(" → ").map(stop => {
    (phrase, initial) = stop.trim_suffix(")").cut_text(" (")
    (read_item(phrase), "{initial else ""}")
  })
}
