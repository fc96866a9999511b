// Plays the printed puzzle as a stranger would. This model reads nothing but the text, and shares
// only the spelling of plurals with the program.
import ./words { Word }

// A word in the singular, and its number, which is 0 if it has none.
data Item { word: Text, count: Int }

// A card's entries, each as its three parts, such as ("egg", "↔", "goose") or ("hen", "×", "2").
data Person { name: Text, entries: List<(Text, Text, Text)> }

data Page {
  people: List<Person>,
  printed: List<Text>,
  clues: List<(Item, Item)>,
  clue_lines: List<Int>,  // The number of the line that each clue is in.
}

const number_words: List<Text> = """
  one two three four five six seven eight nine ten eleven twelve thirteen fourteen fifteen sixteen
  seventeen eighteen nineteen twenty thirty forty fifty sixty seventy eighty ninety
  """.words()
  .map(word => "{word}")

fn read_number(text: Str) -> Int? {
  if text.to_int() is some(digits) { return digits }
  var total = 0
  for part in text.split('-') {
    at = try number_words.find(part)
    total += if at < 20 { at + 1 } else { (at - 17) * 10 }
  }

  total
}

fn singular(plural: Str) -> Text {
  (Word.all.first_where(word => word.plural() == plural) else panic("not a plural")).text()
}

fn read_items(line: Str) -> List<Item> {
  line.lower_ascii().split('[').list()[1..].map(stretch => {
    marked = stretch.cut(']').0
    if marked.cut(' ') is (number, some(thing)) and read_number(number) is some(count) {
      return Item { word: if count == 1 { "{thing}" } else { singular(thing) }, count }
    }

    Item { word: marked, count: 0 }
  })
}

fn section(text: Str, heading: Str) -> List<Str> {
  rest = text.cut_text("\n{heading}").1 else panic("a heading is missing")
  copy rest.cut_text("\n\n").0.lines()[1..]
}

fn read_page(text: Str) -> Page {
  var page = Page { people: [], printed: [], clues: [], clue_lines: [] }
  for row in section(text, "THE TRANSLATORS") {
    if row[1] == ':' {
      page.people.push(Person { name: row[3..].cut(' ').0, entries: [] })
    }

    if not row.starts_with("     ") { continue }
    for entry in row.split_text("  ") {
      for sign in ["↔", "×", "+"] {
        (left, some(right)) = entry.cut_text(sign) else continue
        word: Text = if sign == "↔" { "{left.trim()}" } else { singular(left.trim()) }
        page.people[page.people.size - 1].entries.push((word, "{sign}", "{right.trim()}"))
      }
    }
  }

  for row in section(text, "IN THE NEWSPAPER") {
    if not row.contains("The family remembers") {
      page.printed.push(row)
      continue
    }

    nonsense = read_items(page.printed[page.printed.size - 1])
    for at, item in read_items(row) {
      page.clues.push((item, nonsense[at]))
      page.clue_lines.push(page.printed.size)
    }
  }

  page
}

fn Person.translate(self, item: Item) -> Item {
  for (word, sign, other) in @entries {
    if sign == "↔" and item.word == other { return Item { ..item, word } }
    if item.word != word { continue }
    if sign == "↔" { return Item { ..item, word: other } }
    amount = other.to_int() else panic("not a number")
    if item.count > 0 {
      return Item {
        ..item,
        count: if sign == "×" { item.count * amount } else { item.count + amount },
      }
    }
  }

  item
}

// What becomes of an item, and who changes it on the way.
fn Page.follow(self, order: [Int], start: Item) -> (Item, List<Int>) {
  var item = start, hands = List<Int>()
  for who in order {
    next = @people[who].translate(item)
    if next != item { hands.push(who) }
    item = next
  }

  (item, hands)
}

fn every_order() -> List<List<Int>> {
  var orders: List<List<Int>> = [[]]
  for _ in 0..6 {
    orders = orders.flat_map(
      start => [0, 1, 2, 3, 4, 5].filter(who => not start.has(who)).map(who => start + [who])
    )
  }

  orders
}

// The pairs of people whom all of these orders put the same way round.
fn agreed(orders: [List<Int>]) -> Set<(Int, Int)> {
  var pairs = Set<(Int, Int)>()
  for a in 0..6 {
    for b in 0..6 {
      if orders.all(order => (order.find(a) else 6) < (order.find(b) else 6)) {
        _ = pairs.add((a, b))
      }
    }
  }

  pairs
}

// Takes all that one clue at a time can say about who came before whom, round after round.
fn Page.rounds_needed(self) -> Int? {
  var possible = every_order(), rounds = 0
  while possible.size > 1 {
    var known = Set<(Int, Int)>()
    for (original, printed) in @clues {
      known.add_all(agreed(possible.filter(order => @follow(order, original).0 == printed)))
    }

    left = possible.filter(
      order => known.all(((a, b)) => (order.find(a) else 6) < (order.find(b) else 6))
    )
    if left.size == possible.size { return none }
    possible = left
    rounds += 1
  }

  rounds
}

test "a stranger finds one order from the page, in the grade's rounds, and it's the answer's" {
  set_time_limit(120s)
  (number, (grade, rounds)) =
    (each(1..=25), each((Grade.easy, 1), (Grade.medium, 2), (Grade.hard, 3)))
  made = edition.make(number, grade)
  page = read_page(puzzle_text(made.puzzle, number, grade))
  answer = answer_text(made)
  orders = every_order()

  fitting = orders.filter(order => page.clues.all(clue => page.follow(order, clue.0).0 == clue.1))
  expect fitting.size == 1
  expect section(answer, "THE ORDER")[0] == fitting[0].map(who => page.people[who].name).join(", ")
  expect page.rounds_needed() == rounds

  // The page promises that at most three people could touch a remembered word.
  for (original, _) in page.clues {
    expect Set.of(orders.flat_map(order => page.follow(order, original).1)).size <= 3
  }

  // No word of the note is given away, and one at least has been through two people's hands.
  trails = read_items(marked(made.recipe.lines()[8])).map(item => page.follow(fitting[0], item).1)
  expect trails.all(hands => hands.size >= 1) and trails.any(hands => hands.size >= 2)

  // Everyone gets something wrong.
  items = made.recipe.lines().flat_map(line => read_items(marked(line)))
  expect Set.of(items.flat_map(item => page.follow(fitting[0], item).1)).size == 6

  // The answer's recipe is the one that this order turns into the newspaper's.
  for at, original in made.recipe.lines() {
    expect section(answer, "GRANDMOTHER")[at] == "{at + 1}. {original.text()}"
    expect read_items(marked(original)).map(item => page.follow(fitting[0], item).0)
      == read_items(page.printed[at])
  }
}

// One paragraph of the answer's reasoning. A fact is a row of two people, the earlier one first.
data Argument {
  line: Int,
  clue: (Item, Item),
  suspects: List<Int>,
  ways: List<List<Int>>,
  premises: List<List<Int>>,
  conclusions: List<List<Int>>,
}

fn read_item(text: Str) -> Item { read_items("[{text}]")[0] }

// Takes the words up to `end` off the front of the text.
fn read_until(edit text: Text, end: Str) -> Text {
  (before, some(after)) = text.cut_text(end) else panic("a sentence has other words")
  words = "{before}"
  text = "{after}"
  words
}

// Reads "A, B and C", "AB or BA" or "A is before B and C is before D" as rows of people.
fn Page.read_rows(self, series: Str) -> List<List<Int>> {
  rows = series.replace(" is before ", "").replace(" and ", ", ").replace(" or ", ", ")
  rows.split_text(", ").map(row => row.bytes.map(initial => {
    @people.find_where(person => person.name[0] == initial) else panic("nobody has that initial")
  }))
}

// Every word has to be accounted for, so that no sentence goes unchecked.
fn Page.read_argument(self, paragraph: Str) -> Argument {
  var rest = "{paragraph}"
  expect read_until(edit rest, "In line ") == ""
  line = read_until(edit rest, ", “").to_int() else panic("not a line's number")
  original = read_item(read_until(edit rest, "” "))
  outcome = read_until(edit rest, ". Only ")
  printed = if outcome == "came out unchanged" {
    original
  } else {
    read_item(outcome.trim_prefix("became “").trim_suffix("”"))
  }

  suspects = @read_rows(read_until(edit rest, " could touch it, and it only works as "))
  ways = @read_rows(read_until(edit rest, ". "))
  var premises = List<List<Int>>()
  if rest.starts_with("By now") {
    expect read_until(edit rest, "By now we know that ") == ""
    premises = @read_rows(read_until(edit rest, ". "))
  }

  expect read_until(edit rest, "So ") == ""
  conclusions = @read_rows(read_until(edit rest, "."))
  expect rest == "" and (premises + conclusions).all(fact => fact.size == 2)
  Argument {
    line,
    clue: (original, printed),
    suspects: suspects.flat_map(row => row),
    ways,
    premises,
    conclusions,
  }
}

fn Page.read_reasoning(self, answer: Str) -> List<Argument> {
  flowing = section(answer, "HOW TO FIND IT").join("\n").replace("\n  ", " ")
  flowing.lines().map(paragraph => @read_argument(paragraph.trim_prefix("- ")))
}

fn obeys(order: [Int], facts: [List<Int>]) -> Bool {
  facts.all(fact => order.filter(who => fact.has(who)) == fact)
}

// The orders that these arguments' conclusions leave open.
fn left_by(arguments: [Argument]) -> List<List<Int>> {
  facts = arguments.flat_map(argument => argument.conclusions)
  every_order().filter(order => obeys(order, facts))
}

type Flaw =
  | not_on_the_page
  | wrong_suspects
  | wrong_ways
  | premise_not_yet_shown
  | does_not_follow
  | order_left_open

// Tries each sentence on all 720 orders, and returns the first thing that's wrong.
fn Page.flaw_in(self, reasoning: [Argument]) -> Flaw? {
  orders = every_order()
  for at, said in reasoning {
    if not any i in 0..@clues.size { @clues[i] == said.clue and @clue_lines[i] == said.line } {
      return :not_on_the_page
    }

    (original, printed) = said.clue
    hands = Set.of(orders.flat_map(order => @follow(order, original).1))
    if said.suspects.sorted() != hands.keys().sorted() or hands.size > 3 { return :wrong_suspects }

    working = orders.filter(order => @follow(order, original).0 == printed)
    ways = Set.of(working.map(order => order.filter(who => hands.has(who))))
    if said.ways.sorted() != ways.keys().sorted() { return :wrong_ways }

    if not left_by(reasoning[..at]).all(order => obeys(order, said.premises)) {
      return :premise_not_yet_shown
    }

    if working.any(order => obeys(order, said.premises) and not obeys(order, said.conclusions)) {
      return :does_not_follow
    }
  }

  if left_by(reasoning).size != 1 { return :order_left_open }
  none
}

// How many of these arguments have to build on one another before one order is left.
fn chain_length(reasoning: [Argument]) -> Int {
  var possible = every_order()
  for length in 1..=reasoning.size {
    possible = left_by(reasoning.filter(said => possible.all(order => obeys(order, said.premises))))
    if possible.size == 1 { return length }
  }

  panic("the reasoning leaves the order open")
}

// What the answer should say of a word of the note: each thing that it was, and who changed that.
fn Page.way_home(self, order: [Int], original: Item) -> List<(Item, Text)> {
  var item = original, changes = List<(Item, Text)>()
  for who in @follow(order, original).1 {
    changes.push((item, "{@people[who].name[..1]}"))
    item = @people[who].translate(item)
  }

  changes.push((item, ""))
  changes.reversed()
}

fn read_trail(trail: Str) -> List<(Item, Text)> {
  trail.split_text(" → ").map(stop => {
    (phrase, initial) = stop.trim_suffix(")").cut_text(" (")
    (read_item(phrase), "{initial else ""}")
  })
}

test "each sentence of the answer is true of the page, and they lead in turn to the order" {
  set_time_limit(120s)
  (number, (grade, rounds)) =
    (each(26..=50), each((Grade.easy, 1), (Grade.medium, 2), (Grade.hard, 3)))
  made = edition.make(number, grade)
  page = read_page(puzzle_text(made.puzzle, number, grade))
  answer = answer_text(made)
  reasoning = page.read_reasoning(answer)
  expect page.flaw_in(reasoning) is none
  expect chain_length(reasoning) == rounds

  order = left_by(reasoning)[0]
  expect section(answer, "THE ORDER")[0] == order.map(who => page.people[who].name).join(", ")
  expect section(answer, "WALKING THE NOTE HOME").map(trail => read_trail(trail))
    == read_items(marked(made.recipe.lines()[8])).map(item => page.way_home(order, item))
}

test "a word that came out unchanged is a clue like any other" {
  made = edition.make(75, :medium)
  page = read_page(puzzle_text(made.puzzle, made.number, made.grade))
  reasoning = page.read_reasoning(answer_text(made))
  expect reasoning.any(said => said.clue.0 == said.clue.1)
  expect page.flaw_in(reasoning) is none
}

test "the stranger notices each kind of flaw in an answer" {
  made = edition.make(1, :hard)
  page = read_page(puzzle_text(made.puzzle, 1, :hard))
  (right, wrong, flaw) = each(
    ("In line 3", "In line 2", Flaw.not_on_the_page),
    ("“two penguins”", "“three penguins”", Flaw.not_on_the_page),
    ("Only F, G and J", "Only F and G", Flaw.wrong_suspects),
    ("FGJ or FJG", "FGJ", Flaw.wrong_ways),
    ("FGJ or FJG", "FGJ, FJG or JFG", Flaw.wrong_ways),
    ("we know that B is before J", "we know that I is before J", Flaw.premise_not_yet_shown),
    ("By now we know that B is before J. ", "", Flaw.does_not_follow),
    ("So B is before A", "So B is before J", Flaw.does_not_follow),
  )
  answer = answer_text(made)
  expect page.flaw_in(page.read_reasoning(answer.replace(right, wrong))) == flaw
  expect page.flaw_in(page.read_reasoning(answer)[..6]) == :order_left_open
}
