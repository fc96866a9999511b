// Plays the printed puzzle as a stranger would. This model reads nothing but the text, and shares
// only the spelling of plurals with the program.
import ./words { Word }

// A word in the singular, and its number, which is 0 if it has none.
data Item { word: Text, count: Int }

// A card's entries, each as its three parts, such as ("egg", "↔", "goose") or ("hen", "×", "2").
data Person { name: Text, entries: List<(Text, Text, Text)> }

data Page { people: List<Person>, printed: List<Text>, clues: List<(Item, Item)> }

const number_words: List<Text> = """
  one two three four five six seven eight nine ten eleven twelve thirteen fourteen fifteen sixteen
  seventeen eighteen nineteen twenty thirty forty fifty sixty seventy eighty ninety
  """.words()
  .map(word => "{word}")

fn read_number(text: Str) -> Int? {
  if text.to_int() is some(digits) { return digits }
  var total = 0
  for part in text.split('-') {
    at = try number_words.find(part)
    total += if at < 20 { at + 1 } else { (at - 17) * 10 }
  }

  total
}

fn singular(plural: Str) -> Text {
  (Word.all.first_where(word => word.plural() == plural) else panic("not a plural")).text()
}

fn read_items(line: Str) -> List<Item> {
  line.lower_ascii().split('[').list()[1..].map(stretch => {
    marked = stretch.cut(']').0
    if marked.cut(' ') is (number, some(thing)) and read_number(number) is some(count) {
      return Item { word: if count == 1 { "{thing}" } else { singular(thing) }, count }
    }

    Item { word: marked, count: 0 }
  })
}

fn section(text: Str, heading: Str) -> List<Str> {
  rest = text.cut_text("\n{heading}").1 else panic("a heading is missing")
  copy rest.cut_text("\n\n").0.lines()[1..]
}

fn read_page(text: Str) -> Page {
  var page = Page { people: [], printed: [], clues: [] }
  for row in section(text, "THE TRANSLATORS") {
    if row[1] == ':' {
      page.people.push(Person { name: row[3..].cut(' ').0, entries: [] })
    }

    if not row.starts_with("     ") { continue }
    for entry in row.split_text("  ") {
      for sign in ["↔", "×", "+"] {
        (left, some(right)) = entry.cut_text(sign) else continue
        word: Text = if sign == "↔" { "{left.trim()}" } else { singular(left.trim()) }
        page.people[page.people.size - 1].entries.push((word, "{sign}", "{right.trim()}"))
      }
    }
  }

  for row in section(text, "IN THE NEWSPAPER") {
    if not row.contains("The family remembers") {
      page.printed.push(row)
      continue
    }

    nonsense = read_items(page.printed[page.printed.size - 1])
    for at, item in read_items(row) { page.clues.push((item, nonsense[at])) }
  }

  page
}

fn Person.translate(self, item: Item) -> Item {
  for (word, sign, other) in @entries {
    if sign == "↔" and item.word == other { return Item { ..item, word } }
    if item.word != word { continue }
    if sign == "↔" { return Item { ..item, word: other } }
    amount = other.to_int() else panic("not a number")
    if item.count > 0 {
      return Item {
        ..item,
        count: if sign == "×" { item.count * amount } else { item.count + amount },
      }
    }
  }

  item
}

// What becomes of an item, and who changes it on the way.
fn Page.follow(self, order: [Int], start: Item) -> (Item, List<Int>) {
  var item = start, hands = List<Int>()
  for who in order {
    next = @people[who].translate(item)
    if next != item { hands.push(who) }
    item = next
  }

  (item, hands)
}

fn every_order() -> List<List<Int>> {
  var orders: List<List<Int>> = [[]]
  for _ in 0..6 {
    orders = orders.flat_map(
      start => [0, 1, 2, 3, 4, 5].filter(who => not start.has(who)).map(who => start + [who])
    )
  }

  orders
}

// The pairs of people whom all of these orders put the same way round.
fn agreed(orders: [List<Int>]) -> Set<(Int, Int)> {
  var pairs = Set<(Int, Int)>()
  for a in 0..6 {
    for b in 0..6 {
      if orders.all(order => (order.find(a) else 6) < (order.find(b) else 6)) {
        _ = pairs.add((a, b))
      }
    }
  }

  pairs
}

// Takes all that one clue at a time can say about who came before whom, round after round.
fn Page.rounds_needed(self) -> Int? {
  var possible = every_order(), rounds = 0
  while possible.size > 1 {
    var known = Set<(Int, Int)>()
    for (original, printed) in @clues {
      known.add_all(agreed(possible.filter(order => @follow(order, original).0 == printed)))
    }

    left = possible.filter(
      order => known.all(((a, b)) => (order.find(a) else 6) < (order.find(b) else 6))
    )
    if left.size == possible.size { return none }
    possible = left
    rounds += 1
  }

  rounds
}

test "a stranger finds one order from the page, in the grade's rounds, and it's the answer's" {
  set_time_limit(120s)
  (number, (grade, rounds)) =
    (each(1..=25), each((Grade.easy, 1), (Grade.medium, 2), (Grade.hard, 3)))
  made = edition.make(number, grade)
  page = read_page(puzzle_text(made.puzzle, number, grade))
  answer = answer_text(made)
  orders = every_order()

  fitting = orders.filter(order => page.clues.all(clue => page.follow(order, clue.0).0 == clue.1))
  expect fitting.size == 1
  expect section(answer, "THE ORDER")[0] == fitting[0].map(who => page.people[who].name).join(", ")
  expect page.rounds_needed() == rounds

  // The page promises that at most three people could touch a remembered word.
  for (original, _) in page.clues {
    expect Set.of(orders.flat_map(order => page.follow(order, original).1)).size <= 3
  }

  // No word of the note is given away, and one at least has been through two people's hands.
  trails = read_items(marked(made.recipe.lines()[8])).map(item => page.follow(fitting[0], item).1)
  expect trails.all(hands => hands.size >= 1) and trails.any(hands => hands.size >= 2)

  // Everyone gets something wrong.
  items = made.recipe.lines().flat_map(line => read_items(marked(line)))
  expect Set.of(items.flat_map(item => page.follow(fitting[0], item).1)).size == 6

  // The answer's recipe is the one that this order turns into the newspaper's.
  for at, original in made.recipe.lines() {
    expect section(answer, "GRANDMOTHER")[at] == "{at + 1}. {original.text()}"
    expect read_items(marked(original)).map(item => page.follow(fitting[0], item).0)
      == read_items(page.printed[at])
  }
}

test "Agnes speaks of eggs and buttons only when her card swaps them" {
  (number, grade, sentence) = each(
    (92, Grade.easy, "Confuses the kitchen with the sewing room."),
    (46, Grade.easy, "Confuses the kitchen with the sewing room."),
    (2, Grade.medium, "Confuses eggs with buttons, and the kitchen with the sewing room."),
  )
  page = puzzle_text(edition.make(number, grade).puzzle, number, grade)
  expect page.contains("A: Agnes Ploom, who writes Hemmish\n   {sentence}\n")
}
