// These tests hand the text to the second solver in stranger.tests.
import ./stranger {
  Flaw, chain_length, every_order, left_by, read_items, read_page, read_trail, section,
}

test "a stranger finds one order from the page, in the grade's rounds, and it's the answer's" {
  set_time_limit(120s)
  (number, (grade, rounds)) =
    (each(1..=25), each((Grade.easy, 1), (Grade.medium, 2), (Grade.hard, 3)))
  made = edition.make(number, grade)
  page = read_page(puzzle_text(made.puzzle, number, grade))
  answer = answer_text(made)
  orders = every_order()

  fitting = orders.filter(order => page.clues.all(clue => page.follow(order, clue.0).0 == clue.1))
  expect fitting.size == 1
  expect section(answer, "THE ORDER")[0] == fitting[0].map(who => page.people[who].name).join(", ")
  expect page.rounds_needed() == rounds

  // The page promises that at most three people could touch a remembered word.
  for (original, _) in page.clues {
    expect Set.of(orders.flat_map(order => page.follow(order, original).1)).size <= 3
  }

  // No word of the note is given away, and one at least has been through two people's hands.
  trails = read_items(marked(made.recipe.note_line())).map(item => page.follow(fitting[0], item).1)
  expect trails.all(hands => hands.size >= 1) and trails.any(hands => hands.size >= 2)

  // Everyone gets something wrong.
  items = made.recipe.lines().flat_map(line => read_items(marked(line)))
  expect Set.of(items.flat_map(item => page.follow(fitting[0], item).1)).size == 6

  // The answer's recipe is the one that this order turns into the newspaper's.
  for at, original in made.recipe.lines() {
    expect section(answer, "GRANDMOTHER")[at] == "{at + 1}. {original.text()}"
    expect read_items(marked(original)).map(item => page.follow(fitting[0], item).0)
      == read_items(page.printed[at])
  }
}

test "each sentence of the answer is true of the page, and they lead in turn to the order" {
  set_time_limit(120s)
  (number, (grade, rounds)) =
    (each(26..=50), each((Grade.easy, 1), (Grade.medium, 2), (Grade.hard, 3)))
  made = edition.make(number, grade)
  page = read_page(puzzle_text(made.puzzle, number, grade))
  answer = answer_text(made)
  reasoning = page.read_reasoning(answer)
  expect page.flaw_in(reasoning) is none
  expect chain_length(reasoning) == rounds

  order = left_by(reasoning)[0]
  expect section(answer, "THE ORDER")[0] == order.map(who => page.people[who].name).join(", ")
  expect section(answer, "WALKING THE NOTE HOME").map(trail => read_trail(trail))
    == read_items(marked(made.recipe.note_line())).map(item => page.way_home(order, item))
}

test "a word that came out unchanged is a clue like any other" {
  made = edition.make(75, :medium)
  page = read_page(puzzle_text(made.puzzle, made.number, made.grade))
  reasoning = page.read_reasoning(answer_text(made))
  expect reasoning.any(said => said.clue.0 == said.clue.1)
  expect page.flaw_in(reasoning) is none
}

test "the stranger notices each kind of flaw in an answer" {
  made = edition.make(1, :hard)
  page = read_page(puzzle_text(made.puzzle, 1, :hard))
  (right, wrong, flaw) = each(
    ("In line 3", "In line 2", Flaw.not_on_the_page),
    ("“two penguins”", "“three penguins”", Flaw.not_on_the_page),
    ("Only F, G and J", "Only F and G", Flaw.wrong_suspects),
    ("FGJ or FJG", "FGJ", Flaw.wrong_ways),
    ("FGJ or FJG", "FGJ, FJG or JFG", Flaw.wrong_ways),
    ("we know that B is before J", "we know that I is before J", Flaw.premise_not_yet_shown),
    ("By now we know that B is before J. ", "", Flaw.does_not_follow),
    ("So B is before A", "So B is before J", Flaw.does_not_follow),
  )
  answer = answer_text(made)
  expect page.flaw_in(page.read_reasoning(answer.replace(right, wrong))) == flaw
  expect page.flaw_in(page.read_reasoning(answer)[..6]) == :order_left_open
}
