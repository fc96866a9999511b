import ./lines { phrase }
import ./samples { cards_of, puzzle_of, relay }

fn sample_cards() -> Cards {
  cards_of([
    "apple/bowl salt/sugar milk/water",
    "bowl/carrot chair/cup sugar/flour",
    "cup/door egg/end sugar/honey water/cream",
    "end/hour lemon/onion",
    "onion/oven pan/pear",
    "pear/plum",
  ])
}

// These say that A is before B, and that C, D, E and F are in that order.
const shared_memories: List<(Str, Str)> = [
  ("[apple] [egg]", "[carrot] [hour]"),
  ("[lemon] [pan]", "[oven] [plum]"),
]

fn solve_with(original: Str, printed: Str) -> Solution? {
  solve(clues_in(puzzle_of(sample_cards(), shared_memories + [(original, printed)])))
}

test "suspects include those who could touch what a word becomes" {
  expect suspects_of(sample_cards(), phrase("apple")) == [0, 1]
  expect suspects_of(sample_cards(), phrase("salt")) == [0, 1, 2]
  expect suspects_of(sample_cards(), phrase("yeast")).is_empty()
}

test "clues that each speak for themselves take one round" {
  solution = solve_with("[chair]", "[door]") else panic("not solved")
  expect solution.order == [0, 1, 2, 3, 4, 5] and solution.rounds == 1
  expect solution.steps.all(step => step.relies_on.is_empty())
}

// Salt to flour only says that C isn't between A and B. Milk to cream says that A is before C.
test "a clue that needs another takes a second round, wherever it stands" {
  (original, printed) =
    each(("[salt] [milk]", "[flour] [cream]"), ("[milk] [salt]", "[cream] [flour]"))
  solution = solve_with(original, printed) else panic("not solved")
  expect solution.order == [0, 1, 2, 3, 4, 5] and solution.rounds == 2
  last = solution.steps[solution.steps.size - 1]
  expect last.relies_on == [Fact { earlier: 0, later: 2 }]
  expect last.learned == [Fact { earlier: 1, later: 2 }]
}

test "it doesn't guess between two orders" { expect solve_with("[salt]", "[flour]") is none }

test "it gives up on clues that can't all be true" {
  expect solve_with("[chair] [apple]", "[door] [bowl]") is none
  expect solve_with("[chair] [apple]", "[door] [plum]") is none
}

test "it doesn't search through six suspects, even though just one order fits" {
  expect solve(clues_in(puzzle_of(relay(), [("[apple]", "[egg]")]))) is none
}
