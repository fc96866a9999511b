import ./samples { cards_of, puzzle_of }

// In each of these, Grandmother wrote "apple", and the newspaper printed "carrot".
fn is_carrot_stubborn(swaps: [Str; 6]) -> Bool {
  is_stubborn(puzzle_of(cards_of(swaps), []), :carrot, :apple)
}

test "a word that can be followed home blind isn't stubborn" {
  expect not is_carrot_stubborn(["apple/bowl", "bowl/carrot", "", "", "", ""])
  expect not is_stubborn(puzzle_of(samples.relay(), []), :egg, :apple)
}

test "a choice of cards makes a word stubborn, wherever it comes" {
  expect is_carrot_stubborn(["apple/bowl", "bowl/carrot", "carrot/cup", "", "", ""])
  expect is_carrot_stubborn(["apple/bowl", "bowl/carrot", "bowl/cup", "", "", ""])
  expect is_carrot_stubborn(["apple/bowl", "bowl/carrot", "apple/cup", "apple/egg", "", ""])
}

test "two cards with the same swap are still a choice" {
  expect is_carrot_stubborn(["apple/bowl", "bowl/carrot", "bowl/carrot", "", "", ""])
}

test "following blind doesn't stop at her word while a card can go on" {
  expect is_carrot_stubborn(["apple/bowl", "bowl/carrot", "apple/cup", "", "", ""])
}

test "a word that's one card from home isn't stubborn, even with a choice" {
  expect not is_carrot_stubborn(["apple/bowl", "bowl/carrot", "carrot/apple", "", "", ""])
}

test "a card that only miscounts is no choice" {
  var cards = cards_of(["apple/bowl", "bowl/carrot", "", "", "", ""])
  cards[2].failing = :miscounts(:doubles, [:apple, :bowl, :carrot])
  expect not is_stubborn(puzzle_of(cards, []), :carrot, :apple)
}

test "a word is given away by the newspaper's version of a remembered line, whatever its number" {
  cards = cards_of(["apple/bowl", "bowl/carrot", "carrot/cup", "", "", ""])
  var given = puzzle_of(cards, [each(("[apple]", "[carrot]"), ("[2 apple]", "[2 carrot]"))])
  expect not is_stubborn(given, :carrot, :apple)

  given.entries[0].remembered = none
  expect is_stubborn(given, :carrot, :apple)
  expect is_stubborn(puzzle_of(cards, [("[carrot]", "[bowl]")]), :carrot, :apple)
}

test "a real puzzle has no stubborn word if its note can be read without the order" {
  expect not has_stubborn_word(edition.make(13, :easy))
  expect not has_stubborn_word(edition.make(2, :medium))
  expect has_stubborn_word(edition.make(3, :medium))
}
