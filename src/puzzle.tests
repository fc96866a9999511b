import ./lines { phrase }
import ./samples { puzzle_of, relay }

test "there are 720 different orders" {
  expect all_orders.size == 720 and Set.of(all_orders).size == 720
  expect all_orders.all(order => has_everyone_once(order))
  expect not has_everyone_once([0, 1, 2, 3, 4, 0])
}

test "the note is the last entry" {
  given = puzzle_of(relay(), [("[apple]", "[egg]"), ("[bowl]", "[apple]"), ("[cup]", "[chair]")])
  expect given.note().printed.text() == "Chair"
}

test "a phrase meets the translators from first to last" {
  expect garble(relay(), [0, 1, 2, 3, 4, 5], phrase("2 apple")) == phrase("2 egg")
  expect garble(relay(), [5, 4, 3, 2, 1, 0], phrase("2 apple")) == phrase("2 bowl")
  expect restore(relay(), [0, 1, 2, 3, 4, 5], phrase("2 egg")) == phrase("2 apple")
}

test "the check accepts the only order that fits, and no other" {
  sample = puzzle_of(relay(), [("[apple]", "[egg]")])
  expect sample.has_only_order([0, 1, 2, 3, 4, 5])
  expect not sample.has_only_order([1, 0, 2, 3, 4, 5])
}

test "the check refuses a puzzle with a second answer, or with none" {
  loose = puzzle_of(relay(), [("[apple]", "[cup]")])
  expect loose.fits([0, 1, 2, 4, 3, 5]) and not loose.has_only_order([0, 1, 2, 4, 3, 5])
  expect not puzzle_of(relay(), [("[apple]", "[plum]")]).has_only_order([0, 1, 2, 3, 4, 5])
}
