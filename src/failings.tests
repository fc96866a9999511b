import ./lines { phrase }

const egg_for_plum: Failing = :swaps([Pair { left: :egg, right: :plum }])

test "a swap runs both ways, keeps the number and leaves other words alone" {
  expect egg_for_plum.apply(phrase("2 egg")) == phrase("2 plum")
  expect egg_for_plum.apply(phrase("plum")) == phrase("egg")
  expect egg_for_plum.apply(phrase("3 cup")) == phrase("3 cup")
}

test "a miscount changes only the number of a listed word" {
  (miscount, expected) =
    each((Miscount.doubles, 6), (Miscount.quadruples, 12), (Miscount.adds_one, 4))
  failing = Failing.miscounts(miscount, [:egg])
  expect failing.apply(phrase("3 egg")) == phrase("{expected} egg")
  expect failing.apply(phrase("egg")) == phrase("egg")
  expect failing.apply(phrase("3 cup")) == phrase("3 cup")
}

test "a number that nobody could have written has no original" {
  expect Failing.miscounts(:doubles, [:egg]).undo(phrase("3 egg")) is none
  expect Failing.miscounts(:quadruples, [:egg]).undo(phrase("6 egg")) is none
  expect Failing.miscounts(:adds_one, [:egg]).undo(phrase("1 egg")) is none
}

test "a word can't be in two pairs" {
  expect not are_apart([Pair { left: :egg, right: :plum }, Pair { left: :cup, right: :egg }])
}
