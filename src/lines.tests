// The proofs tell phrases apart by their words and numbers, but a solver only sees how they're
// spelled.
test "no two phrases are spelled alike" {
  counts: List<Count?> = [none, 1, 2, 20, 21, 100]
  phrases = Word.all.flat_map(word => counts.map(count => Phrase { word, count }))
  expect Set.of(phrases.map(phrase => phrase.text())).size == phrases.size
}

test "no two numbers are spelled alike" {
  expect Set.of(List.filled_by(1000, at => spell(at + 1))).size == 1000
}
