test "a step says what it rests on, and the note is followed home" {
  made = edition.make(1, :hard)
  expect explain(made.puzzle.cards, made.solution.steps[6])
    == "In line 5, “four cups” became “four bells”. Only A, I and J could touch it, and it only "
      + "works as AIJ or JAI. By now we know that A is before J. So I is before J."
  expect note_trails(made)[1] == "supreme → first (J) → last (G)"
}
