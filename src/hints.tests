import ./edition
import ./maker { Grade }
import ./plain_text
import ./samples { secrets }

fn between(text: Str, opening: Str, closing: Str) -> Str {
  (text.cut_text(opening).1 else panic("the answer is worded otherwise")).cut_text(closing).0
}

// The tests of plain_text show that these answers are true of their pages.
test "each hint says what the printed answer does" {
  set_time_limit(120s)
  made = edition.make(each(1..=15), each(Grade.all))
  answer = plain_text.answer_text(made)
  steps = between(answer, "HOW TO FIND IT\n- ", "\n\n")
    .replace("\n  ", " ")
    .split_text("\n- ")
    .map(step => "{step}")
  words = steps.map(step => "“{between(step, "“", "”")}” (line {between(step, "In line ", ",")})")

  cards = made.puzzle.cards
  expect text(cards, made.solution, 1) == "Try these in turn: {words.join(", ")}."
  expect text(cards, made.solution, 2) == steps[0]
  expect text(cards, made.solution, 3) == "{between(answer, "THE ORDER\n", ",")} came first."
}

test "a hint is one line, with no dish, no note and at most three translators" {
  set_time_limit(120s)
  made = edition.make(each(16..=30), each(Grade.all))
  for level in 1..=3 {
    hint = text(made.puzzle.cards, made.solution, level)
    expect not hint.contains("\n")
    for secret in secrets() { expect not hint.lower_ascii().contains(secret) }

    // The words that open a sentence have the only capitals that aren't someone's initial.
    bare = hint.replace("In line", "")
    expect made.puzzle.cards.count(card => bare.contains(card.translator.initial())) <= 3
  }
}
