// Help for a stuck solver, short of the whole answer.
import ./pencil { Solution }
import ./puzzle { Cards }
import ./wording

pub type Level = Int where 1 <= it <= 3

// It isn't given the recipe, so it can't leak the dish or the note.
pub fn text(cards: Cards, solution: Solution, level: Level) -> Text {
  match level {
    1 => {
      words =
        solution.steps.map(step => "“{step.clue.original.text()}” (line {step.clue.line_number})")
      "Try these in turn: {words.join(", ")}."
    }
    2 => wording.explain(cards, solution.steps[0])
    3 => "{cards[solution.order[0]].translator.first_name()} came first."
  }
}
