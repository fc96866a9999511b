// The page with Grandmother's dish, her note, her recipe and the reasoning that gets there.
import markup
import ./edition { Edition }
import ./halftone
import ./inks
import ./masthead
import ./paper { left, right }
import ./print_file
import ./still_life
import ./typeset { Style }
import ./wording

const middle = paper.width / 2
const columns_top = 1660
const recipe_room = 760
const reasoning_left = left + recipe_room + 60
const heading = Style { size: 36, is_bold: true }

pub fn draw(made: Edition) -> Text { print_file.svg_file(sheet(made)) }

pub fn sheet(made: Edition) -> Html {
  picture = still_life.picture_of(made.recipe.dish, 230, 125)
  body: List<Html> = [
    halftone.print(picture, left, 255, right - left, 1000),
    caption(made),
    recipe(made),
    reasoning(made),
  ]
  masthead.sheet(wording.title, wording.label(made.number, made.grade), "The answer sheet", body)
}

// The dish's name, the note and the order.
fn caption(made: Edition) -> Html {
  cards = made.puzzle.cards
  names = made.solution.order.map(seat => cards[seat].translator.first_name())
  note = Style { size: 70, is_italic: true, align: :middle, color: inks.blue }
  parts: List<Html> = [
    typeset.text(
      middle,
      1315,
      Style { size: 54, is_bold: true, align: :middle },
      "Grandmother’s {made.recipe.dish.title}",
    ),
    typeset.text(middle, 1425, note, "“{made.recipe.note_line().text()}”"),
    paper.rule(left, right, 1490),
    typeset.text(
      middle,
      1548,
      Style { size: 40, align: :middle },
      "Grandmother → {names.join(" → ")} → the newspaper",
    ),
    paper.rule(left, right, 1582),
  ]
  "{parts}"
}

fn recipe(made: Edition) -> Html {
  var y = columns_top + 62
  var parts: List<Html> = [typeset.text(left, columns_top, heading, "What she wrote")]
  for at, line in made.recipe.method_lines() {
    parts.push(typeset.text(left, y, Style { size: 34 }, "{at + 1}."))
    parts.push(
      typeset.paragraph(left + 44, edit y, recipe_room - 44, Style { size: 34 }, line.text())
    )
    y += 18
  }

  y += 44
  parts.push(typeset.text(left, y, heading, "Walking the note home"))
  y += 58
  for trail in wording.note_trails(made) {
    parts.push(typeset.paragraph(left, edit y, recipe_room, Style { size: 31 }, trail))
    y += 12
  }

  "{parts}"
}

fn reasoning(made: Edition) -> Html {
  style = Style { size: 30 }
  var y = columns_top + 62
  var parts: List<Html> = [
    typeset.text(reasoning_left, columns_top, heading, "How to find the order"),
  ]
  for step in made.solution.steps {
    parts.push(typeset.text(reasoning_left, y, style, "•"))
    words = wording.explain(made.puzzle.cards, step)
    parts.push(
      typeset.paragraph(reasoning_left + 30, edit y, right - reasoning_left - 30, style, words)
    )
    y += 14
  }

  "{parts}"
}
