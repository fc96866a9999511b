// The page that the solver gets.
import markup
import ./card_wording
import ./edition { Number }
import ./inks
import ./maker { Grade }
import ./masthead
import ./paper { left, right }
import ./print_file
import ./puzzle { Card, Puzzle }
import ./typeset { Style }
import ./wording

const gutter = 30
const column = (right - left - gutter) / 2
const card_height = 296
const row_height = 100
const recipe_size = 37
const recipe_room = column - 120

pub fn draw(given: Puzzle, number: Number, grade: Grade) -> Text {
  print_file.svg_file(sheet(given, number, grade))
}

pub fn sheet(given: Puzzle, number: Number, grade: Grade) -> Html {
  var body = List<Html>(), y = 292
  body.push(typeset.paragraph(left, edit y, right - left, Style { size: 36 }, wording.story))
  y += 8
  rules = wording.rules("bold")
  body.push(
    typeset.paragraph(left, edit y, right - left, Style { size: 31, is_italic: true }, rules)
  )

  for seat, card in given.cards {
    (across, down) = (left + seat % 2 * (column + gutter), 490 + seat / 2 * (card_height + 20))
    body.push(draw_card(across, down, card, card_wording.sentence(given, card)))
  }

  body.push(order_boxes(1452))
  body.push(recipe(1590, given))
  y = 2690
  body.push(
    typeset.paragraph(
      left,
      edit y,
      right - left,
      Style { size: 29, is_italic: true },
      wording.how_to_reason,
    )
  )
  masthead.sheet(wording.title, wording.label(number, grade), wording.promise(grade), body)
}

fn draw_card(x: Int, y: Int, card: Card, sentence: Str) -> Html {
  who = card.translator
  var parts: List<Html> = [
    paper.box(x, y, column, card_height),
    "<circle cx='{x + 58}' cy='{y + 60}' r='36' fill='{inks.black}'/>",
    typeset.text(
      x + 58,
      y + 77,
      Style { size: 50, is_bold: true, align: :middle, color: inks.white },
      who.initial(),
    ),
    typeset.text(x + 110, y + 53, Style { size: 39, is_bold: true }, who.full_name),
    typeset.text(x + column - 24, y + 51, Style { size: 28, align: :end }, "writes {who.language}"),
    typeset.text(x + 110, y + 92, Style { size: 28, is_italic: true }, sentence),
    paper.rule(x + 24, x + column - 24, y + 112, 1),
  ]

  entries = card_wording.entries(card)
  style = entry_style(entries)
  var across = x + 26
  for stack in entries.chunks(entries_per_stack) {
    for row, entry in stack {
      parts.push(typeset.text(across, y + 154 + 39 * row, style, entry))
    }

    across += stack_width(stack, style)
  }

  "{parts}"
}

const entries_per_stack = 4

fn stack_width(stack: [Text], style: Style) -> Int {
  widest =
    stack.map(entry => typeset.measure(entry, style)).max() else panic("a stack is never empty")
  widest + style.size
}

// The largest type in which a card's entries fit side by side.
fn entry_style(entries: [Text]) -> Style {
  var style = Style { size: 33 }
  while entries.chunks(entries_per_stack).map(stack => stack_width(stack, style)).sum()
      > column - 20 {
    style.size -= 1
  }

  style
}

fn order_boxes(y: Int) -> Html {
  label = Style { size: 38, is_italic: true }
  arrow = Style { size: 44, align: :middle }
  var parts: List<Html> = [
    typeset.text(left, y + 64, label, "Grandmother"),
    typeset.text(right, y + 64, Style { ..label, align: :end }, "The newspaper"),
  ]
  for place in 0..=6 {
    x = left + 270 + place * 212
    parts.push(typeset.text(x, y + 64, arrow, "→"))
    if place < 6 { parts.push(paper.box(x + 46, y, 120, 104)) }
  }

  "{parts}"
}

// The newspaper's version on a clipping, beside a card for the original.
fn recipe(top: Int, given: Puzzle) -> Html {
  height = 130 + given.entries.size * row_height
  card = left + column + gutter
  heading = Style { size: 42, is_bold: true, align: :middle }
  var parts: List<Html> = [
    clipping(left, top, column, height),
    typeset.text(left + column / 2, top + 74, heading, "A READER’S FAMILY RECIPE"),
    paper.rule(left + 30, left + column - 30, top + 98, 3),
    paper.box(card, top, column, height),
    typeset.text(
      card + column / 2,
      top + 74,
      Style { ..heading, is_bold: false, is_italic: true },
      "What Grandmother wrote",
    ),
    paper.rule(card, card + column, top + 98, 3, inks.red),
  ]

  for at, entry in given.entries {
    y = top + 162 + at * row_height
    label = if at == given.note_index() { "P.S." } else { "{at + 1}." }
    parts.push(typeset.text(left + 72, y, Style { size: 30, align: :end }, label))
    parts.push(
      typeset.recipe_line(left + 90, y, recipe_room, Style { size: recipe_size }, entry.printed)
    )
    parts.push(paper.rule(card + 24, card + column - 24, y + 38, 2, "#9db3c8"))
    if entry.remembered is some(original) {
      handwriting = Style { size: recipe_size, is_italic: true, color: inks.blue }
      parts.push(typeset.recipe_line(card + 40, y, recipe_room, handwriting, original))
    }
  }

  "{parts}"
}

// Newsprint, cut out with pinking shears along the top and the bottom.
fn clipping(x: Int, y: Int, across: Int, down: Int) -> Html {
  teeth = 30
  var corners = List<Text>()
  for at in 0..=2 * teeth {
    corners.push("{x + across * at / (2 * teeth)},{y + at % 2 * 12}")
  }

  for at in reverse 0..2 * teeth + 1 {
    corners.push("{x + across * at / (2 * teeth)},{y + down - at % 2 * 12}")
  }

  "<polygon points='{corners.join(" ")}' fill='#f5f1e6' stroke='{inks.gray}' stroke-width='2'/>\n"
}
