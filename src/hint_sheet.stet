// The last page of a book. Its hints go by level and not by puzzle, so that a solver who looks one
// up doesn't see their next.
import markup
import ./edition { Edition }
import ./hints { Level }
import ./masthead
import ./paper { left, right }
import ./typeset { Style }
import ./wording

const bottom = paper.height - 90

table heading(level: Level) -> Str {
  1 => "First hints: the words to try"
  2 => "Second hints: the first step"
  3 => "Third hints: who came first"
}

// The hints are in the largest type that keeps them to one page.
pub fn sheet(chosen: [Edition]) -> Html {
  var size = 36
  while all_levels(chosen, size).1 > bottom { size -= 1 }
  body = all_levels(chosen, size).0
  masthead.sheet(wording.title, "Hints", "Cover the page, and read just one.", [body])
}

// Also returns how far down the page they reach.
fn all_levels(chosen: [Edition], size: Int) -> (Html, Int) {
  bold = Style { size, is_bold: true }
  labels = wording.book_labels(chosen)
  widest =
    labels.map(label => typeset.measure(label, bold)).max() else panic("a book is never empty")
  hints_left = left + widest + size

  var parts = List<Html>(), y = 250
  for level in 1..=3 {
    y += 80
    parts.push(typeset.text(left, y, Style { size: 44, is_bold: true }, heading(level)))
    parts.push(paper.rule(left, right, y + 20))
    y += 36 + size
    for at, made in chosen {
      hint = hints.text(made.puzzle.cards, made.solution, level)
      parts.push(typeset.text(left, y, bold, labels[at]))
      parts.push(typeset.paragraph(hints_left, edit y, right - hints_left, Style { size }, hint))
      y += size / 2
    }
  }

  ("{parts}", y - size)
}
