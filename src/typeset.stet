// Measures type, and sets it on a sheet.
import markup
import unicode/wrapping
import ./inks
import ./lines { Line, Span }
import ./times

pub type Align = start | middle | end

pub data Style {
  size: Int,
  is_bold: Bool = false,
  is_italic: Bool = false,
  align: Align = :start,
  color: Str = inks.black,
}

// How wide the text is in Times. It's set to that width in any other font too.
pub fn measure(text: Str, style: Style) -> Int { fine_width(text, style).ceil_div(fine_units) }

// Rounding each word of a row would change the row's width, so words are added up in these.
const fine_units = 1000

fn fine_width(text: Str, style: Style) -> Int {
  var total = 0
  for letter in text.chars { total += times.width(letter, style.is_bold, style.is_italic) }
  total * style.size
}

fn wrap(text: Str, style: Style, room: Int) -> List<Text> {
  wrapping.at_spaces(text, F64(room * fine_units), words => F64(fine_width(words, style)))
}

// An SVG file can't wrap its own text, and can't know which font it will get. So each row says how
// wide it is in Times, in fine units, and a browser narrows any wider font to match.
fn styled(x: Int, y: Int, style: Style, across: Int, content: Html) -> Html {
  length = (F64(across) / F64(fine_units)).to_fixed(1)
  weight = if style.is_bold { "bold" } else { "normal" }
  slant = if style.is_italic { "italic" } else { "normal" }
  """
    <text x="{x}" y="{y}" font-size="{style.size}" font-weight="{weight}" font-style="{slant}" text-anchor="{style.align.name}" fill="{style.color}" textLength="{length}" lengthAdjust="spacingAndGlyphs">{content}</text>

    """
}

pub fn text(x: Int, y: Int, style: Style, words: Str) -> Html {
  styled(x, y, style, fine_width(words, style), "{words}")
}

// Sets a paragraph, and moves y down to the line after it.
pub fn paragraph(x: Int, edit y: Int, room: Int, style: Style, words: Str) -> Html {
  var rows = List<Html>()
  for row in wrap(words, style, room) {
    rows.push(text(x, y, style, row))
    y += style.size * 6 / 5
  }

  "{rows}"
}

// Splits a line at the spaces in its wording. Those inside a phrase aren't places to break a row.
fn unbreakable_runs(line: Line) -> List<List<Span>> {
  var runs: List<List<Span>> = [[]]
  for span in line.spans() {
    if span.is_phrase {
      runs[runs.size - 1].push(span)
      continue
    }

    for at, word in span.text.split(' ').list() {
      if at > 0 { runs.push([]) }
      runs[runs.size - 1].push(Span { text: word, is_phrase: false })
    }
  }

  runs
}

// Breaks a line of the recipe into rows that would fit even if all of it were bold.
pub fn recipe_rows(line: Line, size: Int, room: Int) -> List<List<Span>> {
  bold = Style { size, is_bold: true }
  space = Span { text: " ", is_phrase: false }
  var rows = List<List<Span>>()
  for run in unbreakable_runs(line) {
    if rows.last() is some(row) and row_width(row + [space] + run, bold) <= room * fine_units {
      rows[rows.size - 1] += [space] + run
    } else {
      rows.push(run)
    }
  }

  rows
}

// In fine units, with the phrases in bold.
fn row_width(row: [Span], style: Style) -> Int {
  bold = Style { ..style, is_bold: true }
  row.sum(span => fine_width(span.text, if span.is_phrase { bold } else { style }))
}

fn span_markup(span: Span) -> Html {
  if span.is_phrase { "<tspan font-weight='bold'>{span.text}</tspan>" } else { "{span.text}" }
}

// Sets a line of the recipe with its phrases in bold. Its rows are centered on the baseline y.
pub fn recipe_line(x: Int, y: Int, room: Int, style: Style, line: Line) -> Html {
  rows = recipe_rows(line, style.size, room)
  var set = List<Html>()
  for at, row in rows {
    baseline = y + (2 * at + 1 - rows.size) * style.size * 11 / 20
    pieces = row.map(span => span_markup(span))
    set.push(styled(x, baseline, style, row_width(row, style), "{pieces}"))
  }

  "{set}"
}
