// Type and ornaments for the printed sheets. Lengths are in tenths of a millimeter.
import markup
import unicode/wrapping
import ./lines { Line, Span }
import ./times

// The width of A4 and the height of US Letter, so that a sheet fits on either.
pub const width = 2100
pub const height = 2790
pub const left = 130
pub const right = width - left

pub type Align = start | middle | end

pub data Style {
  size: Int,
  is_bold: Bool = false,
  is_italic: Bool = false,
  align: Align = :start,
  color: Str = "#221c18",
}

// How wide the text is in Times. It's set to that width in any other font too.
pub fn measure(text: Str, style: Style) -> Int { fine_width(text, style).ceil_div(fine_units) }

// Rounding each word of a row would change the row's width, so words are added up in these.
const fine_units = 1000

fn fine_width(text: Str, style: Style) -> Int {
  var total = 0
  for letter in text.chars { total += times.width(letter, style.is_bold, style.is_italic) }
  total * style.size
}

pub fn wrap(text: Str, style: Style, room: Int) -> List<Text> {
  wrapping.at_spaces(text, F64(room * fine_units), words => F64(fine_width(words, style)))
}

// An SVG file can't wrap its own text, and can't know which font it will get. So each row says how
// wide it is in Times, in fine units, and a browser narrows any wider font to match.
fn styled(x: Int, y: Int, style: Style, across: Int, content: Html) -> Html {
  length = (F64(across) / F64(fine_units)).to_fixed(1)
  weight = if style.is_bold { "bold" } else { "normal" }
  slant = if style.is_italic { "italic" } else { "normal" }
  """
    <text x="{x}" y="{y}" font-size="{style.size}" font-weight="{weight}" font-style="{slant}" text-anchor="{style.align.name}" fill="{style.color}" textLength="{length}" lengthAdjust="spacingAndGlyphs">{content}</text>

    """
}

pub fn text(x: Int, y: Int, style: Style, words: Str) -> Html {
  styled(x, y, style, fine_width(words, style), "{words}")
}

// Sets a paragraph, and moves y down to the line after it.
pub fn paragraph(x: Int, edit y: Int, room: Int, style: Style, words: Str) -> Html {
  var rows = List<Html>()
  for row in wrap(words, style, room) {
    rows.push(text(x, y, style, row))
    y += style.size * 6 / 5
  }

  "{rows}"
}

// Splits a line at the spaces in its wording. Those inside a phrase aren't places to break a row.
fn unbreakable_runs(line: Line) -> List<List<Span>> {
  var runs: List<List<Span>> = [[]]
  for span in line.spans() {
    if span.is_phrase {
      runs[runs.size - 1].push(span)
      continue
    }

    for at, word in span.text.split(' ').list() {
      if at > 0 { runs.push([]) }
      runs[runs.size - 1].push(Span { text: word, is_phrase: false })
    }
  }

  runs
}

// Breaks a line of the recipe into rows that would fit even if all of it were bold.
pub fn recipe_rows(line: Line, size: Int, room: Int) -> List<List<Span>> {
  bold = Style { size, is_bold: true }
  space = Span { text: " ", is_phrase: false }
  var rows = List<List<Span>>()
  for run in unbreakable_runs(line) {
    if rows.last() is some(row) and row_width(row + [space] + run, bold) <= room * fine_units {
      rows[rows.size - 1] += [space] + run
    } else {
      rows.push(run)
    }
  }

  rows
}

// In fine units, with the phrases in bold.
fn row_width(row: [Span], style: Style) -> Int {
  bold = Style { ..style, is_bold: true }
  row.sum(span => fine_width(span.text, if span.is_phrase { bold } else { style }))
}

fn span_markup(span: Span) -> Html {
  if span.is_phrase { "<tspan font-weight='bold'>{span.text}</tspan>" } else { "{span.text}" }
}

// Sets a line of the recipe with its phrases in bold. Its rows are centered on the baseline y.
pub fn recipe_line(x: Int, y: Int, room: Int, style: Style, line: Line) -> Html {
  rows = recipe_rows(line, style.size, room)
  var set = List<Html>()
  for at, row in rows {
    baseline = y + (2 * at + 1 - rows.size) * style.size * 11 / 20
    pieces = row.map(span => span_markup(span))
    set.push(styled(x, baseline, style, row_width(row, style), "{pieces}"))
  }

  "{set}"
}

pub fn rule(from: Int, to: Int, y: Int, thickness: Int = 2, color: Str = "#221c18") -> Html {
  "<line x1='{from}' x2='{to}' y1='{y}' y2='{y}' stroke='{color}' stroke-width='{thickness}'/>\n"
}

pub fn box(x: Int, y: Int, across: Int, down: Int) -> Html {
  "<rect x='{x}' y='{y}' width='{across}' height='{down}' rx='14' fill='none' stroke='#221c18' stroke-width='2.5'/>\n"
}

// A goose that faces left, standing at the given point.
pub fn goose(x: Int, y: Int, tilt: Int) -> Html {
  """
    <g transform="translate({x} {y})" stroke="#221c18" stroke-width="3.5" stroke-linejoin="round" stroke-linecap="round">
    <path d="M-6 -24v22h-14M12 -24v22h-14" fill="none"/>
    <g transform="rotate({tilt} 0 -30)">
    <path d="M-52 -127l-21 9l22 5z" fill="#e8a33d"/>
    <path d="M-52 -127c5 -14 28 -12 29 6c1 16 -10 30 -6 43c22 -10 52 0 72 -4l20 -11c0 42 -26 72 -66 72c-32 0 -48 -20 -46 -44c1 -20 13 -36 10 -47l-12 -1z" fill="#fff"/>
    <path d="M-16 -56c10 20 42 18 56 -10" fill="none"/><circle cx="-41" cy="-123" r="1.5"/>
    </g></g>

    """
}

// A very long number is set smaller, to keep it off the geese.
fn label_style(label: Str) -> Style {
  var style = Style { size: 40, is_bold: true, align: :end }
  while measure(label, style) > right - 1400 { style.size -= 1 }
  style
}

// A whole sheet, with the masthead above the body.
pub fn sheet(title: Str, label: Str, remark: Str, body: [Html]) -> Html {
  masthead: List<Html> = [
    text(left, 205, Style { size: 108, is_bold: true }, title),
    goose(1150, 222, 0),
    goose(1325, 222, -14),
    text(right, 160, label_style(label), label),
    text(right, 205, Style { size: 29, is_italic: true, align: :end }, remark),
    rule(left, right, 226, 6),
    rule(left, right, 236),
  ]
  plain_sheet(masthead + body)
}

// Without geometricPrecision, a screen rounds each letter to whole pixels, and narrowed words run
// together.
pub fn plain_sheet(body: [Html]) -> Html {
  """
    <svg xmlns="http://www.w3.org/2000/svg" width="210mm" height="279mm" viewBox="0 0 {width} {height}" font-family="'Times New Roman', 'Liberation Serif', Times, 'DejaVu Serif', serif" text-rendering="geometricPrecision">
    <rect width="{width}" height="{height}" fill="#fff"/>
    {body}</svg>

    """
}

// A sheet has its own margins. If a browser insists on more, it shrinks to fit inside them.
const print_rules =
  `@page { margin: 0 } @media print { svg { max-width: 100%; max-height: 100vh } }`

// The rules stay outside the drawing, so that it's the same in a book.
pub fn svg_file(drawn: Html) -> Text {
  "<?xml-stylesheet type='text/css' href='data:text/css,{print_rules.percent_encode()}'?>\n"
    + drawn.xml()
}

// Prints one sheet to a page. If a browser insists on margins, the sheets shrink to fit inside
// them.
pub fn html_file(title: Str, sheets: [Html]) -> Text {
  var pages = List<Html>()
  for drawn in sheets { pages.push("<section>\n{drawn}</section>\n") }
  whole: Html = """
    <!doctype html>
    <html lang="en">
    <meta charset="utf-8">
    <title>{title}</title>
    {page_rules}{pages}</html>

    """
  whole.into_text()
}

const page_rules: Html = embed "page_rules.html"
