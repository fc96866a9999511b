// Reads the type on a saved sheet back from its SVG.
import ./paper
import ./typeset { Align }

// A row of type. `marked` is its words, with brackets around those that are bold.
pub data Row { x: Int, y: Int, size: Int, width: Int, align: Align, words: Text, marked: Text }

const bold_start = "<tspan font-weight='bold'>"
const bold_end = "</tspan>"

fn attribute(tag: Str, name: Str) -> Str {
  (tag.cut_text(" {name}=\"").1 else panic("an attribute is missing")).cut('"').0
}

fn number(tag: Str, name: Str) -> Int {
  attribute(tag, name).to_float()?.ceil().to_int() else panic("not a number")
}

// Tests look through the rows for secrets, so no words may be anywhere else in the file.
fn has_words_outside_rows(svg: Str) -> Bool {
  svg.split('<').any(tag => {
    (name, some(after)) = tag.cut('>') else return not tag.is_blank()
    not after.is_blank() and not ["text", "tspan", "/tspan"].has(name.cut(' ').0)
  })
}

pub fn rows_on(svg: Str) -> List<Row> {
  if has_words_outside_rows(svg) { panic("words that aren't in a row") }
  svg.split_text("<text").list()[1..].map(element => {
    (tag, some(content)) = element.cut_text("</text>").0.cut('>') else panic("an open tag")
    words = content.replace(bold_start, "").replace(bold_end, "")
    bracketed = content.replace(bold_start, "[").replace(bold_end, "]")
    if words.contains("<") { panic("markup that this reader doesn't know") }
    Row {
      x: number(tag, "x"),
      y: number(tag, "y"),
      size: number(tag, "font-size"),
      width: number(tag, "textLength"),
      align: Align.from_name(attribute(tag, "text-anchor")) else panic("not an alignment"),
      words,
      marked: if attribute(tag, "font-weight") == "bold" { "[{bracketed}]" } else { bracketed },
    }
  })
}

// What a sheet says, with a line for each row of type.
pub fn words_on(svg: Str) -> Text { rows_on(svg).map(row => "{row.words}\n").join("") }

// The paper that a row covers, in any font, since the sheet gives its width.
pub data Extent { left: Int, right: Int, top: Int, bottom: Int }

pub fn Row.extent(self) -> Extent {
  left = match @align {
    :start => @x
    :middle => @x - @width / 2
    :end => @x - @width
  }

  Extent { left, right: left + @width, top: @y - @size * 7 / 10, bottom: @y + @size / 4 }
}

fn Extent.meets(self, other: Extent) -> Bool {
  @left < other.right and other.left < @right and @top < other.bottom and other.top < @bottom
}

const lowest_type = paper.height - 50

// The rows that run into a margin or an earlier row.
pub fn misfits(rows: [Row]) -> List<Text> {
  extents = rows.map(row => row.extent())
  var found = List<Text>()
  for at, extent in extents {
    is_inside = paper.left <= extent.left
      and extent.right <= paper.right
      and 50 <= extent.top
      and extent.bottom <= lowest_type
    if not is_inside or extents[..at].any(other => other.meets(extent)) {
      found.push(rows[at].marked)
    }
  }

  found
}

test "type that runs over the edge or into other type is noticed" {
  row = Row {
    x: 1000,
    y: 1000,
    size: 30,
    width: 122,
    align: :start,
    words: "two geese",
    marked: "two [geese]",
  }

  expect misfits([row, Row { ..row, y: 1036 }, Row { ..row, align: :end }]).is_empty()
  for stray in [
    Row { ..row, x: paper.right - 100 },
    Row { ..row, x: paper.left + 100, align: :end },
    Row { ..row, y: lowest_type },
    Row { ..row, y: 1020 },
  ] {
    expect misfits([row, stray]).size == 1
  }
}

test "words outside the rows are noticed" {
  expect has_words_outside_rows("<svg><title>Plum Cake</title></svg>")
  expect not has_words_outside_rows("<svg>\n<text x='1'>Add <tspan>salt</tspan>.</text>\n</svg>")
}
