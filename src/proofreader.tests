// Reads the type on a saved sheet back from its SVG.
import ./paper
import ./typeset { Align }

// A row of type. Brackets in `marked` show which of its words are bold.
pub data Row { x: Int, y: Int, size: Int, width: Int, align: Align, marked: Text }

fn attribute(tag: Str, name: Str) -> Str {
  (tag.cut_text(" {name}=\"").1 else panic("an attribute is missing")).cut('"').0
}

fn number(tag: Str, name: Str) -> Int {
  attribute(tag, name).to_float()?.ceil().to_int() else panic("not a number")
}

pub fn rows_on(svg: Str) -> List<Row> {
  svg.split_text("<text").list()[1..].map(element => {
    (tag, some(content)) = element.cut_text("</text>").0.cut('>') else panic("an open tag")
    words = content.replace("<tspan font-weight='bold'>", "[").replace("</tspan>", "]")
    if words.contains("<") { panic("markup that this reader doesn't know") }
    Row {
      x: number(tag, "x"),
      y: number(tag, "y"),
      size: number(tag, "font-size"),
      width: number(tag, "textLength"),
      align: Align.from_name(attribute(tag, "text-anchor")) else panic("not an alignment"),
      marked: if attribute(tag, "font-weight") == "bold" { "[{words}]" } else { words },
    }
  })
}

// The paper that a row covers, in any font, since the sheet gives its width.
pub data Extent { left: Int, right: Int, top: Int, bottom: Int }

pub fn Row.extent(self) -> Extent {
  left = match @align {
    :start => @x
    :middle => @x - @width / 2
    :end => @x - @width
  }

  Extent { left, right: left + @width, top: @y - @size * 7 / 10, bottom: @y + @size / 4 }
}

fn Extent.meets(self, other: Extent) -> Bool {
  @left < other.right and other.left < @right and @top < other.bottom and other.top < @bottom
}

const lowest_type = paper.height - 50

// The rows that run into a margin or an earlier row.
pub fn misfits(rows: [Row]) -> List<Text> {
  extents = rows.map(row => row.extent())
  var found = List<Text>()
  for at, extent in extents {
    is_inside = paper.left <= extent.left
      and extent.right <= paper.right
      and 50 <= extent.top
      and extent.bottom <= lowest_type
    if not is_inside or extents[..at].any(other => other.meets(extent)) {
      found.push(rows[at].marked)
    }
  }

  found
}

test "type that runs over the edge or into other type is noticed" {
  row = Row { x: 1000, y: 1000, size: 30, width: 122, align: :start, marked: "two [geese]" }
  expect misfits([row, Row { ..row, y: 1036 }, Row { ..row, align: :end }]).is_empty()
  for stray in [
    Row { ..row, x: paper.right - 100 },
    Row { ..row, x: paper.left + 100, align: :end },
    Row { ..row, y: lowest_type },
    Row { ..row, y: 1020 },
  ] {
    expect misfits([row, stray]).size == 1
  }
}
