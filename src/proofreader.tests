// Reads the type on a saved sheet back from its SVG.
import ./paper { Align }

// A row of type. Brackets in `marked` show which of its words are bold.
pub data Row { x: Int, y: Int, size: Int, align: Align, marked: Text }

fn attribute(tag: Str, name: Str) -> Str {
  (tag.cut_text(" {name}=\"").1 else panic("an attribute is missing")).cut('"').0
}

fn number(tag: Str, name: Str) -> Int { attribute(tag, name).to_int() else panic("not a number") }

pub fn rows_on(svg: Str) -> List<Row> {
  svg.split_text("<text").list()[1..].map(element => {
    (tag, some(content)) = element.cut_text("</text>").0.cut('>') else panic("an open tag")
    words = content.replace("<tspan font-weight='bold'>", "[").replace("</tspan>", "]")
    if words.contains("<") { panic("markup that this reader doesn't know") }
    Row {
      x: number(tag, "x"),
      y: number(tag, "y"),
      size: number(tag, "font-size"),
      align: Align.from_name(attribute(tag, "text-anchor")) else panic("not an alignment"),
      marked: if attribute(tag, "font-weight") == "bold" { "[{words}]" } else { words },
    }
  })
}
