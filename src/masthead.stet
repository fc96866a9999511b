// The top of every sheet but the cover: the title, two geese and a label.
import markup
import ./goose
import ./paper { left, right }
import ./typeset { Style }

// The label has the room from here, just past the second goose's tail, to the right margin.
const label_left = 1400

// A very long number is set smaller, to keep it off the geese.
fn label_style(label: Str) -> Style {
  var style = Style { size: 40, is_bold: true, align: :end }
  while typeset.measure(label, style) > right - label_left { style.size -= 1 }
  style
}

// A whole sheet, with the masthead above the body.
pub fn sheet(title: Str, label: Str, remark: Str, body: [Html]) -> Html {
  head: List<Html> = [
    typeset.text(left, 205, Style { size: 108, is_bold: true }, title),
    goose.draw(1150, 222, 0),
    goose.draw(1325, 222, -14),
    typeset.text(right, 160, label_style(label), label),
    typeset.text(right, 205, Style { size: 29, is_italic: true, align: :end }, remark),
    paper.rule(left, right, 226, 6),
    paper.rule(left, right, 236),
  ]
  paper.sheet(head + body)
}
