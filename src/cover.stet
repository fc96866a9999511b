// The front of a book.
import markup
import ./book
import ./edition { Number }
import ./goose
import ./inks
import ./maker { Grade }
import ./paper { left, right }
import ./typeset { Style }
import ./wording

const middle = paper.width / 2

// It's given only numbers and grades, so it can't leak a dish, a note or an order.
pub fn sheet(contents: [(Number, Grade)]) -> Html {
  remark = Style { size: 54, is_italic: true, align: :middle, color: inks.blue }
  paper.sheet([
    frame(),
    typeset.text(middle, 430, Style { size: 180, is_bold: true, align: :middle }, wording.title),
    typeset.text(middle, 545, remark, "A family recipe book, somewhat lost in translation"),
    geese_in_a_bowl(middle, 1270),
    table_of(contents),
    typeset.text(
      middle,
      2570,
      Style { ..remark, size: 38 },
      "All you need is a pencil. If you’re stuck, there are hints on the last page.",
    ),
  ])
}

fn frame() -> Html {
  (across, down) = (right - left, paper.height - 2 * left)
  """
    <rect x="{left}" y="{left}" width="{across}" height="{down}" rx="30" fill="#fbf7ec" stroke="{inks.red}" stroke-width="10"/>
    <rect x="{left + 24}" y="{left + 24}" width="{across - 48}" height="{down - 48}" rx="14" fill="none" stroke="{inks.red}" stroke-width="3"/>

    """
}

// The point is the middle of the bowl's rim.
fn geese_in_a_bowl(x: Int, y: Int) -> Html {
  """
    <g transform="translate({x} {y})" stroke="{inks.black}" stroke-width="13" stroke-linejoin="round" stroke-linecap="round">
    <circle cy="-130" r="490" fill="#dce7f1" stroke="none"/>
    <path d="M330 20l215 -400a24 24 0 0 1 42 22l-207 400z" fill="#dcae72"/>
    <g transform="scale(-4 4)">{goose.draw(68, 28, 6)}</g>
    <g transform="scale(4)">{goose.draw(68, 34, 12)}</g>
    <path d="M-190 320h380l20 50h-420z" fill="{inks.blue}"/>
    <path d="M-520 20c20 180 170 300 330 305h380c160 -5 310 -125 330 -305z" fill="{inks.blue}"/>
    <path d="M-455 125q455 60 910 0M-365 225q365 45 730 0" fill="none" stroke="{inks.white}" stroke-width="26" stroke-dasharray="0 65"/>
    <rect x="-550" y="-15" width="1100" height="56" rx="28" fill="{inks.white}"/>
    </g>

    """
}

// A row for each puzzle: its place, its number, a line of dots and its grade.
fn table_of(contents: [(Number, Grade)]) -> Html {
  (from, to, pitch) = (middle - 450, middle + 490, 78)
  style = Style { size: 50 }
  grade_style = Style { ..style, is_italic: true, align: :end }
  top = 1790 + (book.max_size - contents.size) * pitch / 2
  var parts: List<Html> = [
    typeset.text(middle, top, Style { size: 56, is_bold: true, align: :middle }, "Contents"),
    paper.rule(from - 40, to, top + 28, 3, inks.red),
  ]
  for at, (number, grade) in contents {
    y = top + 105 + at * pitch
    name = "No. {number}"
    dots_from = from + 55 + typeset.measure(name, style)
    dots_to = to - 25 - typeset.measure(grade.name, grade_style)
    parts.extend([
      typeset.text(
        from,
        y,
        Style { ..style, is_bold: true, align: :end, color: inks.red },
        "{at + 1}.",
      ),
      typeset.text(from + 30, y, style, name),
      "<path d='M{dots_from} {y}H{dots_to}' stroke='{inks.gray}' stroke-width='5' stroke-linecap='round' stroke-dasharray='0 20'/>\n",
      typeset.text(to, y, grade_style, grade.name),
    ])
  }

  "{parts}"
}
