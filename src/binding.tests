fn sheets_in(file: Str) -> List<Text> {
  file.split_text("<svg").list()[1..].map(rest => "<svg{rest.cut_text("</svg>").0}</svg>")
}

fn sample() -> List<Edition> { [edition.make(18, :easy), edition.make(63, :hard)] }

test "the puzzles' file has the cover, each page as save draws it, and then the hints" {
  chosen = sample()
  pages = chosen.map(made => puzzle_sheet.draw(made.puzzle, made.number, made.grade))
  (front, back) = (cover.sheet([(18, :easy), (63, :hard)]), hint_sheet.sheet(chosen))
  expect sheets_in(puzzles(chosen)) == sheets_in("{front.text()}{pages.join("")}{back.text()}")
}

test "the answers' file has each sheet as save draws it, in order, and no other" {
  set_time_limit(120s)
  chosen = sample()
  sheets = sheets_in(answers(chosen))
  expect sheets.size == 2 and sheets == chosen.flat_map(made => sheets_in(answer_sheet.draw(made)))
}

test "neither file needs any other" {
  set_time_limit(120s)
  for file in [puzzles(sample()), answers(sample())] {
    expect file.starts_with("<!doctype html>") and file.contains("<meta charset=\"utf-8\">")
    for reference in ["href", "src=", "url(", "@import", "<script"] {
      expect not file.contains(reference)
    }
  }
}
