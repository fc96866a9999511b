import random
import ./hints
import ./maker { Grade }
import ./proofreader { rows_on }

fn sheets_in(file: Str) -> List<Text> {
  file.split_text("<svg").list()[1..].map(rest => "<svg{rest.cut_text("</svg>").0}</svg>")
}

fn sample() -> List<Edition> { [edition.make(18, :easy), edition.make(63, :hard)] }

test "the puzzles' file has the cover, each page as save draws it, and then the hints" {
  chosen = sample()
  pages = chosen.map(made => puzzle_sheet.draw(made.puzzle, made.number, made.grade))
  (front, back) = (cover.sheet([(18, :easy), (63, :hard)]), hint_sheet.sheet(chosen))
  expect sheets_in(puzzles(chosen)) == sheets_in("{front.text()}{pages.join("")}{back.text()}")
}

test "the answers' file has each sheet as save draws it, in order, and no other" {
  set_time_limit(120s)
  chosen = sample()
  sheets = sheets_in(answers(chosen))
  expect sheets.size == 2 and sheets == chosen.flat_map(made => sheets_in(answer_sheet.draw(made)))
}

test "neither file needs any other" {
  set_time_limit(120s)
  for file in [puzzles(sample()), answers(sample())] {
    expect file.starts_with("<!doctype html>") and file.contains("<meta charset=\"utf-8\">")
    for reference in ["href", "src=", "url(", "@import", "<script"] {
      expect not file.contains(reference)
    }
  }
}

// What follows each of the labels that end with this name, as far as the next bold row.
fn hints_under(name: Str, hint_page: Str) -> List<Text> {
  rows = rows_on(hint_page).map(row => row.marked)
  var found = List<Text>()
  for at, row in rows {
    if not row.ends_with(". {name}]") { continue }
    below = rows[at + 1..]
    found.push(below[..below.find_where(next => next.starts_with("[")) else below.size].join(" "))
  }

  found
}

test "what a puzzle page calls itself leads to its own three hints, and to no others" {
  set_time_limit(120s)

  // Each number comes at every grade, and is the start or the end of another.
  pool = [1, 2, 12].flat_map(number => Grade.all.map(grade => edition.make(number, grade)))
  var rng = random.new(1)
  for size in 1..=8 {
    chosen = rng.sample(pool, size)
    pages = sheets_in(puzzles(chosen))
    for at, made in chosen {
      name = rows_on(pages[at + 1])[1].marked.trim_chars(ascii_set("[]"))
      expect hints_under(name, pages[size + 1])
        == List.filled_by(3, level => hints.text(made.puzzle.cards, made.solution, level + 1))
    }
  }
}
