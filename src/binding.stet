// Puts a book's sheets together, as two HTML files.
import ./answer_sheet
import ./cover
import ./edition { Edition }
import ./hint_sheet
import ./print_file
import ./puzzle_sheet
import ./wording

pub fn puzzles(chosen: [Edition]) -> Text {
  front = cover.sheet(chosen.map(made => (made.number, made.grade)))
  sheets = chosen.map(made => puzzle_sheet.sheet(made.puzzle, made.number, made.grade))
  print_file.html_file(
    "{wording.title}: the puzzles",
    [front] + sheets + [hint_sheet.sheet(chosen)],
  )
}

pub fn answers(chosen: [Edition]) -> Text {
  print_file.html_file("{wording.title}: the answers", chosen.map(made => answer_sheet.sheet(made)))
}
