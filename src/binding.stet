// Puts a book's sheets together, as two HTML files.
import ./answer_sheet
import ./edition { Edition }
import ./paper
import ./puzzle_sheet
import ./wording

pub fn puzzles(chosen: [Edition]) -> Text {
  sheets = chosen.map(made => puzzle_sheet.sheet(made.puzzle, made.number, made.grade))
  paper.html_file("{wording.title}: the puzzles", sheets)
}

pub fn answers(chosen: [Edition]) -> Text {
  paper.html_file("{wording.title}: the answers", chosen.map(made => answer_sheet.sheet(made)))
}
