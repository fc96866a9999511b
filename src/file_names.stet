// What the saved files are called.
import ./book { BookSize }
import ./edition { Number }
import ./maker { Grade }

// The puzzles and the answers are always saved apart.
pub data FileNames { puzzles: Text, answers: Text }

pub fn of_sheets(number: Number, grade: Grade) -> FileNames {
  stem = "geese-{number}-{grade.name}"
  FileNames { puzzles: "{stem}-puzzle.svg", answers: "{stem}-answer.svg" }
}

pub fn of_book(from: Number, size: BookSize, grade: Grade?, last: Number?) -> FileNames {
  var stem = "geese-book-{from}-{size}-{grade?.name else "mixed"}"
  if last is some(number) { stem.add("-last-{number}") }
  FileNames { puzzles: "{stem}-puzzles.html", answers: "{stem}-answers.html" }
}
