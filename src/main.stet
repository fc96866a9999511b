import cli
import io
import system
import ./answer_sheet
import ./binding
import ./book { BookSize, Refusal }
import ./edition { Edition, Number }
import ./file_names { FileNames }
import ./hints { Level }
import ./maker { Grade }
import ./plain_text
import ./puzzle_sheet
import ./wording

// Makes puzzles in which you trace a garbled recipe back through six translators.
type Command =
  // save the sheets to print, as SVG files in a folder
  | save(folder: cli.File, SaveOrPuzzleOptions)
  | book(folder: cli.File, BookOptions)  // save a book and its answers, as HTML files in a folder
  | puzzle(SaveOrPuzzleOptions)          // print a puzzle as text
  | answer(AnswerOptions)                // print a puzzle's answer as text
  | hint(HintOptions)                    // print a hint for a puzzle

data SaveOrPuzzleOptions {
  number: Number?,       // which puzzle, from 1 up; a random one if it's left out
  grade: Grade = :easy,  // how long a chain of reasoning it needs
}

data BookOptions {
  from: Number?,                   // the lowest number to use; a random one if it's left out
  size: BookSize = book.max_size,  // how many puzzles
  grade: Grade?,                   // the grade of them all; a mixture if it's left out
  last: Number?,                   // a number to end the book with, which counts toward the size
}

// Both are required, or it would be too easy to get the answer to another puzzle.
data AnswerOptions {
  number: Number,  // the number on the puzzle
  grade: Grade,    // the grade on the puzzle
}

data HintOptions {
  number: Number,    // the number on the puzzle
  grade: Grade,      // the grade on the puzzle
  level: Level = 1,  // 1 for the words to try, 2 for the first step, 3 for who came first
}

Command is cli.Cli
SaveOrPuzzleOptions is cli.Cli { number as "-n --number", grade as "-g --grade" }

BookOptions is cli.Cli {
  from as "-f --from", size as "-s --size", grade as "-g --grade"
}

AnswerOptions is cli.Cli { number as "-n --number", grade as "-g --grade" }

HintOptions is cli.Cli {
  number as "-n --number", grade as "-g --grade", level as "-l --level"
}

// A random number is kept short, since people type it to get the answer.
fn random_number() -> Number { 1 + Random.below(99_999) }

fn SaveOrPuzzleOptions.make(self) -> Edition { edition.make(@number else random_number(), @grade) }

// The report has the lines of `contents`, and then the files' names. A file is drawn only when its
// turn comes, so that a folder that can't be made is reported at once.
fn save_and_report(
  folder: Path,
  names: FileNames,
  puzzles: fn() -> Text,
  answers: fn() -> Text,
  contents: [Text] = [],
) {
  io.make_folders(folder)
  io.save("{folder}/{names.puzzles}", puzzles())
  io.save("{folder}/{names.answers}", answers())
  report = contents + ["Saved {names.puzzles}", "Saved {names.answers}"]
  io.write_stdout("{report.join("\n")}\n")
}

fn save_sheets(folder: Path, made: Edition) {
  save_and_report(
    folder,
    file_names.of_sheets(made.number, made.grade),
    puzzles: () => puzzle_sheet.draw(made.puzzle, made.number, made.grade),
    answers: () => answer_sheet.draw(made),
  )
}

fn save_book(folder: Path, options: BookOptions) {
  // A book that's refused leaves nothing behind.
  claim if fails Refusal(_) { io.make_folders never called and io.save never called }

  // Both files are bound with the chosen number last.
  claim before binding.puzzles(bound) {
    options.last is none or bound.last()?.number == options.last
  }

  claim before binding.answers(bound) {
    options.last is none or bound.last()?.number == options.last
  }

  from = options.from else random_number()
  chosen = book.choose(from, options.size, options.grade, options.last)
  save_and_report(
    folder,
    file_names.of_book(from, options.size, options.grade, options.last),
    puzzles: () => binding.puzzles(chosen),
    answers: () => binding.answers(chosen),
    contents: wording.book_labels(chosen),
  )
}

fn run(command: Command) {
  // Printing can fail, and that mustn't cost anyone a sheet.
  claim before io.save(_, _) { io.write_stdout never called }

  match command {
    :save(folder, options) => save_sheets(folder.path(), options.make())
    :book(folder, options) => save_book(folder.path(), options)
    :puzzle(options) => {
      made = options.make()
      io.write_stdout(plain_text.puzzle_text(made.puzzle, made.number, made.grade))
    }
    :answer(options) =>
      io.write_stdout(plain_text.answer_text(edition.make(options.number, options.grade)))
    :hint(options) => {
      made = edition.make(options.number, options.grade)
      io.write_stdout("{hints.text(made.puzzle.cards, made.solution, options.level)}\n")
    }
  }
}

fn advice_on_ending(number: Number) -> LogLine {
  choices = book.grades_to_end_with(number).map(grade => "--grade {grade.name}")
  if choices.is_empty() { return "no grade will do, so try another number" }
  system.unquoted_line("try {choices.join(" or ")}")
}

fn main() -> u8 {
  command = cli.read<Command>("geese") catch e { return cli.report(e) }
  run(command) catch e {
    return match e {
      Refusal(:out_of_numbers) => io.report(2, "geese: the numbers run out before the book is full")
      Refusal(:last_not_stubborn(number, grade)) => io.report(
        2,
        "geese: --last: No. {number} can't end a book at {grade.name}, since shortcuts give its note away (it has no stubborn word); {advice_on_ending(number)}",
      )
      io.Error(reason) => io.report(1, "geese: {reason}")
    }
  }

  0
}
