// These tests run the real main on a simulated machine.
import server/scenarios { CommandResult, read_file, run_command, start_command, write_file }

fn with_tool(scene: fn()) { scenarios.run(main, autostart: false, scene) }

test "a random puzzle prints the number that makes it again" with scenarios {
  with_tool(() => {
    first = run_command("puzzle")
    number = first.stdout.cut_text("No. ").1 else panic("no number")
    expect first.exit_code == 0
    expect run_command("puzzle --number {number.cut(',').0} --grade easy") == first
  })
}

test "the answer has the dish and the note, and the puzzle has neither" with scenarios {
  made = edition.make(3, :medium)
  with_tool(() => {
    question = run_command("puzzle -n 3 -g medium").stdout.replace("[", "").replace("]", "")
    answer = run_command("answer -n 3 -g medium").stdout
    for secret in [made.recipe.dish.title, made.recipe.note_line().text()] {
      expect answer.lower_ascii().contains(secret.lower_ascii())
      expect not question.lower_ascii().contains(secret.lower_ascii())
    }
  })
}

test "a wrong command line, or a book that can't be made, is refused with the reason"
    with scenarios {
  set_time_limit(120s)
  (arguments, culprit) = each(
    ("", "command"),
    ("puzzle -n 0", "number"),
    ("puzzle -n x", "number"),
    ("puzzle -g fiendish", "grade"),
    ("answer -n 3", "grade"),
    ("answer --number 3", "grade"),
    ("answer -g easy", "number"),
    ("hint -n 3", "grade"),
    ("hint -g easy", "number"),
    ("hint -n 3 -g easy --level 0", "level"),
    ("hint -n 3 -g easy --level 4", "level"),
    ("book out --from 0", "from"),
    ("book out --from 1 --size 9", "size"),
    ("book out --from 1 --size 0", "size"),
    ("book out --from 1 --last 0", "--last"),
    ("book out --from 1 --last -1", "--last"),
    ("book out --from 1 --last eighty", "--last"),
    ("book out --from 1 --last 9223372036854775808", "--last"),
    ("book out --from 1 --last 80", "--last: No. 80 can't end a book at hard"),
    ("book out --from 9223372036854775807 --size 2", "numbers run out"),
    ("book out --from 9223372036854775807 --size 3 --grade medium --last 80", "numbers run out"),
  )
  with_tool(() => {
    refusal = run_command(arguments)
    expect refusal.exit_code == 2 and refusal.stdout == "" and refusal.stderr.contains(culprit)
  })
}

test "save makes the folder and writes the sheets" with scenarios {
  made = edition.make(5, :easy)
  with_tool(() => {
    expect run_command("save sheets/new -n 5")
      == CommandResult { stdout: "Saved geese-5-easy-puzzle.svg\nSaved geese-5-easy-answer.svg\n" }
    expect read_file("sheets/new/geese-5-easy-puzzle.svg")
      == puzzle_sheet.draw(made.puzzle, 5, :easy)
    expect read_file("sheets/new/geese-5-easy-answer.svg") == answer_sheet.draw(made)
  })
}

test "both sheets are saved even if nobody reads the report" with scenarios {
  with_tool(() => {
    saving = start_command("save sheets -n 5", has_piped_output: true)
    saving.close_output()
    expect saving.wait_for_exit(10s) == 1
    expect read_file("sheets/geese-5-easy-puzzle.svg") is not none
    expect read_file("sheets/geese-5-easy-answer.svg") is not none
  })
}

test "an answer sheet that can't be saved is named, and nothing is reported as saved"
    with scenarios {
  with_tool(() => {
    write_file("sheets/geese-5-easy-answer.svg/in-the-way", "")
    refusal = run_command("save sheets -n 5")
    expect refusal.exit_code == 1 and refusal.stdout == ""
    expect refusal.stderr.contains("geese-5-easy-answer.svg")
  })
}

test "a folder that can't be made is reported" with scenarios {
  with_tool(() => {
    write_file("taken", "a file")
    refusal = run_command("save taken -n 5")
    expect refusal.exit_code == 1 and refusal.stdout == "" and refusal.stderr.contains("taken")
  })
}

// What the program has to print, in files named like 92-easy-answer.txt.
const printed = embed "printed/"

test "puzzles and answers are printed exactly as the owner gave them" with scenarios {
  (name, expected) = printed[each(0..printed.size)]
  [number, grade, command] = name.trim_suffix(".txt").split('-').list() else panic("a bad name")
  with_tool(() => {
    expect run_command("{command} --number {number} --grade {grade}")
      == CommandResult { stdout: expected.utf8() else panic("not text") }
  })
}

test "a puzzle is easy unless a grade is given" with scenarios {
  with_tool(() => {
    expect run_command("puzzle --number 17") == run_command("puzzle --number 17 --grade easy")
  })
}

test "hints are printed exactly as the owner gave them" with scenarios {
  (arguments, hint) = each(
    (
      "--number 2 --grade medium",
      "Try these in turn: “stir” (line 3), “one cup” (line 3), “sugar” (line 3), “two eggs” (line 4), “add” (line 5), “two eggs” (line 4).",
    ),
    (
      "--number 1 --grade hard --level 2",
      "In line 2, “two onions” became “two penguins”. Only B and F could touch it, and it only works as BF. So B is before F.",
    ),
    ("-n 1 -g hard -l 3", "Bertil came first."),
    ("--number 482 --grade easy --level 3", "Fergus came first."),
  )
  with_tool(() => {
    expect run_command("hint {arguments}") == CommandResult { stdout: "{hint}\n" }
  })
}

test "book makes the folder, replaces older files, and reports the contents" with scenarios {
  set_time_limit(120s)
  chosen = [3, 6, 7].map(number => edition.make(number, :medium))
  (puzzles, answers) = ("geese-book-2-3-medium-puzzles.html", "geese-book-2-3-medium-answers.html")
  has_older = each(false, true)
  with_tool(() => {
    if has_older { write_file("gifts/new/{puzzles}", "an older book") }
    expect run_command("book gifts/new --from 2 --size 3 --grade medium") == CommandResult {
      stdout: "1. No. 3, medium\n2. No. 6, medium\n3. No. 7, medium\nSaved {puzzles}\nSaved {answers}\n",
    }

    expect read_file("gifts/new/{puzzles}") == binding.puzzles(chosen)
    expect read_file("gifts/new/{answers}") == binding.answers(chosen)
  })
}

test "a book with a chosen ending has it in both files, and leaves the ordinary book's alone"
    with scenarios {
  set_time_limit(120s)
  chosen = [3, 6, 80].map(number => edition.make(number, :medium))
  (ordinary, stem) = ("geese-book-2-3-medium", "geese-book-2-3-medium-last-80")
  with_tool(() => {
    for kind in ["puzzles", "answers"] { write_file("out/{ordinary}-{kind}.html", "ordinary") }
    expect run_command("book out --from 2 --size 3 --grade medium --last 80") == CommandResult {
      stdout: "1. No. 3, medium\n2. No. 6, medium\n3. No. 80, medium\nSaved {stem}-puzzles.html\nSaved {stem}-answers.html\n",
    }

    expect read_file("out/{stem}-puzzles.html") == binding.puzzles(chosen)
    expect read_file("out/{stem}-answers.html") == binding.answers(chosen)
    for kind in ["puzzles", "answers"] {
      expect read_file("out/{ordinary}-{kind}.html") == "ordinary"
    }
  })
}

test "a refused ending comes with the grades that would do, or says that none will" with scenarios {
  set_time_limit(120s)
  (arguments, number, grade, advice) = each(
    ("--from 1", 20, "hard", "no grade will do, so try another number"),
    ("--from 1", 80, "hard", "try --grade easy or --grade medium"),
    ("--from 1 --size 2 --grade easy", 50, "easy", "try --grade hard"),
  )
  with_tool(() => {
    expect run_command("book out {arguments} --last {number}") == CommandResult {
      exit_code: 2,
      stderr: "geese: --last: No. {number} can't end a book at {grade}, since shortcuts give its note away (it has no stubborn word); {advice}\n",
    }
  })
}

test "a refusal names just the grades at which the book would be saved, easiest first"
    with scenarios {
  set_time_limit(120s)
  number = each(13..=22)
  with_tool(() => {
    var saved_at = List<Text>(), advice = List<Text>()
    for grade in ["easy", "medium", "hard"] {
      outcome = run_command("book out --from 1 --size 1 --last {number} --grade {grade}")
      if outcome.exit_code == 0 {
        saved_at.push(grade)
      } else {
        advice.push(outcome.stderr.cut(';').1 else panic("no advice"))
      }
    }

    for said in advice {
      expect said.split_text("--grade ").list()[1..].map(rest => "{rest.trim().cut(' ').0}")
        == saved_at
      expect said.contains("no grade will do") == saved_at.is_empty()
    }
  })
}

test "the help for book shows --last" with scenarios {
  with_tool(() => {
    expect run_command("book --help").stdout.contains("--last N")
  })
}

test "a random book is named for the start that makes it again" with scenarios {
  set_time_limit(120s)
  with_tool(() => {
    first = run_command("book out --size 1")
    from = (first.stdout.cut_text("Saved geese-book-").1 else panic("no name")).cut('-').0
    expect first.exit_code == 0 and first.stdout.contains("{from}-1-mixed-puzzles.html")
    expect run_command("book again --size 1 --from {from}") == first
  })
}

test "both of a book's files are saved even if nobody reads the report" with scenarios {
  with_tool(() => {
    saving = start_command("book out --from 1 --size 1", has_piped_output: true)
    saving.close_output()
    expect saving.wait_for_exit(10s) == 1
    expect read_file("out/geese-book-1-1-mixed-puzzles.html") is not none
    expect read_file("out/geese-book-1-1-mixed-answers.html") is not none
  })
}

test "a book's file that can't be saved is named, and nothing is reported" with scenarios {
  name = "geese-book-1-1-mixed-{each("puzzles", "answers")}.html"
  with_tool(() => {
    write_file("out/{name}/in-the-way", "")
    refusal = run_command("book out --from 1 --size 1")
    expect refusal.exit_code == 1 and refusal.stdout == "" and refusal.stderr.contains(name)
  })
}
