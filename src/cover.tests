import ./proofreader { misfits, rows_on, words_on }
import ./samples { secrets }
import ./translators { Translator }

test "the cover has the title, two geese, and each place's number and grade" {
  svg = sheet([(18, :easy), (46, :medium), (235, :hard)]).xml()
  said = words_on(svg)
  expect said.starts_with("Fold In Two Geese\n")
  expect said.contains("Contents\n1.\nNo. 18\neasy\n2.\nNo. 46\nmedium\n3.\nNo. 235\nhard\n")
  expect svg.count("fill=\"#e8a33d\"") == 2  // Those are their beaks.
}

test "the cover names no dish, note or translator" {
  said = words_on(sheet([(1, each(Grade.all))]).xml()).lower_ascii()
  for secret in secrets() + Translator.all.map(who => who.first_name().lower_ascii()) {
    expect not said.contains(secret)
  }
}

test "the contents fit at every size, even with the largest number" {
  row: (Number, Grade) = (each(1, Int.max_value()), each(Grade.all))
  contents = List.filled(each(1..=book.max_size), row)
  expect misfits(rows_on(sheet(contents).xml())).is_empty()
}
