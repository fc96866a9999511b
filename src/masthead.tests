import ./edition { Number }
import ./maker { Grade }
import ./proofreader { misfits, rows_on }
import ./wording

// Where the tail of the second goose ends.
const geese_end = 1385

fn expect_masthead_fits(number: Number, grade: Grade) {
  rows =
    rows_on(sheet(wording.title, wording.label(number, grade), wording.promise(grade), []).xml())
  expect misfits(rows).is_empty()
  expect rows[1..].all(row => row.extent().left > geese_end and row.size >= 25)
}

test "the number and the grade stay clear of the geese" (number: Number, grade: Grade) {
  expect_masthead_fits(number, grade)
}

test "so does the largest number" { expect_masthead_fits(Int.max_value(), each(Grade.all)) }
