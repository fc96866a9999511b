import ./proofreader { rows_on }

test "a row is held to its width in Times, with its bold and its slanted letters" {
  (is_italic, expected) = each((false, 5166), (true, 5055))
  line = lines.line("Add [1 egg]")
  set = recipe_line(0, 0, 9000, Style { size: 1000, is_italic }, line)
  expect rows_on(set.xml()).map(row => row.width) == [expected]
}
