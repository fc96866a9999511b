// Makes sheets into files that a browser prints one sheet to a page.
import markup

// A sheet has its own margins. If a browser insists on more, it shrinks to fit inside them.
const no_margins = `@page { margin: 0 }`
const shrink_to_fit = `@media print { svg { max-width: 100%; max-height: 100vh } }`

const svg_rules: List<Text> = [no_margins, shrink_to_fit]

const html_rules: List<Text> = [
  no_margins,
  `body { margin: 0 }`,
  `svg { display: block; margin: 0 auto }`,
  `section { break-inside: avoid }`,
  `section + section { break-before: page }`,
  shrink_to_fit,
  `@media screen { body { background: #d8d3c8 } section { margin: 8mm 0 } }`,
]

// The rules stay outside the drawing, so that it's the same in a book.
pub fn svg_file(drawn: Html) -> Text {
  rules = svg_rules.join(" ").percent_encode()
  "<?xml-stylesheet type='text/css' href='data:text/css,{rules}'?>\n" + drawn.xml()
}

// An Html allows no interpolation in a style element, so the parts are joined as text.
pub fn html_file(title: Str, sheets: [Html]) -> Text {
  head: Html = """
    <!doctype html>
    <html lang="en">
    <meta charset="utf-8">
    <title>{title}</title>
    """
  var file = "{head.text()}\n<style>\n{html_rules.join("\n")}\n</style>\n"
  for drawn in sheets { file.add("<section>\n{drawn.text()}</section>\n") }
  file + "</html>\n"
}
