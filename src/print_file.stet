// Makes sheets into files that a browser prints one sheet to a page.
import markup

// A sheet has its own margins. If a browser insists on more, it shrinks to fit inside them.
const print_rules =
  `@page { margin: 0 } @media print { svg { max-width: 100%; max-height: 100vh } }`

// The rules stay outside the drawing, so that it's the same in a book.
pub fn svg_file(drawn: Html) -> Text {
  "<?xml-stylesheet type='text/css' href='data:text/css,{print_rules.percent_encode()}'?>\n"
    + drawn.xml()
}

// Prints one sheet to a page. If a browser insists on margins, the sheets shrink to fit inside
// them.
pub fn html_file(title: Str, sheets: [Html]) -> Text {
  var pages = List<Html>()
  for drawn in sheets { pages.push("<section>\n{drawn}</section>\n") }
  whole: Html = """
    <!doctype html>
    <html lang="en">
    <meta charset="utf-8">
    <title>{title}</title>
    {page_rules}{pages}</html>

    """
  whole.into_text()
}

const page_rules: Html = embed "page_rules.html"
