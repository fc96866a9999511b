# Fold In Two Geese

Printable pencil puzzles. Grandmother's recipe has been through six translators, each with one
dependable failing, and now it says to fold in two geese and apologize to the oven. From the few
lines that the family remembers, you work out the translators' order. Then you walk the recipe home,
and read the note that she wrote at the bottom.

    stet build -o tmp/geese

    tmp/geese save tmp/sheets --number 482        # a puzzle page and an answer sheet, as SVG
    tmp/geese save tmp/sheets --grade hard        # the same, for a random number
    tmp/geese puzzle --number 482                 # the puzzle as text
    tmp/geese answer --number 482 --grade easy    # its answer as text

Print the sheets from a browser. They fit A4 and US Letter. The answer sheet has her dish in halftone
dots, the recipe, the note and the reasoning. There are 8 dishes, 12 notes and 13 translators.

A step of reasoning takes one remembered word and tries the orders of the two or three translators
who could touch it. The grade is how many steps have to build on one another: one for `easy` (the
default), two for `medium` and three for `hard`.

The exit code is 2 for a wrong command line, and 1 if the output couldn't be written.

## How sure it is
**Proved:** with the order known, walking a garbled phrase home always gives back what was written,
and no two lines come out as the same nonsense. (This leaves out numbers so large that they'd
overflow. The largest in a recipe is 50.)

**Checked on every puzzle,** by a check that's proved to run before a puzzle is made:
- The answer's order fits the remembered lines, and no other order does. It's proved that no order
  goes untried.
- The printed lines are her recipe, as that order garbles it.
- The program's pencil solver gets to that order from the puzzle alone, with a chain as long as the
  grade says.

**Only tested:**
- That the pencil solver reasons and counts correctly, and that the words printed match the puzzle
  that was checked. A second solver reads just the text of 75 puzzles, and has to get the same order
  and grade. The SVG sheets are compared with the puzzle's own text.
- That the search finds a puzzle, which is tried for every recipe at every grade.
- That the puzzle page leaves out the answer, that the type fits the page, and the pictures.
- That a card's sentence names no swap that the card leaves out, and that its pairs are printed by
  their spelling alone. Random cards of every translator are read back from the text and the sheet.
- That a number keeps its puzzle. The answers to Nos. 1 to 20 are pinned at every grade.
- That the recipes make sense as food. They're written by hand, and tests only check basics, such as
  that the oven is heated before anything is baked. Nobody has cooked them.
