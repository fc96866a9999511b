# Fold In Two Geese

Printable pencil puzzles. Grandmother's recipe has been through six translators, each with one
dependable failing, and now it says to fold in two geese and apologize to the oven. From the few
lines that the family remembers, you work out the translators' order. Then you walk the recipe home,
and read the note that she wrote at the bottom.

    stet build -o tmp/geese

    tmp/geese save tmp/sheets --number 482        # a puzzle page and an answer sheet, as SVG
    tmp/geese save tmp/sheets --grade hard        # the same, for a random number
    tmp/geese puzzle --number 482                 # the puzzle as text
    tmp/geese answer --number 482 --grade easy    # its answer as text
    tmp/geese hint --number 482 --grade easy      # a hint; --level 2 and --level 3 say more
    tmp/geese book tmp/gift                       # a book of eight and its answers, as HTML
    tmp/geese book tmp/gift --from 2 --size 3 --grade medium
    tmp/geese book tmp/gift --last 482            # a book that ends with No. 482

`save` names its sheets like geese-482-easy-puzzle.svg and geese-482-easy-answer.svg.

Print the sheets from a browser. They fit A4 and US Letter, and shrink if the browser adds margins. The
answer sheet has her dish in halftone dots, the recipe, the note and the reasoning. There are 8 dishes,
12 notes and 13 translators.

The sheets look best in Times New Roman, Liberation Serif or Times, and any wider font is narrowed to
fit. Liberation Serif, DejaVu Serif and DejaVu Sans have been tried, in Chromium. The two Times fonts
haven't, but Liberation Serif is made to have their widths.

A step of reasoning takes one remembered word and tries the orders of the two or three translators
who could touch it. The grade is how many steps have to build on one another: one for `easy` (the
default), two for `medium` and three for `hard`.

A book has up to eight ordinary numbered puzzles, from easy to hard unless you give a grade. It passes
over numbers that would repeat a dish or a note, and those whose note has no *stubborn* word, one that
the shortcuts in NOTES.md don't give away. One file has the cover, the puzzles and a page of hints, and
the other has the answers. Print each from a browser in one go. Making a book takes a few seconds.

`--last N` ends the book with No. N, at the grade that the last place has anyway. It counts toward the
size, and may be below the start or far above it. The other places leave it its dish and its note, and
both files' names get `-last-N`. Its note needs a stubborn word like any other in a book, and about half
of all puzzles have none, so those are refused. The message names any grades that would do: No. 80
can't end a book at hard, but `--last 80 --grade medium` works.

The first hint lists the words to try, the second is the first step of the reasoning, and the third
says who came first.

The exit code is 2 for a wrong command line, a book that runs out of numbers or a `--last` that's
refused, and 1 if the output couldn't be written.

## How sure it is
**Proved,** for every number and grade that gets a puzzle:
- The answer's order fits the remembered lines, and no other order does.
- The printed lines are her recipe, as that order garbles it. Walking a phrase home always gives back
  what was written, and no two lines come out as the same nonsense.
- You never have to guess. Each step of the answer takes one remembered phrase of the puzzle. Its
  suspects are exactly those who could touch that phrase, and there are at most three. What it
  concludes follows from that phrase and the facts that it cites, and those follow from earlier steps.
  So each fact holds in every order that fits, and together they leave just the answer's order.
- The chain of steps is no longer than the grade says.

It's also proved that making a puzzle always comes to an end. A check of the order, the lines and the
solution runs on every puzzle, and it's proved never to refuse what the search proposes. And `save`
and `book` write no file after they've begun their report, so a report that can't be printed costs you
no sheet.

**Proved,** of the puzzles that are chosen for a book:
- There are as many as you asked for. If you gave `--last`, that number comes last. The other numbers
  rise, and none of them is below the start.
- No dish or note comes twice.
- Each is the puzzle that its number and grade give on their own, so all of the above holds of it. If
  you gave a grade, they all have it.
- Each note has a stubborn word, as the program judges it. That it judges rightly is only tested.

It's also proved that a refused book saves nothing and makes no folder, and that a `--last` is never
said to lack a stubborn word when the program can find one.

**Where the proofs stop.** They're about the puzzles as the program holds them, and they trust the code
that carries out a card's swaps and sums. They say nothing of the printed words or the sheets. So it's
only tested that a command passes on the options that you typed, and prints or saves the puzzles that
were made from them.

Nor is it proved that you get a puzzle or a book. The program would stop with a panic if the search ran
out of attempts, a recipe were mistyped or a count overflowed. (The largest in a recipe is 50.) And no
proof rules out that `book` tries numbers without end, or says too soon that they've run out.

**Only tested:**
- That no shorter chain gets to the order, and that the words printed match the puzzle that was proved.
  A second solver reads just the text of 75 puzzles, and has to get the same order and grade.
- That the answer is worded truly. For 75 more, that solver tries each sentence on all 720 orders: it
  has to be true of the page and rest only on earlier ones, and together they have to give the order.
  It also follows the note home.
- That the search finds a puzzle. Every recipe is tried at every grade from five seeds, four of them
  with a tenth of the attempts that it's allowed, and so are generated numbers.
- That the saved page says what the text does, with just the marked words in bold.
- That the type fits, by the width that the sheet gives each row. Both sheets are read back at every
  grade. So are the worst cases: the longest nonsense for each line, the most and longest steps, the
  longest walks home and the largest number.
- That it fits in real fonts, with its letters in shape. Chromium, if it and the fonts are installed,
  measures 38 sheets of every kind with only Liberation Serif, only DejaVu, and only DejaVu Sans.
- That the puzzle page doesn't print the dish's title or the note, and that every line differs from
  hers. Some notes can still be worked out without the order, as NOTES.md says.
- The pictures, and that each answer sheet has its own dish's.
- That a card which miscounts "anything hollow", or whatever has wings or four legs, leaves out no such
  word that could reach it. Which words those are was judged by hand.
- That a card's sentence names no swap that the card leaves out, of any word that could reach it, and
  that its pairs are printed by their spelling alone. Random cards of every translator are read back
  from the text and the sheet. Which phrases are mere figures of speech was judged by hand.
- That a number keeps its puzzle. The answers to Nos. 1 to 20 are pinned at every grade.
- That a book takes the lowest numbers that suit, and shares out its grades. The owner's 11 books are
  pinned, 120 easy ones are compared with a slow model, half of them with `--last`, and the shares are
  checked at every size.
- That a refused `--last` is told just the grades that would do. Ten numbers are tried at every grade.
- Which words are stubborn, on cards written by hand for each part of the rule.
- That a book gets filled. Every recipe has a stubborn word at every grade, by No. 1,000, and leaves
  enough other recipes to fill a book that it ends.
- That hints are true, and give no dish, note or whole order. For 45 puzzles they're compared with the
  printed answer, and for 45 more they're searched for what they mustn't say. So is the cover.
- That a book's files hold the very sheets that `save` draws, and that the cover and the hints fit,
  even with the largest numbers and the longest hints.
- That the number and grade on a puzzle page lead to just its own hints, even if a book has that number
  twice.
- That each sheet prints whole on one page, alone or in a book, and shrinks no more than it must.
  Chromium, if it and Python are installed, prints them on A4 and US Letter with margins of up to 15 mm,
  and each sheet is found on its page. No other browser has been tried.
- That the recipes make sense as food. They're written by hand, and tests only check basics, such as
  that the oven is heated before anything is baked. Nobody has cooked them.
