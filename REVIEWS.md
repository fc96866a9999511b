# Reviews
The owner has since settled all six of the questions below, and NOTES.md has the rules.

## 2027-01-07, after `book --last` (0cfb338)
**No bug was found.**

### For the owner to decide
1. **Half of the numbers that a giver might choose can't end a book.** This is the open question in
   NOTES.md. `book out --last 80`, the ticket's own birthday, exits with 2 and saves nothing. Of Nos. 1
   to 100, 55 are refused at hard, where a default book ends, and they include 20, 21, 40, 70, 80 and 90.
   Sixteen are refused at every grade, so no book at all can end with them, though the message suggests
   another grade: 13, 20, 24, 29, 33, 35, 36, 42, 58, 65, 77, 81, 82, 86, 91 and 93. Should a chosen
   ending be let off rule 11?
2. **A mixed book can have one number twice, and its hints don't give the grade.** `book out --from 1
   --size 2 --last 1` has No. 1 at easy and at medium, as NOTES.md allows. Their hints are labeled
   "1. No. 1" and "2. No. 1", but a puzzle page shows only its number and grade. So a solver who doesn't
   check the cover may read the other puzzle's hint. Should the earlier places pass over N?

### What was tried
- **Puzzles.** A separate solver read the text of 3,660: Nos. 1 to 1,000, 200 random numbers and 20 huge
  ones, at every grade. Each has just the answer's order, every line walks home, and its chain of
  reasoning is exactly as long as its grade says. No card that miscounts a class leaves out a word that
  plainly belongs to it. The slowest puzzle took 2 s.
- **Books.** 256 were compared with a separate model of NOTES.md, stubborn words included. They had every
  size and grade, and `--last` absent, or below, at and above the start. The 161 that were saved have the
  model's numbers, names, contents and hints, and their last page and answer sheet are the ones that
  `save` draws. The other 95 were rightly refused, and made no folder. The slowest took 7 s, with four
  running at once. All the cases in examples.jsonl and ticket.jsonl match.
- **Paper.** As Chromium measures the type on 1,168 different sheets of those books, none of it runs into
  a margin, out of a card or into other type. A book of eight that ends with a 19-digit number prints on
  10 and 8 pages, on both A4 and US Letter. No other browser was tried.
- **Options and files.** Malformed numbers and the largest one; folders with odd names or reached through
  a link; a file, folder or link in the way; six runs into one folder at once; a write cut short; and a
  full or closed output. Each either worked or gave a message and the right exit code, and no earlier
  file was damaged.

## 2027-01-07, a second look at the same code (5f5c9de)
**No bug was found.** The two questions above are still open.

### For the owner to decide
1. **Two cards speak of the kitchen, and "kitchen" is a marked word in one note.** In No. 42, easy, the
   note walks home to "kitchen" and then meets Agnes, who "Confuses the kitchen with the sewing room."
   Her card doesn't list that swap. A solver who believes her sentence gets "Remember me when the sewing
   room is warm", which makes sense, so nothing warns them. Ivo, who "Cannot tell a kitchen from a concert
   hall", does the same in No. 10, easy. The word passes one of them in 1,226 of 18,000 puzzles. It's like
   Agnes's eggs, and rule 8 could be read to forbid it, but her sentence is the one that you asked for.
   Should they have other sentences where "kitchen" could come up?
2. **The sheets only fit in a font as narrow as Times.** They name Times New Roman, Liberation Serif and
   Times, and carry no font of their own. With only the DejaVu fonts on hand, Chromium draws the page of
   No. 7, hard, with the story and the rules cut off at the right edge, and the cards' pairs printed over
   one another. README.md names no font. Is it enough to say that one is needed, or should the sheets fit
   without it?
3. **A single sheet can print with a blank second page.** On US Letter with margins of 4 or 10 mm, both
   SVG sheets of No. 7, hard, take two pages. Nothing on the puzzle page is cut off. They take one on A4,
   and with their own setting of no margins. NOTES.md promises shrinking to fit only for books. Should
   `save` promise it too?
4. **A few lines are wrong without being nonsense.** NOTES.md says that every line has some. Line 8 of
   No. 4428, easy, is "Sprinkle some sugar on top, and serve warm", which is word for word a line of her
   pancakes, though here it stands for salt on soup. That happens in 27 of 18,000 puzzles, and others
   have lines such as "Brush with butter while still cold". They all walk home. Is a changed word enough?

### What was tried
- **Patterns across puzzles.** Nos. 1,001 to 7,000 were read at every grade, 18,000 in all. In each, only
  the answer's order fits, and the first translator's card stands about equally often in each place.
  Just two have the same order and lines, Nos. 3922 and 4486 at medium, and no book could hold both.
  In 11, such as No. 1310, easy, Lotte says "anything hollow" though a wrong order would bring her
  bagpipes. That takes the original of a line that isn't remembered, so no solver would meet them.
- **Older builds.** 300 answers, for numbers beyond the pinned ones, are the same as in the first
  finished version (7703158). 32 books, one of each size and grade, are byte for byte the same as before
  `--last` (3f83b8c).
- **Slow books.** Every recipe has a stubborn word in about a quarter or more of its puzzles, at every
  grade, so none holds a book up for long. Of 240 books of eight, 160 of them all hard, the slowest took
  10 s and the median 4 s, with four running at once.
- **What the paper shows.** A book's cover, two of its puzzle pages, its hints and all eight dishes were
  looked at in the PDFs that Chromium prints. The pictures look muddy in its PDF viewer when zoomed out,
  but the one that was enlarged is right at a printer's resolution. No other browser was tried.
- **The command line and its surroundings.** Repeated, joined and misspelled options; folders with `..`,
  a newline or bytes that aren't UTF-8; a pipe in a sheet's place; a deleted working folder; an empty
  environment and a single core. Each worked or gave a message and the right exit code. Forty runs at
  once drew forty different random puzzles.
