# Reviews

## 2027-01-07, after `book --last` (0cfb338)
**No bug was found.**

### For the owner to decide
1. **Half of the numbers that a giver might choose can't end a book.** This is the open question in
   NOTES.md. `book out --last 80`, the ticket's own birthday, exits with 2 and saves nothing. Of Nos. 1
   to 100, 55 are refused at hard, where a default book ends, and they include 20, 21, 40, 70, 80 and 90.
   Sixteen are refused at every grade, so no book at all can end with them, though the message suggests
   another grade: 13, 20, 24, 29, 33, 35, 36, 42, 58, 65, 77, 81, 82, 86, 91 and 93. Should a chosen
   ending be let off rule 11?
2. **A mixed book can have one number twice, and its hints don't give the grade.** `book out --from 1
   --size 2 --last 1` has No. 1 at easy and at medium, as NOTES.md allows. Their hints are labeled
   "1. No. 1" and "2. No. 1", but a puzzle page shows only its number and grade. So a solver who doesn't
   check the cover may read the other puzzle's hint. Should the earlier places pass over N?

### What was tried
- **Puzzles.** A separate solver read the text of 3,660: Nos. 1 to 1,000, 200 random numbers and 20 huge
  ones, at every grade. Each has just the answer's order, every line walks home, and its chain of
  reasoning is exactly as long as its grade says. No card that miscounts a class leaves out a word that
  plainly belongs to it. The slowest puzzle took 2 s.
- **Books.** 256 were compared with a separate model of NOTES.md, stubborn words included. They had every
  size and grade, and `--last` absent, or below, at and above the start. The 161 that were saved have the
  model's numbers, names, contents and hints, and their last page and answer sheet are the ones that
  `save` draws. The other 95 were rightly refused, and made no folder. The slowest took 7 s, with four
  running at once. All the cases in examples.jsonl and ticket.jsonl match.
- **Paper.** As Chromium measures the type on 1,168 different sheets of those books, none of it runs into
  a margin, out of a card or into other type. A book of eight that ends with a 19-digit number prints on
  10 and 8 pages, on both A4 and US Letter. No other browser was tried.
- **Options and files.** Malformed numbers and the largest one; folders with odd names or reached through
  a link; a file, folder or link in the way; six runs into one folder at once; a write cut short; and a
  full or closed output. Each either worked or gave a message and the right exit code, and no earlier
  file was damaged.
