# Notes

## What must always hold
1. Exactly one order of the six translators fits the lines that the family remembers.
2. With that order, each printed line has exactly one original, and it's what Grandmother wrote.
3. I can find the order with a pencil, from the page alone, and never have to guess.
4. The grade tells me how long a chain of reasoning I'll need.
5. The restored recipe is one that I could cook, and it ends with a note from Grandmother.
6. The puzzle page doesn't give away the order, the dish or the note.
7. A number and a grade always give the same puzzle page and answer sheet, whenever I print them, alone
   or in a book. The same start, size, grade and `--last`, if any, always give the same book, and one
   saved with `--last N` ends with No. N.
8. A card's sentence promises no change that the card leaves out. The card lists the swap of any two
   words that the sentence says are confused, and any swap that it names of a word that could reach that
   translator. If it says that anything of some class is miscounted, the card lists every word of that
   class that could reach it with a number.
9. The side that a word stands on, and a pair's place on its card, tell me nothing but how the words
   are spelled.
10. No book repeats a dish or a note, and each of its notes has a stubborn word.
11. Every hint is true, and no cover or hint states a dish, a note or a whole order.
12. Every sheet, alone or in a book, prints whole on one page of A4 or US Letter. It keeps its size if
    the browser adds no margins, and shrinks to fit any up to 15 mm. In Times, Liberation Serif or the
    DejaVu fonts, each row of type is as wide as it is in Times, and stays inside its margins and its
    box, and clear of other type and the geese.

A change to the recipes, the translators' words or the search renumbers the puzzles, and so breaks
rule 7.

## Other rules

### Puzzles
- A step of reasoning may use what's already known. Anything more than a step, such as supposing an order
  and testing it on other lines, is a guess.
- Joining facts up (A before B and B before C) doesn't count as a step. Nor does the grade allow for
  shortcuts, such as spotting that a hidden line must have been "Preheat the oven".
- The family remembers three or four of the method's eight lines, and never the note.
- In every line, at least one marked word or number differs from what she wrote, though the line may
  still read sensibly. Every translator gets something wrong.
- Every marked word of the note is garbled, and at least one is more than one card from home.
- Rule 6 hides the dish's title. A remembered line may name an ingredient, and so may a hint that quotes
  it. Reaching a note by a shortcut is solving it, and doesn't break that rule.
- The recipes give no oven heat or spoon size.
- The three grades of one number are unrelated puzzles. A random number is from 1 to 99,999.
- The search gives up after a million attempts, and the program then stops with a message and exit
  code 101. No number is known to need that many.

### Cards
- Every confusion runs both ways: whoever turns an egg into a goose also turns a goose into an egg.
- The cards stand in a random order. Each lists at most twelve entries, and only words that could come up
  in its recipe. It's the whole truth for its puzzle, though the same translator may have other words in
  another.
- A pair has its alphabetically earlier side on the left, and a card's pairs go by their left sides.
  Sides are compared as printed, letter by letter, with "a", "an" and "the" included. A space comes
  before any letter, and a word before a longer one that starts with it.
- Agnes's sentence is "Confuses eggs with buttons, and cooking with sewing." if her card lists that
  swap, and otherwise "Confuses cooking with sewing." Ivo's is "Cannot tell cooking from music."
- Lotte's sentence ends "anything hollow", unless a bagpipe, banjo, castanet, crown or piccolo could
  come up with a number. She leaves those alone, so then it ends "just these hollow things".
- Under rule 8, a figure of speech, such as Dorian's "kitchen work", names no swap.

### Commands and sheets
- `answer` and `hint` need both the number and the grade.
- `hint` prints one unwrapped line. Level 1, the default, gives each step's word with its line, repeats
  included. Level 2 has the answer's own words. A level other than 1, 2 or 3 gives exit code 2.
- `save` and `book` make their folder, and replace files of the same names. They print their report once
  both files are saved.
- A number too long for the space beside the geese is printed in smaller type.

### Books
- A book has 1 to 8 puzzles, and 8 by default. With no grade, the three have equal shares, and spare
  places go one each to the easier grades.
- Each place in turn takes the lowest number, from the start up and above the previous place's, whose
  puzzle at that grade has an unused dish and note, leaves enough pairings of dish and note to finish
  the book without a repeat, and has a stubborn word.
- With `--last N`, its dish and note count as used from the first place on. So the other places may
  differ from the ordinary book's, and in a mixed book one of them may be No. N at another grade.
- A marked word of the printed note is stubborn if it isn't a marked word, number aside, in the
  newspaper's version of a remembered line, no single card swaps it with her word, and it can't be
  followed home blind. To follow it blind, keep swapping it by the only unused card that can. That
  succeeds if there's never a choice of cards, and it's her word when none can.
- The files are named by start, size and grade, like geese-book-1-8-mixed-puzzles.html and
  geese-book-1-8-mixed-answers.html, and `--last N` adds -last-N after the grade. The report lists the
  contents, and so does the cover.
- The hints are grouped by level, and labeled by place, number and grade, as in "2. No. 1, medium".
  They're set in the largest type, up to about 10 points, that keeps them to one page.
- A refused book doesn't even make the folder. If `--last` isn't a puzzle number, or has no stubborn word
  at the last place's grade, the message names the option. In the second case it gives each grade that
  would do, easiest first, as in "try --grade easy or --grade medium", or says "no grade will do, so try
  another number".
