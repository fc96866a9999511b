# Notes

## Open questions
None.

## What must always hold
1. Exactly one order of the six translators fits the lines that the family remembers.
2. With that order, each printed line has exactly one original, and it's what Grandmother wrote.
3. I can find the order with a pencil, from the page alone, and never have to guess.
4. The grade tells me how long a chain of reasoning I'll need.
5. The restored recipe is one that I could cook, and it ends with a note from Grandmother.
6. The puzzle page doesn't give away the order, the dish or the note.
7. An answer sheet belongs to the puzzle with the same number and grade, whenever I print it.
8. If a card's sentence says that one named word is confused with another, the card lists that swap.
   Nor does a sentence name any swap of a word that could reach that translator, unless the card
   lists it.
9. The side that a word stands on, and a pair's place on its card, tell me nothing but how the words
   are spelled.
10. If a card's sentence says that anything of some class is miscounted, the card leaves out no word
    of that class that could reach it with a number.
11. No book repeats a dish or a note, and each of its notes has a stubborn word.
12. Every hint is true, and no cover or hint states a dish, a note or a whole order.
13. The same start, size, grade and `--last`, if any, always give the same book, and each puzzle in it
    is the one that its number and grade have always given.
14. A book saved with `--last N` ends with No. N, and its page and answer sheet are the ones that `save`
    draws for that number and grade.
15. Every sheet prints whole on one page, with no type cut off or printed over, in Times, Liberation
    Serif or the DejaVu fonts.

## Other rules
- Every confusion runs both ways: whoever turns an egg into a goose also turns a goose into an egg.
- A step of reasoning takes one remembered word and at most three translators, and uses what's
  already known. Anything more, such as supposing an order and testing it on other lines, is a guess.
- Joining facts up (A before B and B before C) doesn't count as a step. Nor does the grade allow for
  shortcuts, such as spotting that a hidden line must have been "Preheat the oven".
- The family remembers three or four of the eight steps, and never the note.
- Every line has some nonsense in it: at least one marked word or number differs from what she wrote.
  The line may still read sensibly.
- Every translator gets something wrong.
- Every marked word of the note is garbled, and at least one is more than one card from home.
- Reaching a note by a shortcut is solving it, and doesn't break rule 6. Such puzzles keep their
  numbers, and only books pass them over or refuse them.
- Rule 6 hides the dish's title. A remembered line may name an ingredient, and so may a hint that
  quotes it.
- The recipes give no oven heat or spoon size.
- A card lists at most twelve entries, and only words that could come up in its recipe. It's the whole
  truth for its puzzle, though the same translator may have other words in another.
- Agnes's sentence is "Confuses eggs with buttons, and cooking with sewing." if her card lists that
  swap, and otherwise "Confuses cooking with sewing." Ivo's is "Cannot tell cooking from music."
- Dorian's "kitchen work" and "good manners", Edda's "through the wall", Hollis's "anything that
  pours" and Lotte's "Adds one" have marked words in them, but name no swap of those words.
- Lotte's sentence ends "anything hollow", unless a bagpipe, banjo, castanet, crown or piccolo could
  come up with a number. She leaves those alone, so then it ends "just these hollow things".
- A pair has its alphabetically earlier side on the left, and a card's pairs go by their left sides.
  Sides are compared as printed, letter by letter, with "a", "an" and "the" included. A space comes
  before any letter, and a word before a longer one that starts with it.
- The cards stand in a random order.
- The three grades of one number are unrelated puzzles. A random number is from 1 to 99,999.
- The search gives up after a million attempts, and the program then stops with a message and exit
  code 101. No number is known to need that many.
- A row of type is as wide in any font as it is in Times, so a wider font's letters are narrowed. It
  stays inside its margins and its box, and clear of other type and the geese.
- A number too long for the space beside the geese is printed in smaller type.
- `answer` needs both the number and the grade.
- `save` makes its folder, and replaces sheets of the same number and grade, which it names like
  geese-482-easy-puzzle.svg and geese-482-easy-answer.svg. It prints their names once both are saved.
- A saved sheet prints on one page of A4 or US Letter, and shrinks to fit any margins up to 15 mm. With
  no margins, it keeps its size.
- A change to the recipes, the translators' words or the search renumbers the puzzles, and so breaks
  rules 7 and 13 for sheets that are already printed.

### Books
- A book has 1 to 8 puzzles, and 8 by default. With a grade, all have it. Otherwise they go easy,
  medium, hard in equal shares, and spare places go one each to the easier grades.
- Each place in turn takes the lowest number, from the start up and above the previous place's, whose
  puzzle at that grade has an unused dish and note, leaves enough pairings of dish and note to finish
  the book without a repeat, and has a stubborn word.
- With `--last N`, the last place is No. N at that place's usual grade, wherever N is from the start.
  The other places are filled as above, with its dish and note counted as used. So they may differ from
  the ordinary book's, and in a mixed book one of them may be No. N at another grade.
- A chosen last puzzle needs a stubborn word, like any other in a book.
- A marked word of the printed note is stubborn if it isn't a marked word, number aside, in the
  newspaper's version of a remembered line, no single card swaps it with her word, and it can't be
  followed home blind. To follow it blind, keep swapping it by the only unused card that can. That
  succeeds if there's never a choice of cards, and it's her word when none can.
- `book` saves two HTML files, named by start, size and grade, like geese-book-1-8-mixed-puzzles.html
  and geese-book-1-8-mixed-answers.html. `--last N` adds -last-N after the grade. Folders, replacing and
  failures are as for `save`. It prints the contents and the names once both are saved.
- The puzzles' file has a cover with the contents, each puzzle page, and one page of hints, grouped by
  level and labeled by place, number and grade, as in "2. No. 1, medium". The answers' file has each
  answer sheet. Both print one sheet to a page, on A4 or US Letter. If the browser adds margins, the
  sheets shrink to fit.
- The hints are set in the largest type, up to about 10 points, that keeps them to one page.
- A size out of range, or running out of numbers, gives exit code 2 and doesn't even make the folder. So
  does a `--last` that isn't a puzzle number, or whose note has no stubborn word at the last place's
  grade, and then the message names the option.
- If an ending has no stubborn word, the message names each grade at which it has one, easiest first, as
  in "try --grade easy or --grade medium". If there's none, it says "no grade will do, so try another
  number".

### Hints
- `hint` needs both the number and the grade, and prints one unwrapped line. Level 1, the default, lists
  the remembered word that each step takes, with its line, repeats included. Level 2 is the first step,
  word for word, and level 3 names the first translator. Any other level gives exit code 2.
