# Notes

## Open questions
- The spec's translators sound as if they lose information ("turns anything round into a bird"), yet
  only one original may fit. So every confusion here runs both ways: whoever turns an egg into a
  goose also turns a goose into an egg. Nobody has to pick an original because it sounds like food.
- The spec doesn't say what counts as guessing. Here a step of reasoning looks at one remembered
  word, tries the orders of the two or three translators who could touch it, and uses what is
  already known. Anything more, such as supposing an order and testing it on other lines, is a guess.

## What must always hold
1. Exactly one order of the six translators fits the lines that the family remembers.
2. With that order, each printed line has exactly one original, and it's what Grandmother wrote.
3. I can find the order with a pencil, from the page alone, and never have to guess.
4. The grade tells me how long a chain of reasoning I'll need.
5. The restored recipe is one that I could cook, and it ends with a note from Grandmother.
6. The puzzle page doesn't give away the order, the dish or the note.
7. An answer sheet belongs to the puzzle with the same number and grade, whenever I print it.
