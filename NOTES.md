# Notes

## Open questions
The counts are from Nos. 1 to 1,000, at all three grades.
- **Should the note always need the order?** In 13% of puzzles it can be read without it, which
  strains rule 6. In No. 13, easy, a remembered line shows that "velvet" was "dough", and the other
  words are one card from home. In No. 2, medium, you can follow the only unused card that has each
  word until none does. The search could refuse such puzzles, but that breaks rule 7, unless they get
  a new series of numbers. For now they stay.
- **May a remembered line name the dish's main ingredient?** In 55% one does, as in "Slice six plums
  over the top." Rule 6 is taken to hide only the dish's title. Hiding more would also renumber them.
- **Should the page say that a card's list is the whole truth?** It says "only as the cards say", but
  Bertil, who turns "anything round" into a bird, leaves a bowl alone, and Kasimir leaves a goose.
  "Only as the cards list" would settle it, and change no answer. The owner's wording stays for now.
- **Should the recipes give an oven's heat and a spoon's size?** They give neither, so rule 5 relies
  on the cook. Adding them would change the lines of sheets that are already printed.

## What must always hold
1. Exactly one order of the six translators fits the lines that the family remembers.
2. With that order, each printed line has exactly one original, and it's what Grandmother wrote.
3. I can find the order with a pencil, from the page alone, and never have to guess.
4. The grade tells me how long a chain of reasoning I'll need.
5. The restored recipe is one that I could cook, and it ends with a note from Grandmother.
6. The puzzle page doesn't give away the order, the dish or the note.
7. An answer sheet belongs to the puzzle with the same number and grade, whenever I print it.
8. If a card's sentence says that one named word is confused with another, the card lists that swap.
9. The side that a word stands on, and a pair's place on its card, tell me nothing but how the words
   are spelled.
10. If a card's sentence says that anything of some class is miscounted, the card leaves out no word
    of that class that could reach it with a number.

## Other rules
- Every confusion runs both ways: whoever turns an egg into a goose also turns a goose into an egg.
- A step of reasoning takes one remembered word and at most three translators, and uses what's
  already known. Anything more, such as supposing an order and testing it on other lines, is a guess.
- Joining facts up (A before B and B before C) doesn't count as a step. Nor does the grade allow for
  shortcuts, such as spotting that a hidden line must have been "Preheat the oven".
- The family remembers three or four of the eight steps, and never the note.
- Every line has some nonsense in it, and every translator gets something wrong.
- Every marked word of the note is garbled, and at least one is more than one card from home.
- A card lists at most twelve entries, and only words that could come up in its recipe. It's the whole
  truth for its puzzle, though the same translator may have other words in another.
- Agnes's sentence is "Confuses eggs with buttons, and the kitchen with the sewing room." if her card
  lists that swap, and otherwise "Confuses the kitchen with the sewing room."
- Lotte's sentence ends "anything hollow", unless a bagpipe, banjo, castanet, crown or piccolo could
  come up with a number. She leaves those alone, so then it ends "just these hollow things".
- A pair has its alphabetically earlier side on the left, and a card's pairs go by their left sides.
  Sides are compared as printed, letter by letter, with "a", "an" and "the" included. A space comes
  before any letter, and a word before a longer one that starts with it.
- The cards stand in a random order.
- The three grades of one number are unrelated puzzles. A random number is from 1 to 99,999.
- The search gives up after a million attempts, and the program then stops with a message and exit
  code 101. No number is known to need that many.
- A number too long for the space beside the geese is printed in smaller type.
- `answer` needs both the number and the grade.
- `save` makes its folder, and replaces sheets of the same number and grade, which it names like
  geese-482-easy-puzzle.svg and geese-482-easy-answer.svg. It prints their names once both are saved.
- A change to the recipes, the translators' words or the search renumbers the puzzles, and so breaks
  rule 7 for sheets that are already printed.
