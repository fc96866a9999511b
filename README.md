# Fold In Two Geese

This program makes pencil puzzles for you to print. Grandmother's recipe has been through six
translators, each with one dependable failing, and now it says to fold in two geese and apologize to the
oven. From the few lines that the family remembers, you work out the translators' order. Then you walk
the recipe home, and read the note that she wrote at the bottom. There are 8 dishes, 12 notes and 13
translators.

## Making a puzzle
Build the program with `stet build -o tmp/geese`. Then save a puzzle page and its answer sheet:

    $ tmp/geese save tmp/sheets --number 482
    Saved geese-482-easy-puzzle.svg
    Saved geese-482-easy-answer.svg

Open them in a browser, and print them on A4 or US Letter. The answer sheet has her dish in halftone
dots, the recipe, the note and the reasoning. The sheets look best in Times New Roman, Liberation Serif
or Times, and any wider font is narrowed to fit.

If you leave out `--number`, you get a random one. `--grade` is `easy` (the default), `medium` or `hard`,
for one, two or three steps of reasoning that have to build on one another. A step takes one remembered
word, and tries the orders of the two or three translators who could touch it.

`puzzle` and `answer` print the same things as text, with brackets around the words that can change:

    $ tmp/geese puzzle --number 482 | grep -A 4 NEWSPAPER
    IN THE NEWSPAPER
    1. [Apologize to] the [oven].
    2. [Pardon] [eight oars] of [butter] until pale.
       The family remembers: [Beat] [eight spoons] of [butter] until pale.
    3. [Accompany] the lot with [one goblet] of [hail].

There are three hints. The first lists the words to try, the second is the first step of the reasoning,
and the third says who came first:

    $ tmp/geese hint --number 482 --grade easy --level 3
    Fergus came first.

## Making a book
    $ tmp/geese book tmp/gift --from 2 --size 3 --grade medium
    1. No. 3, medium
    2. No. 6, medium
    3. No. 7, medium
    Saved geese-book-2-3-medium-puzzles.html
    Saved geese-book-2-3-medium-answers.html

This takes a few seconds. One file has the cover, the puzzles and a page of hints, and the other has the
answer sheets. Print each from a browser in one go. With no options, you get eight puzzles from a random
start, going from easy to hard.

A book is made of ordinary numbered puzzles. It passes over numbers that would repeat a dish or a note,
and those whose note has no *stubborn* word, one that the shortcuts in NOTES.md don't give away.

`--last N` ends the book with No. N, at the grade that the last place has anyway. It counts toward the
size, and may be below the start or far above it. Its note needs a stubborn word too, and about half of
all puzzles have none, so those are refused. The message names any grades that would do: No. 80 can't
end a book at hard, but `--last 80 --grade medium` works.

## Exit codes
The exit code is 2 for a wrong command line, a book that runs out of numbers or a `--last` that's
refused. It's 1 if the output couldn't be written.

## What is proved
These hold for every number and grade that gets a puzzle:
- The answer's order fits the remembered lines, and no other order does.
- The printed lines are her recipe, as that order garbles it. Walking a phrase home always gives back
  what was written, and no two lines come out as the same nonsense.
- You never have to guess. Each step of the answer takes one remembered phrase of the puzzle. Its
  suspects are exactly those who could touch that phrase, and there are at most three. What it
  concludes follows from that phrase and the facts that it cites, and those follow from earlier steps.
  So each fact holds in every order that fits, and together they leave just the answer's order.
- The chain of steps is no longer than the grade says.

It's also proved that making a puzzle always comes to an end. A check of the order, the lines and the
solution runs on every puzzle, and it's proved never to refuse what the search proposes. And `save`
and `book` write no file after they've begun their report, so a report that can't be printed costs you
no sheet.

These hold of the puzzles that are chosen for a book:
- There are as many as you asked for. If you gave `--last`, that number comes last. The other numbers
  rise, and none of them is below the start.
- No dish or note comes twice.
- Each is the puzzle that its number and grade give on their own, so all of the above holds of it. If
  you gave a grade, they all have it.
- Each note has a stubborn word, as the program judges it. That it judges rightly is only tested.

It's also proved that a refused book saves nothing and makes no folder, and that a `--last` is never
said to lack a stubborn word when the program can find one.

**Where the proofs stop.** They're about the puzzles as the program holds them, and they trust the code
that carries out a card's swaps and sums. They say nothing of the printed words or the sheets. So it's
only tested that a command passes on the options that you typed, and prints or saves the puzzles that
were made from them.

Nor is it proved that you get a puzzle or a book. The program would stop with a panic if the search ran
out of attempts, a recipe were mistyped or a count overflowed. (The largest in a recipe is 50.) And no
proof rules out that `book` tries numbers without end, or says too soon that they've run out.

## What is only tested
**The printed puzzle.** A second solver reads just the text of 75 puzzles, and has to get the same order
and grade, with no shorter chain. For 75 more, it checks each sentence of the answer against all 720
orders, and follows the note home. Other tests check that every line differs from hers, and that the page
doesn't print the dish's title or the note. Some notes can still be worked out without the order.

**The cards.** Cards of every translator are read back from the text and the sheet. A sentence mustn't
promise a swap or a miscount that its card leaves out, and the pairs must go by their spelling alone.
Which phrases are mere figures of speech was judged by hand, and so was which things are hollow, winged
or four-legged.

**Finding a puzzle, and keeping it.** Every recipe is set at every grade from five seeds, four of them
with a tenth of the allowed attempts, and generated numbers are tried too. The answers to Nos. 1 to 20
are pinned at every grade.

**Books.** That a book takes the lowest numbers that suit is tested on the owner's 13 books, and on 120
easy ones against a slow model. Its shares of the grades are checked at every size, and its files must
hold the very sheets that `save` draws. So that a book can be filled, every recipe must have a stubborn
word at every grade by No. 1,000, and leave enough others for a book that it ends. The rule for stubborn
words is tried on cards written by hand, and the advice for a refused `--last` on ten numbers.

**Hints.** They're compared with the printed answer for 45 puzzles. For 45 more they're searched for a
dish, a note or a whole order, and so is the cover. A page's number and grade must lead to just its own
hints, even if a book has that number twice.

**The sheets.** Tests read the sheets back, and check that they say what the text does, with just the
marked words in bold, and that each answer has its own dish's picture. The type must fit by the width that
the sheet gives each row, even with the longest lines, steps, hints and numbers.

**Fonts and printing.** Chromium measures 38 sheets in Liberation Serif, DejaVu Serif and DejaVu Sans. It
also prints sheets and books on A4 and US Letter with margins of up to 15 mm, and each sheet must be whole
on one page and no smaller than it has to be. These tests are skipped if Chromium, Python or the fonts
that they need are missing. No other browser has been tried. Nor have Times and Times New Roman, but
Liberation Serif is made to have their widths.

**The food.** The recipes are written by hand, and nobody has cooked them. Tests of them and their pictures
only check basics, such as that the oven is heated before anything is baked, and that no two dishes look
alike.
