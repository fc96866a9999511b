#!/bin/sh
# The owner's books, through the built program. Like the answers, they must never change.
set -eu

{
  "$PROGRAM" book out --from 1
  "$PROGRAM" book out --from 21
  "$PROGRAM" book out --from 13 --size 5
  "$PROGRAM" book out --from 1 --last 482
  "$PROGRAM" book out --from 100 --size 4 --last 16
  "$PROGRAM" book out --from 1 --size 2 --last 60
  "$PROGRAM" book out --from 1 --size 1 --last 40
  "$PROGRAM" book out --from 1 --size 2 --last 1
  "$PROGRAM" book out --from 1 --size 2 --grade medium --last 9223372036854775807
  "$PROGRAM" book out --from 89 --grade easy
  "$PROGRAM" book out --from 1 --size 2 --grade easy --last 1
} > reports.txt

diff - reports.txt <<END
1. No. 1, easy
2. No. 2, easy
3. No. 3, easy
4. No. 8, medium
5. No. 14, medium
6. No. 21, medium
7. No. 26, hard
8. No. 235, hard
Saved geese-book-1-8-mixed-puzzles.html
Saved geese-book-1-8-mixed-answers.html
1. No. 26, easy
2. No. 27, easy
3. No. 32, easy
4. No. 47, medium
5. No. 57, medium
6. No. 60, medium
7. No. 63, hard
8. No. 85, hard
Saved geese-book-21-8-mixed-puzzles.html
Saved geese-book-21-8-mixed-answers.html
1. No. 18, easy
2. No. 26, easy
3. No. 46, medium
4. No. 47, medium
5. No. 63, hard
Saved geese-book-13-5-mixed-puzzles.html
Saved geese-book-13-5-mixed-answers.html
1. No. 1, easy
2. No. 2, easy
3. No. 3, easy
4. No. 8, medium
5. No. 14, medium
6. No. 21, medium
7. No. 26, hard
8. No. 482, hard
Saved geese-book-1-8-mixed-last-482-puzzles.html
Saved geese-book-1-8-mixed-last-482-answers.html
1. No. 103, easy
2. No. 104, easy
3. No. 105, medium
4. No. 16, hard
Saved geese-book-100-4-mixed-last-16-puzzles.html
Saved geese-book-100-4-mixed-last-16-answers.html
1. No. 1, easy
2. No. 60, medium
Saved geese-book-1-2-mixed-last-60-puzzles.html
Saved geese-book-1-2-mixed-last-60-answers.html
1. No. 40, easy
Saved geese-book-1-1-mixed-last-40-puzzles.html
Saved geese-book-1-1-mixed-last-40-answers.html
1. No. 1, easy
2. No. 1, medium
Saved geese-book-1-2-mixed-last-1-puzzles.html
Saved geese-book-1-2-mixed-last-1-answers.html
1. No. 1, medium
2. No. 9223372036854775807, medium
Saved geese-book-1-2-medium-last-9223372036854775807-puzzles.html
Saved geese-book-1-2-medium-last-9223372036854775807-answers.html
1. No. 89, easy
2. No. 94, easy
3. No. 104, easy
4. No. 107, easy
5. No. 114, easy
6. No. 116, easy
7. No. 148, easy
8. No. 150, easy
Saved geese-book-89-8-easy-puzzles.html
Saved geese-book-89-8-easy-answers.html
1. No. 2, easy
2. No. 1, easy
Saved geese-book-1-2-easy-last-1-puzzles.html
Saved geese-book-1-2-easy-last-1-answers.html
END

# Takes a file, and which of its sheets to print.
sheet() { awk -v wanted="$2" '/<svg/ { at++ } at == wanted { print; if (/<\/svg>/) exit }' "$1"; }

# The chosen ending's page and answer sheet are the ones that save draws.
"$PROGRAM" save out --number 16 --grade hard > /dev/null
for kind in puzzle answer; do
  sheet out/geese-16-hard-$kind.svg 1 > $kind.txt
  grep -q "No. 16, hard" $kind.txt
done

sheet out/geese-book-100-4-mixed-last-16-puzzles.html 5 | cmp - puzzle.txt
sheet out/geese-book-100-4-mixed-last-16-answers.html 4 | cmp - answer.txt

# A book that's refused doesn't even make its folder.
for wrong in "--from 1 --size 9" "--from 9223372036854775807 --size 2" \
  "--from 1 --last 0" "--from 1 --last 80"; do
  status=0
  "$PROGRAM" book refused $wrong 2> /dev/null || status=$?
  test $status = 2
  test ! -e refused
done
