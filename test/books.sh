#!/bin/sh
# The owner's books, through the built program. Like the answers, they must never change.
set -eu

{
  "$PROGRAM" book out --from 1
  "$PROGRAM" book out --from 21
  "$PROGRAM" book out --from 13 --size 5
} > reports.txt

diff - reports.txt <<END
1. No. 1, easy
2. No. 2, easy
3. No. 3, easy
4. No. 8, medium
5. No. 14, medium
6. No. 21, medium
7. No. 26, hard
8. No. 235, hard
Saved geese-book-1-8-mixed-puzzles.html
Saved geese-book-1-8-mixed-answers.html
1. No. 26, easy
2. No. 27, easy
3. No. 32, easy
4. No. 47, medium
5. No. 57, medium
6. No. 60, medium
7. No. 63, hard
8. No. 85, hard
Saved geese-book-21-8-mixed-puzzles.html
Saved geese-book-21-8-mixed-answers.html
1. No. 18, easy
2. No. 26, easy
3. No. 46, medium
4. No. 47, medium
5. No. 63, hard
Saved geese-book-13-5-mixed-puzzles.html
Saved geese-book-13-5-mixed-answers.html
END

# A book that's refused doesn't even make its folder.
for wrong in "--from 1 --size 9" "--from 9223372036854775807 --size 2"; do
  status=0
  "$PROGRAM" book refused $wrong 2> /dev/null || status=$?
  test $status = 2
  test ! -e refused
done
