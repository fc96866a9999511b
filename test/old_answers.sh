#!/bin/sh
# People keep printed puzzles and come back for the answer. The checksum is of the answers that the
# first release gave, so if this fails, mend the program and not the number.
set -eu

for grade in easy medium hard; do
  for number in $(seq 1 20); do
    "$PROGRAM" answer --number "$number" --grade $grade
  done
done > answers.txt

test "$(cksum < answers.txt)" = "3991870077 87789"
