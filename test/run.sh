#!/bin/sh
# Runs the built program, $PROGRAM, in an empty folder.
set -eu

largest=9223372036854775807
"$PROGRAM" puzzle --number $largest --grade hard | grep -q "No. $largest, hard"
"$PROGRAM" answer --number $largest --grade hard | grep -q "THE ORDER"

"$PROGRAM" save sheets --number $largest --grade hard > /dev/null
for kind in puzzle answer; do
  grep -q "No. $largest, hard" "sheets/geese-$largest-hard-$kind.svg"
  tail -n 1 "sheets/geese-$largest-hard-$kind.svg" | grep -q "</svg>"
done
