#!/bin/sh
# Prints sheets and books from a real browser, and counts the pages. A sheet that ran over would add one.
set -eu

if ! command -v chromium > /dev/null; then
  echo "there's no chromium to print from" > "$SKIP_FILE"
  exit 0
fi

# Takes a file, and the settings that someone might choose in the print dialog.
pages() {
  job=job.${1##*.}
  sed "\$s|^|<style>@page { $2 }</style>|" "$1" > "$job"
  rm -f job.pdf
  timeout 120 chromium --headless --no-sandbox --user-data-dir=profile --no-pdf-header-footer \
    --print-to-pdf=job.pdf "$job" > /dev/null 2>&1
  grep -a -c '/Type /Page$' job.pdf
}

"$PROGRAM" book . --from 1 --size 2 > /dev/null
for settings in "size: A4" "size: letter" "size: letter; margin: 15mm"; do
  echo "$settings"
  test "$(pages geese-book-1-2-mixed-puzzles.html "$settings")" = 4
  test "$(pages geese-book-1-2-mixed-answers.html "$settings")" = 2
done

"$PROGRAM" save . --number 7 --grade hard > /dev/null
for settings in "size: letter; margin: 4mm" "size: letter; margin: 10mm"; do
  echo "$settings"
  test "$(pages geese-7-hard-puzzle.svg "$settings")" = 1
  test "$(pages geese-7-hard-answer.svg "$settings")" = 1
done
