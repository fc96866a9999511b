#!/bin/sh
# Prints every kind of file from a real browser, and reads where its sheets came out on the pages.
set -eu

if ! command -v chromium > /dev/null || ! command -v python3 > /dev/null; then
  echo "this needs chromium and python3" > "$SKIP_FILE"
  exit 0
fi

# Takes a file, its number of sheets, the paper, and the margins that someone might choose in the
# print dialog, as pages.py takes them. With none, the file's own setting stands.
print_file() {
  echo "$*"
  job=job.${1##*.} margins="margin: $4mm $5mm"
  if [ "$4 $5" = "0 0" ]; then margins=; fi
  sed "\$s|^|<style>@page { size: $3; $margins }</style>|" "$1" > "$job"
  rm -f job.pdf
  timeout 120 chromium --headless --no-sandbox --user-data-dir=profile --no-pdf-header-footer \
    --print-to-pdf=job.pdf "$job" > /dev/null 2>&1
  python3 "$(dirname "$0")/pages.py" job.pdf "$2" "$4" "$5"
}

"$PROGRAM" book . --from 1 --size 2 > /dev/null
"$PROGRAM" save . --number 7 --grade hard > /dev/null

# Either the width or the height can be the one that runs out, and sometimes only just.
for settings in "A4 0 0" "A4 15 15" "letter 0 0" "letter 4 4" "letter 10 10" "letter 15 15" \
  "letter 15 1"; do
  print_file geese-book-1-2-mixed-puzzles.html 4 $settings
  print_file geese-book-1-2-mixed-answers.html 2 $settings
  print_file geese-7-hard-puzzle.svg 1 $settings
  print_file geese-7-hard-answer.svg 1 $settings
done
