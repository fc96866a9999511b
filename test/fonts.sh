#!/bin/sh
# Has a real browser measure the type on the sheets, as if the machine had only certain fonts.
set -eu

if ! command -v chromium > /dev/null || ! fc-list -q "DejaVu Serif"; then
  echo "this needs chromium and the DejaVu fonts" > "$SKIP_FILE"
  exit 0
fi

# Takes the start of the fonts' family names, and prints the faults that proofread.js finds.
proofread() {
  rm -rf fonts
  mkdir fonts
  fc-list -f '%{family[0]}|%{file}\n' | grep "^$1" | cut -d '|' -f 2 | while read -r file; do
    ln -sf "$file" fonts
  done

  echo "<fontconfig><dir>$PWD/fonts</dir><cachedir>$PWD/fonts</cachedir></fontconfig>" > fonts.conf
  {
    echo "<!doctype html><meta charset='utf-8'>"
    cat out/*
    echo "<script>"
    cat "$(dirname "$0")/proofread.js"
    echo "</script>"
  } > job.html
  FONTCONFIG_FILE=$PWD/fonts.conf timeout 120 chromium --headless --no-sandbox \
    --user-data-dir=profile --dump-dom job.html 2> /dev/null | grep -v '^<'
}

"$PROGRAM" save out --number 7 --grade hard > /dev/null
proofread DejaVu > report.txt
echo "2 sheets were read" | diff - report.txt
