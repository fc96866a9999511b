#!/bin/sh
# Has a real browser measure the type on the sheets, as if the machine had only certain fonts.
set -eu

if ! command -v chromium > /dev/null || ! fc-list -q "DejaVu Serif" || ! fc-list -q "Liberation Serif"
then
  echo "this needs chromium, and the DejaVu and Liberation fonts" > "$SKIP_FILE"
  exit 0
fi

# Takes the start of the fonts' family names, and the narrowest and the widest that a row may be, as
# shares of its own width in that font. Fails if proofread.js finds a fault.
proofread() {
  echo "$1"
  rm -rf fonts
  mkdir fonts
  fc-list -f '%{family[0]}|%{file}\n' | grep "^$1" | cut -d '|' -f 2 | while read -r file; do
    ln -sf "$file" fonts
  done

  echo "<fontconfig><dir>$PWD/fonts</dir><cachedir>$PWD/fonts</cachedir></fontconfig>" > fonts.conf
  {
    echo "<!doctype html><meta charset='utf-8'>"
    cat out/*
    echo "<script>const narrowest = $2, widest = $3;"
    cat "$(dirname "$0")/proofread.js"
    echo "</script>"
  } > job.html
  FONTCONFIG_FILE=$PWD/fonts.conf timeout 120 chromium --headless --no-sandbox \
    --user-data-dir=profile --dump-dom job.html 2> /dev/null | grep -v '^<' > report.txt
  echo "38 sheets were read" | diff - report.txt
}

# Between them, these have every kind of sheet, every dish and translator, and the largest number.
"$PROGRAM" save out --number 7 --grade hard > /dev/null
"$PROGRAM" book out --from 1 > /dev/null
"$PROGRAM" book out --from 100 --grade medium --last 9223372036854775807 > /dev/null

# The sheets were designed for this font's widths, which are those of Times, so it keeps its shape.
proofread "Liberation Serif" 0.97 1.03

# These are wider. Condensed typefaces are about 0.6 as wide as their regular ones.
proofread DejaVu 0.6 1.2
proofread "DejaVu Sans" 0.6 1.2
