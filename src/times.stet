// The widths of the letters of Times, which Times New Roman and Liberation Serif share.

// In thousandths of the type size.
pub fn width(letter: Char, is_bold: Bool, is_italic: Bool) -> Int {
  widths(letter)[(if is_bold { 1 } else { 0 }) + (if is_italic { 2 } else { 0 })]
}

// Regular, bold, italic and bold italic. The last row is a guess, for signs that no sheet has yet.
table widths(letter: Char) -> [Int; 4] {
  'a'                      => [444, 500, 500, 500]
  'b' or 'd' or 'p' or 'q' => [500, 556, 500, 500]
  'c' or 'e'               => [444, 444, 444, 444]
  'f'                      => [333, 333, 278, 333]
  'g' or 'o' or '0'..='9'  => [500, 500, 500, 500]
  'h' or 'n' or 'u'        => [500, 556, 500, 556]
  'i' or 'l'               => [278, 278, 278, 278]
  'j' or 't'               => [278, 333, 278, 278]
  'k'                      => [500, 556, 444, 500]
  'm'                      => [778, 833, 722, 778]
  'r'                      => [333, 444, 389, 389]
  's'                      => [389, 389, 389, 389]
  'v' or 'y'               => [500, 500, 444, 444]
  'w'                      => [722, 722, 667, 667]
  'x'                      => [500, 500, 444, 500]
  'z'                      => [444, 444, 389, 389]
  'A' or 'V' or 'X'        => [722, 722, 611, 667]
  'B'                      => [667, 667, 611, 667]
  'C'                      => [667, 722, 667, 667]
  'D' or 'U'               => [722, 722, 722, 722]
  'E'                      => [611, 667, 611, 667]
  'F'                      => [556, 611, 611, 667]
  'G' or 'O' or 'Q'        => [722, 778, 722, 722]
  'H'                      => [722, 778, 722, 778]
  'I'                      => [333, 389, 333, 389]
  'J'                      => [389, 500, 444, 500]
  'K'                      => [722, 778, 667, 667]
  'L' or 'T' or 'Z'        => [611, 667, 556, 611]
  'M'                      => [889, 944, 833, 889]
  'N'                      => [722, 722, 667, 722]
  'P'                      => [556, 611, 611, 611]
  'R'                      => [667, 722, 611, 667]
  'S'                      => [556, 556, 500, 556]
  'W'                      => [944, 1000, 833, 889]
  'Y'                      => [722, 722, 556, 611]
  ' ' or '.' or ','        => [250, 250, 250, 250]
  ':'                      => [278, 333, 333, 333]
  '-' or '(' or ')' or '’' => [333, 333, 333, 333]
  '+' or '×'               => [564, 570, 675, 570]
  '“' or '”'               => [444, 500, 556, 500]
  '•'                      => [350, 350, 350, 350]
  '↔' or '→'               => [1000, 1000, 1000, 1000]
  else                     => [520, 520, 520, 520]
}
