// How long a text is on paper, in Helvetica or Arial. The program has its own, rougher widths, and
// these are what check them.

// A title is measured as a line of capitals, and a building's name as plain type. Anything else is
// measured as bold, which is never narrower.
pub type Lettering = capitals | plain | bold

// Widths are in thousandths of the font's size. These are from A to Z.
const capital_widths = [
  667, 667, 722, 722, 667, 611, 778, 722, 278, 500, 667, 556, 833, 722, 778, 667, 778, 722, 667,
  611, 722, 667, 944, 667, 667, 611,
]

const small_widths = [
  556, 556, 500, 556, 556, 278, 556, 556, 222, 222, 500, 222, 833, 556, 556, 556, 556, 333, 500,
  278, 556, 500, 722, 500, 500, 500,
]

const small_bold_widths = [
  556, 611, 556, 611, 556, 333, 611, 611, 278, 278, 556, 278, 889, 611, 611, 611, 611, 389, 556,
  333, 611, 556, 778, 556, 556, 500,
]

// A character that isn't listed gets a generous guess. Among capitals, that's the width of an A.
table letter_width(lettering: Lettering, letter: Char) -> Int {
  :capitals or :plain | 'A'..='Z'                => capital_widths[Int(letter) - 'A']
  :bold               | 'A'..='Z'                => capital_widths[Int(letter) - 'A'] + 56
  :plain              | 'a'..='z'                => small_widths[Int(letter) - 'a']
  :bold               | 'a'..='z'                => small_bold_widths[Int(letter) - 'a']
  :plain or :bold     | '0'..='9'                => 556
  :capitals           | ' '                      => 278
  :plain              | ' ' or '.' or ','        => 278
  :plain              | '-' or '(' or ')'        => 333
  :bold               | ' ' or '.' or '(' or ')' => 333
  :capitals           | _                        => 667
  :plain              | _                        => 1015
  :bold               | _                        => 1000
}

// The size and the result are in millimetres.
pub fn width(text: Str, lettering: Lettering, size: F64) -> F64 {
  F64(text.char_list().sum(letter => letter_width(lettering, letter))) * size / 1000.0
}
