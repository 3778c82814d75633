// How letters and shapes look, as SVG paths that the markup and the canvas share. The game draws
// its own capitals, since a font could give a round letter a diagonal or a straight one a curl.
import ./rules/shapes { Letter, Shape }

// Each letter is 14 units tall, and is centered on the origin.
pub table strokes(letter: Letter) -> Str {
  'A' => "M-5 7L0-7L5 7M-3.2 2.6H3.2"
  'B' => "M-4 7V-7H0A3.3 3.3 0 0 1 0-.4H-4H.8A3.7 3.7 0 0 1 .8 7Z"
  'C' => "M4.5-4.6A5.6 7 0 1 0 4.5 4.6"
  'D' => "M-4.5-7V7H-1.5A6.5 7 0 0 0-1.5-7Z"
  'E' => "M4-7H-4V7H4M-4 0H3"
  'F' => "M4-7H-3.5V7M-3.5 0H3"
  'G' => "M4.2-4.6A5.6 7 0 1 0 5.5.8H1"
  'H' => "M-4.5-7V7M4.5-7V7M-4.5 0H4.5"
  'I' => "M0-7V7M-3-7H3M-3 7H3"
  'J' => "M3.5-7V3.2A3.8 3.8 0 0 1-4.1 3.2"
  'K' => "M-4-7V7M4.5-7L-4 2M-1.2-1L4.5 7"
  'L' => "M-3.5-7V7H4.5"
  'M' => "M-5.3 7V-7L0 3L5.3-7V7"
  'N' => "M-4.5 7V-7L4.5 7V-7"
  'O' => "M0-7A5.8 7 0 0 0 0 7A5.8 7 0 0 0 0-7"
  'P' => "M-4 7V-7H.5A4 4 0 0 1 .5 1H-4"
  'Q' => "M0-7A5.8 7 0 0 0 0 7A5.8 7 0 0 0 0-7M1 2.5Q3 7 6.2 7.6"
  'R' => "M-4 7V-7H.5A3.8 3.8 0 0 1 .5.6H-4H0Q4 1 4.5 7"
  'S' => "M4-5C2.5-8-4-7.8-4-3.6C-4 .6 4.3-.8 4.3 3.5C4.3 8-3 8-4.4 4.6"
  'T' => "M-5-7H5M0-7V7"
  'U' => "M-4.5-7V2.5A4.5 4.5 0 0 0 4.5 2.5V-7"
  'V' => "M-5-7L0 7L5-7"
  'W' => "M-6.4-6.6L-3.4 7L0-3L3.4 7L6.4-6.6"
  'X' => "M-4.8-7L4.8 7M4.8-7L-4.8 7"
  'Y' => "M-5-7L0 .5L5-7M0 .5V7"
  'Z' => "M-4.5-7H4.5L-4.5 7H4.5"
}

// The stone that a letter is carved on, which fits in a box 40 units wide.
pub table outline(shape: Shape) -> Str {
  :round    => "M0-16.5A16.5 16.5 0 0 0 0 16.5A16.5 16.5 0 0 0 0-16.5Z"
  :straight => "M-12-14.5H12Q14.5-14.5 14.5-12V12Q14.5 14.5 12 14.5H-12Q-14.5 14.5-14.5 12V-12Q-14.5-14.5-12-14.5Z"
  :slanted  => "M-2-18.5Q0-20.5 2-18.5L18.5-2Q20.5 0 18.5 2L2 18.5Q0 20.5-2 18.5L-18.5 2Q-20.5 0-18.5-2Z"
}

pub table color(shape: Shape) -> Literal {
  :round    => "#6fd3f2"
  :straight => "#ffd15c"
  :slanted  => "#ff8fa3"
}

pub const ink = "#2b1a17"

test "each letter is drawn the way that its shape says" {
  for shape in Shape.all {
    for letter in shape.letters.bytes {
      path = strokes(Letter(letter))
      expect (path.has('A') or path.has('C') or path.has('Q')) == (shape == :round)
      expect path.has('L') == (shape == :slanted)
    }
  }
}
