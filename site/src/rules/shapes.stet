// The three shapes, which letter has which, and which shape beats which.

pub type Letter = u8 where 'A' <= it <= 'Z'

// The page shows each shape's `letters` to the player, as a row of the keyboard.
pub table Shape | letters: Str  | description: Str {
  round         | "BCDGJOPQRSU" | "has a curve"
  straight      | "EFHILT"      | "only upright and level lines"
  slanted       | "AKMNVWXYZ"   | "a diagonal, and no curve"
}

pub table shape_of(letter: Letter) -> Shape {
  'E' or 'F' or 'H' or 'I' or 'L' or 'T' => :straight
  'A' or 'K' or 'M' or 'N' or 'V' or 'W' or 'X' or 'Y' or 'Z' => :slanted
  else                                   => :round
}

// Every letter is displayed under exactly one shape, and that's the shape that it fights with.
claim every letter: Letter {
  every shape: Shape { shape.letters.has(letter) == (shape_of(letter) == shape) }
}

// The one shape that this one beats.
pub table Shape.prey(self) -> Shape {
  :round    => :straight
  :straight => :slanted
  :slanted  => :round
}

// No shape is a safe choice: of any two different shapes exactly one wins, and each can lose.
claim every a: Shape {
  every b: Shape { (a == b) or (a.prey() == b) != (b.prey() == a) }
}

claim every shape: Shape {
  shape.prey() != shape and any other: Shape { other.prey() == shape }
}

expect Shape.round.prey() == :straight
expect Shape.straight.prey() == :slanted
expect Shape.slanted.prey() == :round
