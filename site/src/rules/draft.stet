// The draft is the stones that the player has put in their slots. A blank stone has a shape and no
// letter, which lets them work out a plan in shapes and then look for a word that fits it.
import ./bout { Word }
import ./shapes { Letter, Shape, shape_of }

pub type Stone = letter(Letter) | blank(Shape)

// The shape that the page draws this stone in.
pub fn Stone.shape(self) -> Shape {
  claim if self is :letter(letter) { result.letters.has(letter) }
  claim if self is :blank(shape) { result == shape }

  match self {
    :letter(letter) => shape_of(letter)
    :blank(shape) => shape
  }
}

fn Stone.accepts(self, letter: Letter) -> Bool {
  self == :letter(letter) or self == :blank(shape_of(letter))
}

// The stone that a key of the keyboard stands for. The digits 1 to 3 are the shapes.
pub fn stone_for_key(key: Str) -> Stone? {
  [byte] = key.upper_ascii().into_bytes() else return none
  if byte is '1'..='3' { return :blank(Shape.all[byte - '1']) }
  :letter(try Letter.of(byte))
}

pub fn stones_of(word: Word) -> List<Stone> {
  claim result.size == word.size and every i, stone in result { stone == :letter(word[i]) }

  word.bytes.map(letter => :letter(letter))
}

// Returns none if there are no stones, or if one of them is blank.
pub fn spelled_by(stones: [Stone]) -> Word? {
  // The word that's sent is the one that the player sees.
  claim (result is none) == (stones.is_empty() or any stone in stones { stone is :blank(_) })
  claim if result is some(word) {
    word.size == stones.size and every i, stone in stones { stone == :letter(word[i]) }
  }

  var text = ""
  for stone in stones {
    :letter(letter) = stone else return none
    text.push(letter)
  }

  Word.of(text)
}

// What the page calls these stones in a sentence.
pub fn title_of(stones: [Stone]) -> Text { spelled_by(stones) else "Your horn" }

pub fn begins_with(word: Word, stones: [Stone]) -> Bool {
  claim result
    == (stones.size <= word.size and every i, stone in stones {
      match stone {
        :letter(letter) => word[i] == letter
        :blank(shape) => shape_of(word[i]) == shape
      }
    })

  if stones.size > word.size { return false }
  for i, stone in stones {
    if not stone.accepts(word[i]) { return false }
  }

  true
}

// The words that begin with these stones, shortest first, so that an exact fit leads the list.
pub fn matches(stones: [Stone], playable: [Word]) -> List<Word> {
  claim is_permutation(result, playable.filter(word => begins_with(word, stones)))
  claim every i in 1..result.size { result[i - 1].size <= result[i].size }

  var found = playable.filter(word => begins_with(word, stones))
  found.sort_by(word => word.size)
  found
}
