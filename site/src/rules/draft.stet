// The word that the player is putting together. A slot can hold a shape in place of a letter, which
// lets them work out a plan in shapes and then look for a word that fits it.
import ./bout { Word }
import ./shapes { Letter, Shape, shape_of }

pub type Slot = letter(Letter) | blank(Shape)

// The shape of the stone that the page draws for this slot.
pub fn Slot.shape(self) -> Shape {
  claim if self is :letter(letter) { result.letters.has(letter) }
  claim if self is :blank(shape) { result == shape }

  match self {
    :letter(letter) => shape_of(letter)
    :blank(shape) => shape
  }
}

fn Slot.accepts(self, letter: Letter) -> Bool {
  self == :letter(letter) or self == :blank(shape_of(letter))
}

// The slot that a key of the keyboard stands for. The digits 1 to 3 are the shapes.
pub fn slot_for_key(key: Str) -> Slot? {
  [byte] = key.upper_ascii().into_bytes() else return none
  if byte is '1'..='3' { return :blank(Shape.all[byte - '1']) }
  :letter(try Letter.of(byte))
}

pub fn slots_of(word: Word) -> List<Slot> {
  claim result.size == word.size and every i, slot in result { slot == :letter(word[i]) }

  word.bytes.map(letter => :letter(letter))
}

// Returns none if there are no slots, or if one of them is still a shape.
pub fn spelled_by(slots: [Slot]) -> Word? {
  // The word that's sent is the one that the player sees.
  claim (result is none) == (slots.is_empty() or any slot in slots { slot is :blank(_) })
  claim if result is some(word) {
    word.size == slots.size and every i, slot in slots { slot == :letter(word[i]) }
  }

  var text = ""
  for slot in slots {
    :letter(letter) = slot else return none
    text.push(letter)
  }

  Word.of(text)
}

// What the page calls these stones in a sentence.
pub fn title_of(slots: [Slot]) -> Text { spelled_by(slots) else "Your horn" }

pub fn begins_with(word: Word, slots: [Slot]) -> Bool {
  claim result
    == (slots.size <= word.size and every i, slot in slots {
      match slot {
        :letter(letter) => word[i] == letter
        :blank(shape) => shape_of(word[i]) == shape
      }
    })

  if slots.size > word.size { return false }
  for i, slot in slots {
    if not slot.accepts(word[i]) { return false }
  }

  true
}

// The words that begin with these slots, shortest first, so that an exact fit leads the list.
pub fn matches(slots: [Slot], playable: [Word]) -> List<Word> {
  claim is_permutation(result, playable.filter(word => begins_with(word, slots)))
  claim every i in 1..result.size { result[i - 1].size <= result[i].size }

  var found = playable.filter(word => begins_with(word, slots))
  found.sort_by(word => word.size)
  found
}
