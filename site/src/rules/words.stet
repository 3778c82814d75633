// The built-in words, which are the only ones that a player can send.
import ./bout { Word }

const original_source: Str = embed "words.txt"
const added_source: Str = embed "added_words.txt"

// The herds are chosen with these words alone, so this list must never change.
pub const original: List<Word> = read_words(original_source)

// A new word goes here. It's played like any other, but has no say in which herd is where.
pub const added: List<Word> = read_words(added_source)

pub const all: List<Word> = (original + added).sorted()

pub fn read_words(text: Str) -> List<Word> {
  text.words().list().map(word => Word.of(word) else panic("a word has to be in capitals"))
}

test "no word is listed twice, and each has three to six letters" {
  expect all.size > 9000
  for i in 1..all.size { expect all[i - 1] < all[i] }
  expect all.all(word => 3 <= word.size <= 6)
}
