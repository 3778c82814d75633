// The built-in words, which are the only ones that a player can send.
import ./bout { Word }

const source: Str = embed "words.txt"

pub const all: List<Word> = read_words(source)

pub fn read_words(text: Str) -> List<Word> {
  text.words().list().map(word => Word.of(word) else panic("a word has to be in capitals"))
}

test "the list is in order, with no word twice, and its words have three to six letters" {
  expect all.size > 9000
  for i in 1..all.size { expect all[i - 1] < all[i] }
  expect all.all(word => 3 <= word.size <= 6)
}
