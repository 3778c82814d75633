// A herd that a player makes up for a friend. Its name is its rivals, as in PIZZA-TACO-CURRY.
import ./bout { Word }
import ./herd { Herd }
import ./words

pub const limit = 5

const shortest_rival = 3
const longest_rival = 7

// Only `Dare.named` can make one, so nobody is dared to beat a herd that can't be beaten. The
// original words decide that, so that a link does the same whatever words are added.
pub type Dare { pub readonly rivals: List<Word> }
  claim every rival in @rivals { 3 <= rival.size <= 7 }
  claim Herd.of(@rivals, limit, words.original) is not none

// Returns none if the name is malformed, or if its rivals don't make a herd.
pub fn Dare.named(name: Str) -> Dare? {
  [first, second, third] = name.upper_ascii().split('-').list() else return none
  rivals: List<Word> = [try rival_named(first), try rival_named(second), try rival_named(third)]
  if Herd.of(rivals, limit, words.original) is none { return none }
  Dare { rivals }
}

fn rival_named(name: Str) -> Word? {
  if shortest_rival <= name.size <= longest_rival { Word.of(name) } else { none }
}

pub fn Dare.name(self) -> Text { "{@rivals[0]}-{@rivals[1]}-{@rivals[2]}" }
