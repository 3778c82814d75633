// A herd that a player makes up for a friend. Its name is its rivals, as in PIZZA-TACO-CURRY.
import ./bout { Word }
import ./herd { Herd }
import ./words

pub const limit = 5

pub type Rival = Word where 3 <= it.size <= 7

// Only `Dare.named` can make one, so nobody is dared to beat a herd that can't be beaten. The
// original words decide that, so that a link does the same whatever words are added.
pub type Dare { pub readonly rivals: List<Word> }
  claim @rivals.size == 3 and every rival in @rivals { 3 <= rival.size <= 7 }
  claim Herd.of(@rivals, limit, words.original) is not none

// Returns none if the name is malformed, or if its rivals don't make a herd.
pub fn Dare.named(name: Str) -> Dare? {
  claim if result is some(dared) { dared.name() == name.upper_ascii() }

  // It's longer than any date or stop, so it can't be taken for one.
  claim if result is not none { name.size > 10 }
  claim never panics

  (first, second, third) = try rivals_in(name.upper_ascii())
  rivals: List<Word> = [first, second, third]
  if Herd.of(rivals, limit, words.original) is none { return none }
  Dare { rivals }
}

fn rivals_in(name: Str) -> (Rival, Rival, Rival)? {
  claim if result is some((first, second, third)) { name == "{first}-{second}-{third}" }

  (first, some(rest)) = name.cut('-') else return none
  (second, some(third)) = rest.cut('-') else return none
  (try Rival.of(first), try Rival.of(second), try Rival.of(third))
}

pub fn Dare.name(self) -> Text { "{@rivals[0]}-{@rivals[1]}-{@rivals[2]}" }

proof fn rivals_read_back(first: Rival, second: Rival, third: Rival) {
  claim rivals_in("{first}-{second}-{third}") == some((first, second, third))
}

// Any three rivals that make a herd can be named, in capitals or small letters.
pub proof fn is_named_by_its_rivals(name: Str, first: Rival, second: Rival, third: Rival) {
  require name.upper_ascii() == "{first}-{second}-{third}"
  claim (Dare.named(name) is none) == (Herd.of([first, second, third], 5, words.original) is none)
  claim if Dare.named(name) is some(dared) { dared.rivals == [first, second, third] }

  rivals_read_back(first, second, third)
}

pub proof fn reads_back(dared: Dare) {
  claim Dare.named(dared.name()) == dared

  is_named_by_its_rivals(dared.name(), dared.rivals[0], dared.rivals[1], dared.rivals[2])
}

// Each name stands for one herd, which is what keeps their records apart.
pub proof fn names_differ(one: Dare, other: Dare) {
  claim if one.name() == other.name() { one == other }

  rivals_read_back(one.rivals[0], one.rivals[1], one.rivals[2])
  rivals_read_back(other.rivals[0], other.rivals[1], other.rivals[2])
}
