// Chooses a herd. Trios of rivals are drawn at random until one is about as hard as was asked for.
import random
import ./bout { Word }
import ./herd { Herd, beats_all }
import ./words

const source: Str = embed "rivals.txt"
const rival_words: List<Word> = words.read_words(source)

// The most letters that the player's word may have.
pub type Limit = Size where 4 <= it <= 6
pub type Odds = Size where it <= 1000

// How hard a herd should be. Of each thousand playable words, at most `odds` beat it, and at least
// half that many do.
pub data Terms { limit: Limit, shortest_rival: Size, longest_rival: Size, odds: Odds }

pub fn Terms.are_met_by(self, candidate: Herd) -> Bool {
  most = @odds * candidate.playable.size
  most / 2 <= candidate.winners.size * 1000 <= most
}

// About one trio in eight suits a daily herd, so it's very unlikely that this many in a row don't.
const most_draws = 250

// This herd stands in if no draw meets the terms. It's as hard as a daily one should be.
const reserve: List<Word> = ["GIANT", "THUMP", "BOULDER"]

// The same terms, seed and listed words always give the same herd. One more listed word can give
// another.
pub fn muster(terms: Terms, seed: Int, listed: [Word]) -> Herd {
  claim result.limit == terms.limit
  claim result.playable == listed.filter(word => word.size <= result.limit)
  claim every word in result.winners {
    listed.has(word) and word.size <= result.limit and beats_all(word, result.rivals)
  }

  claim terms.are_met_by(result) or result.rivals == reserve
  claim terminates
  claim never panics except [reserve_herd]

  pool = rival_words.filter(word => terms.shortest_rival <= word.size <= terms.longest_rival)
  var rng = random.new(seed)
  for _ in 0..most_draws {
    var rivals = rng.sample(pool, herd.size)
    rivals.sort_by(rival => rival.size)
    if Herd.of(rivals, terms.limit, listed) is some(candidate) and terms.are_met_by(candidate) {
      return candidate
    }
  }

  reserve_herd(terms.limit, listed)
}

// There are only three limits, and a test tries the built-in list at each.
pub fn reserve_herd(limit: Limit, listed: [Word]) -> Herd {
  Herd.of(reserve, limit, listed) else panic("too few listed words beat the reserve")
}

test "the reserve stands in when no draw can meet the terms, at every limit" {
  impossible = Terms { limit: each(4, 5, 6), shortest_rival: 7, longest_rival: 7, odds: 0 }
  expect muster(impossible, 1, words.original).rivals == ["GIANT", "THUMP", "BOULDER"]
}

test "the reserve stands in when there are too few rivals to draw from" {
  no_rivals = Terms { limit: 5, shortest_rival: 9, longest_rival: 9, odds: 20 }
  expect muster(no_rivals, 1, words.original).rivals == ["GIANT", "THUMP", "BOULDER"]
}
