// Chooses a herd. Trios of rivals are drawn at random until one is about as hard as was asked for.
import random
import ./bout { Word }
import ./herd { Herd }
import ./words

const source: Str = embed "rivals.txt"
const rival_words: List<Word> = words.read_words(source)

// How hard a herd should be. Of each thousand playable words, at most `odds` beat it, and at least
// half that many do.
pub data Terms { limit: Size, shortest_rival: Size, longest_rival: Size, odds: Size }

pub fn Terms.are_met_by(self, candidate: Herd) -> Bool {
  most = @odds * candidate.playable.size
  most / 2 <= candidate.winners.size * 1000 <= most
}

// The same terms and seed always give the same herd. This doesn't return if no herd meets the
// terms, so the tests try all the terms that the game uses.
pub fn muster(terms: Terms, seed: Int) -> Herd {
  claim result.limit == terms.limit
  claim result.playable == words.all.filter(word => word.size <= terms.limit)

  pool = rival_words.filter(word => terms.shortest_rival <= word.size <= terms.longest_rival)
  var rng = random.new(seed)
  loop {
    var rivals = rng.sample(pool, herd.size)
    rivals.sort_by(rival => rival.size)
    if Herd.of(rivals, terms.limit, words.all) is some(candidate) and terms.are_met_by(candidate) {
      return candidate
    }
  }
}
