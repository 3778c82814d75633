// The places where a herd waits: the stops along the trail, one for each day, and any that a friend
// makes up.
import time { Date }
import ./bout { Word }
import ./dare { Dare }
import ./herd { Herd, beats_all }
import ./hints { hints_for }
import ./muster { Limit, Odds, Terms, muster, reserve_herd }
import ./words

pub table Land | title: Str {
  ferns        | "Fern Flats"
  canyon       | "Red Canyon"
  ash          | "Ash Fields"
  ridge        | "Starfall Ridge"
}

pub const stops_per_land = 6
pub const last_stop = 24

pub type Stop = Int where 1 <= it <= last_stop
pub type Place = trail(stop: Stop) | daily(day: Date) | friend(dared: Dare)

fn terms(limit: Limit, rivals: (Size, Size), odds: Odds) -> Terms {
  Terms { limit, shortest_rival: rivals.0, longest_rival: rivals.1, odds }
}

// Each land starts gently and gets harder. The last one returns to short words, against long
// rivals.
table terms_at(stop: Stop) -> Terms {
  1  => terms(4, (3, 3), 400)
  2  => terms(4, (3, 4), 250)
  3  => terms(4, (3, 4), 150)
  4  => terms(4, (4, 4), 100)
  5  => terms(4, (4, 5), 60)
  6  => terms(4, (4, 5), 35)
  7  => terms(5, (4, 5), 120)
  8  => terms(5, (4, 5), 80)
  9  => terms(5, (5, 5), 55)
  10 => terms(5, (5, 6), 40)
  11 => terms(5, (5, 6), 25)
  12 => terms(5, (5, 6), 15)
  13 => terms(6, (5, 6), 60)
  14 => terms(6, (5, 7), 40)
  15 => terms(6, (6, 6), 30)
  16 => terms(6, (6, 7), 20)
  17 => terms(6, (6, 7), 12)
  18 => terms(6, (7, 7), 8)
  19 => terms(4, (5, 6), 16)
  20 => terms(4, (5, 7), 8)
  21 => terms(5, (6, 7), 8)
  22 => terms(5, (7, 7), 4)
  23 => terms(6, (7, 7), 4)
  24 => terms(6, (7, 7), 2)
}

const daily_terms = terms(5, (5, 7), 20)

fn seed_on(day: Date) -> Int { day.year * 10_000 + day.month * 100 + day.day }

// The most letters that a word may have here.
pub fn Place.limit(self) -> Limit {
  match self {
    :trail(stop) => terms_at(stop).limit
    :daily(_) => daily_terms.limit
    :friend(_) => dare.limit
  }
}

// The herd that the page plays.
pub fn Place.herd(self) -> Herd {
  claim result.limit == @limit()
  claim plays_with(result, words.original, words.added)
  claim is_as_chosen(result, self, words.original)
  claim if self is :friend(dared) { result.rivals == dared.rivals and result.limit == 5 }

  // No stop, date or link can freeze the page, or leave it without a herd.
  claim terminates
  claim never panics except [reserve_herd]

  @herd_with(words.original, words.added)
}

// The herd takes just the listed words within its limit, from A to Z, whichever list they're on.
spec fn plays_with(found: Herd, original: [Word], added: [Word]) -> Bool {
  opaque

  is_permutation(found.playable, (original + added).filter(word => word.size <= found.limit))
    and (every i in 1..found.playable.size { found.playable[i - 1] <= found.playable[i] })
    // The brief's promise, about the lists themselves. A Herd has several winners.
    and every word in found.winners {
      (original + added).has(word) and word.size <= found.limit and beats_all(word, found.rivals)
    }
}

// Players have saved tries and hints against each herd, so the original words alone decide it.
spec fn is_as_chosen(found: Herd, place: Place, original: [Word]) -> Bool {
  opaque

  expected: Herd? = match place {
    :trail(stop) => muster(terms_at(stop), stop, original)
    :daily(day) => muster(daily_terms, seed_on(day), original)
    :friend(dared) => Herd.of(dared.rivals, 5, original)
  }

  expected is some(chosen)
    and found.rivals == chosen.rivals
    and hints_for(found) == hints_for(chosen)
}

// The lists are parameters so that these claims hold for any words that are added later.
fn Place.herd_with(self, original: [Word], added: [Word]) -> Herd {
  proved require if self is :friend(dared) { Herd.of(dared.rivals, 5, original) is not none }
  claim result.limit == @limit()
  claim plays_with(result, original, added)
  claim is_as_chosen(result, self, original)
  claim terminates
  claim never panics except [reserve_herd]

  chosen = match self {
    :trail(stop) => muster(terms_at(stop), stop, original)
    :daily(day) => muster(daily_terms, seed_on(day), original)
    :friend(dared) => Herd.of(dared.rivals, dare.limit, original) else panic("a dare can be won")
  }

  chosen.with_words(added)
}

pub fn Place.land(self) -> Land {
  match self {
    :trail(stop) => Land.all[(stop - 1) / stops_per_land]
    :daily(day) => Land.all[day.day % Land.all.size]
    :friend(_) => :ferns
  }
}

pub fn Place.title(self) -> Text {
  match self {
    :trail(stop) => "Herd {stop} of {last_stop}"
    :daily(day) => "Daily {day}"
    :friend(_) => "A friend's herd"
  }
}
