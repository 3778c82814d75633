// What the player has tried and won. The page saves this in the browser.
import json { Json }
import ./bout { Word }
import ./dare
import ./herd { Charge }
import ./trail { Place, Stop, last_stop }

pub type Stars = Int where 1 <= it <= 3

// The player's dealings with one herd. It has stars once it's beaten.
pub data Record {
  tried: List<Word> = [],
  hints: Size = 0,
  has_paid_to_spar: Bool = false,
  stars: Stars? = none,
}

Record is Json

// Sparring is free up to this stop.
const last_free_stop = 3

// Elsewhere it counts as this many misses.
const sparring_price = 2

// A setback is a word that failed, a hint, or one of the misses that sparring counts as.
pub table stars_after(setbacks: Int) -> Stars {
  0     => 3
  1..=2 => 2
  else  => 1
}

// The stars that the player has won here, or else would win with their next word.
pub fn Record.stars_in_reach(self) -> Stars {
  spec setbacks = @tried.size + @hints + (if @has_paid_to_spar { 2 } else { 0 })
  claim if @stars is some(won) { result == won }
  claim if @stars is none {
    (result == 3) == (setbacks == 0) and (result == 1) == (setbacks > 2)
  }

  paid = if @has_paid_to_spar { sparring_price } else { 0 }
  @stars else stars_after(@tried.size + @hints + paid)
}

// Whether the player has been through this charge. A save that was edited, or made against another
// herd, can list a winning word and no stars. That word has to be sent again to win them.
pub fn Record.has_settled(self, charge: Charge) -> Bool {
  claim if result { @tried.has(charge.word) }
  claim if result and charge.is_victory() { @stars is not none }

  @tried.has(charge.word) and (@stars is not none or not charge.is_victory())
}

// Whether `now` is `was` with this charge noted in it.
spec fn is_noted(charge: Charge, was: Record, now: Record) -> Bool {
  // Sending a word again costs nothing.
  now.tried == (if was.tried.has(charge.word) { was.tried } else { was.tried + [charge.word] })
    and now.hints == was.hints
    and now.has_paid_to_spar == was.has_paid_to_spar
    // Only a victory wins stars, and they never change afterward.
    and now.stars == (if charge.is_victory() { some(was.stars_in_reach()) } else { was.stars })
}

pub fn Record.note_charge(edit self, charge: Charge) {
  claim is_noted(charge, old self, self)
  claim @has_settled(charge)

  if charge.is_victory() { @stars = @stars_in_reach() }
  if not @tried.has(charge.word) { @tried.push(charge.word) }
}

// Other files can change this only through the methods below.
pub type Progress { records: Map<Text, Record> = Map() }
  // Stars that were won are never lost or changed, by these methods or any that's added later.
  claim every method {
    every place: Place {
      if (old self).at(place).stars is some(won) { @at(place).stars == won }
    }
  }
  // Nobody is asked to pay for sparring twice at one herd, or where it was free.
  claim every method {
    every place: Place {
      if not (old self).must_pay_to_spar(place) { not @must_pay_to_spar(place) }
    }
  }

pub Progress is Json

pub fn Progress.new() -> Progress {
  claim every place: Place { result.at(place) == Record {} }

  Progress {}
}

// A save whose records haven't been read yet.
data Unread { records: Map<Text, json.RawJson> = Map() }
Unread is Json

// A damaged save is read one record at a time, so that the malformed ones are all that's lost.
pub fn read_save(text: Str) -> Progress? {
  if json.try_decode<Progress>(text) is some(whole) { return whole }
  unread = try json.try_decode<Unread>(text)
  var records = Map<Text, Record>()
  for name, raw in unread.records {
    if json.try_decode<Record>(raw.text()) is some(record) { records[name] = record }
  }

  Progress { records }
}

fn key(place: Place) -> Text {
  match place {
    :trail(stop) => "trail {stop}"
    :daily(day) => "daily {day}"
    :friend(dared) => "friend {dared.name()}"
  }
}

// No two places share a key, which is what keeps their records apart.
proof fn has_its_own_key(place: Place) {
  claim every other: Place { other == place or key(other) != key(place) } by {
    if place is :friend(one) and other is :friend(another) { dare.names_differ(one, another) }
  }
}

pub fn Progress.at(self, place: Place) -> Record { @records.get(key(place)) else Record {} }

pub fn Progress.note_charge(edit self, place: Place, charge: Charge) {
  claim is_noted(charge, (old self).at(place), @at(place))
  claim every other: Place { other == place or @at(other) == (old self).at(other) }

  // A friend's herd can be as easy as they like, so beating it mustn't open a stop.
  claim if place is :friend(_) { @frontier() == (old self).frontier() }

  proof has_its_own_key(place)
  @records.get_or_insert(key(place), Record {}).note_charge(charge)
}

pub fn Progress.note_hint(edit self, place: Place) {
  spec was = (old self).at(place)
  claim @at(place).hints == was.hints + 1
  claim @at(place).tried == was.tried and @at(place).stars == was.stars
  claim @at(place).has_paid_to_spar == was.has_paid_to_spar
  claim every other: Place { other == place or @at(other) == (old self).at(other) }

  proof has_its_own_key(place)
  @records.get_or_insert(key(place), Record {}).hints += 1
}

pub fn Progress.must_pay_to_spar(self, place: Place) -> Bool {
  spec is_free = place is :trail(1..=3) or @at(place).stars is not none
  claim result == not (is_free or @at(place).has_paid_to_spar)

  if place is :trail(stop) and stop <= last_free_stop { return false }
  record = @at(place)
  record.stars is none and not record.has_paid_to_spar
}

// Pays this herd's price, if there's one to pay, and returns whether there was.
pub fn Progress.pay_to_spar(edit self, place: Place) -> Bool {
  spec was = (old self).at(place)
  claim result == (old self).must_pay_to_spar(place) and not @must_pay_to_spar(place)
  claim @at(place).has_paid_to_spar == (result or was.has_paid_to_spar)
  claim every other: Place { other == place or @at(other) == (old self).at(other) }

  // Sparring adds no try, wins no stars and opens no herd.
  claim @at(place).tried == was.tried and @at(place).hints == was.hints
  claim every other: Place { @at(other).stars == (old self).at(other).stars }

  if not @must_pay_to_spar(place) { return false }
  proof has_its_own_key(place)
  @records.get_or_insert(key(place), Record {}).has_paid_to_spar = true
  true
}

fn Progress.is_beaten(self, stop: Stop) -> Bool { @at(:trail(stop)).stars is not none }

pub fn Progress.is_open(self, place: Place) -> Bool {
  claim result == match place {
    :trail(stop) => every earlier: Stop {
      earlier >= stop or @at(:trail(earlier)).stars is not none
    }
    :daily(_) | :friend(_) => true
  }

  match place {
    :trail(stop) => stop <= @frontier()
    :daily(_) | :friend(_) => true
  }
}

// The first stop that's still to be beaten, or the last if they all have been. The trail is open
// up to here.
pub fn Progress.frontier(self) -> Stop {
  claim every stop: Stop { stop >= result or @is_beaten(stop) }
  claim result == last_stop or not @is_beaten(result)

  for stop in 1..last_stop {
    if not @is_beaten(stop) { return stop }
  }

  last_stop
}

pub fn Progress.trail_stars(self) -> Int {
  var total = 0
  for stop in 1..=last_stop { total += @at(:trail(stop)).stars else 0 }
  total
}
