// What the player has tried and won. The page saves this in the browser.
import json { Json }
import time
import ./bout { Word }
import ./herd { Charge }
import ./trail { Place, Stop, last_stop }

pub type Stars = Int where 1 <= it <= 3

// The player's dealings with one herd. It has stars once it's beaten.
pub data Record { tried: List<Word> = [], hints: Size = 0, stars: Stars? = none }
Record is Json

// A setback is a word that failed, or a hint.
pub table stars_after(setbacks: Int) -> Stars {
  0     => 3
  1..=2 => 2
  else  => 1
}

// The stars that the player has won here, or else would win with their next word.
pub fn Record.stars_in_reach(self) -> Stars {
  spec setbacks = @tried.size + @hints
  claim if @stars is some(won) { result == won }
  claim if @stars is none {
    (result == 3) == (setbacks == 0) and (result == 1) == (setbacks > 2)
  }

  @stars else stars_after(@tried.size + @hints)
}

// Whether `now` is `was` with this charge noted in it.
spec fn is_noted(charge: Charge, was: Record, now: Record) -> Bool {
  // Sending a word again costs nothing.
  now.tried == (if was.tried.has(charge.word) { was.tried } else { was.tried + [charge.word] })
    and now.hints == was.hints
    // Only a victory wins stars, and they never change afterward.
    and now.stars == (if charge.is_victory() { some(was.stars_in_reach()) } else { was.stars })
}

pub fn Record.note_charge(edit self, charge: Charge) {
  claim @tried.has(charge.word) and is_noted(charge, old self, self)

  if charge.is_victory() { @stars = @stars_in_reach() }
  if not @tried.has(charge.word) { @tried.push(charge.word) }
}

// Other files can change this only through the methods below.
pub type Progress { records: Map<Text, Record> = Map() }
  // Stars that were won are never lost or changed, by these methods or any that's added later.
  claim every method {
    every place: Place {
      if (old self).at(place).stars is some(won) { @at(place).stars == won }
    }
  }

pub Progress is Json

pub fn Progress.new() -> Progress {
  claim every place: Place { result.at(place) == Record {} }

  Progress {}
}

fn key(place: Place) -> Text {
  match place {
    :trail(stop) => "trail {stop}"
    :daily(day) => "daily {day}"
  }
}

proof fn keys_differ(a: Place, b: Place) {
  claim (key(a) == key(b)) == (a == b)

  match (a, b) {
    (:trail(x), :trail(y)) => distinct_ints_print_differently(x, y)
    (:daily(x), :daily(y)) => {
      time.date_text_round_trip(x, [])
      time.date_text_round_trip(y, [])
    }
    else => {}
  }
}

pub fn Progress.at(self, place: Place) -> Record { @records.get(key(place)) else Record {} }

pub fn Progress.note_charge(edit self, place: Place, charge: Charge) {
  claim is_noted(charge, (old self).at(place), @at(place))
  claim every other: Place { other == place or @at(other) == (old self).at(other) }

  prove every other: Place { other == place or key(other) != key(place) } by {
    keys_differ(other, place)
  }

  @records.get_or_insert(key(place), Record {}).note_charge(charge)
}

pub fn Progress.note_hint(edit self, place: Place) {
  spec was = (old self).at(place)
  claim @at(place).hints == was.hints + 1
  claim @at(place).tried == was.tried and @at(place).stars == was.stars
  claim every other: Place { other == place or @at(other) == (old self).at(other) }

  prove every other: Place { other == place or key(other) != key(place) } by {
    keys_differ(other, place)
  }

  @records.get_or_insert(key(place), Record {}).hints += 1
}

// The first stop that's still to be beaten, or the last if they all have been. The trail is open
// up to here.
pub fn Progress.frontier(self) -> Stop {
  for stop in 1..last_stop {
    if @at(:trail(stop)).stars is none { return stop }
  }

  last_stop
}

pub fn Progress.trail_stars(self) -> Int {
  var total = 0
  for stop in 1..=last_stop { total += @at(:trail(stop)).stars else 0 }
  total
}
