// What the player has tried and won. The page saves this in the browser.
import json { Json }
import ./bout { Word }
import ./herd { Charge }
import ./trail { Place, Stop, last_stop }

pub type Stars = Int where 1 <= it <= 3

// The player's dealings with one herd. It has stars once it's beaten.
pub data Record { tried: List<Word> = [], hints: Size = 0, stars: Stars? = none }
Record is Json

// A setback is a word that failed, or a hint.
pub table stars_after(setbacks: Int) -> Stars {
  0     => 3
  1..=2 => 2
  else  => 1
}

// The stars that the player has won here, or else would win with their next word.
pub fn Record.stars_in_reach(self) -> Stars { @stars else stars_after(@tried.size + @hints) }

pub fn Record.note_charge(edit self, charge: Charge) {
  claim @tried.has(charge.word) and @hints == old @hints

  // Only a victory wins stars, and they never change afterward.
  claim @stars == if charge.is_victory() { some(old @stars_in_reach()) } else { old @stars }

  // Sending a word again costs nothing.
  claim if old @tried.has(charge.word) { @tried == old @tried }

  if charge.is_victory() { @stars = @stars_in_reach() }
  if not @tried.has(charge.word) { @tried.push(charge.word) }
}

pub data Progress { records: Map<Text, Record> = Map() }
pub Progress is Json

fn key(place: Place) -> Text {
  match place {
    :trail(stop) => "trail {stop}"
    :daily(day) => "daily {day}"
  }
}

pub fn Progress.at(self, place: Place) -> Record { @records.get(key(place)) else Record {} }

pub fn Progress.note_charge(edit self, place: Place, charge: Charge) {
  @records.get_or_insert(key(place), Record {}).note_charge(charge)
}

pub fn Progress.note_hint(edit self, place: Place) {
  @records.get_or_insert(key(place), Record {}).hints += 1
}

// The first stop that's still to be beaten, or the last if they all have been. The trail is open
// up to here.
pub fn Progress.frontier(self) -> Stop {
  for stop in 1..last_stop {
    if @at(:trail(stop)).stars is none { return stop }
  }

  last_stop
}

pub fn Progress.trail_stars(self) -> Int {
  var total = 0
  for stop in 1..=last_stop { total += @at(:trail(stop)).stars else 0 }
  total
}
