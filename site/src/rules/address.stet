// How the page's address names a herd, as the value of `?herd=`.
import time { Date }
import ./dare { Dare }
import ./progress { Progress }
import ./trail { Place, Stop }

// Two players' calendars can be this many days apart at the same moment.
const days_open_early = 2

pub fn name_of(place: Place) -> Text {
  match place {
    :trail(stop) => "{stop}"
    :daily(day) => "{day}"
    :friend(dared) => dared.name()
  }
}

// Returns none if there's no such herd, or if its date is too far ahead.
pub fn place_named(name: Str, today: Date) -> Place? {
  claim if name == "daily" { result == :daily(today) }
  claim if result is some(:daily(day)) { day.day_number() <= today.day_number() + 2 }

  // A friend's link leads to the same place on any day.
  claim every named: Dare { (result == :friend(named)) == (Dare.named(name) == named) }

  if name == "daily" { return :daily(today) }
  if Date.parse(name) is some(day) {
    return if day.day_number() <= today.day_number() + days_open_early { :daily(day) } else { none }
  }

  if Dare.named(name) is some(dared) { return :friend(dared) }
  :trail(try Stop.of(try name.to_int()))
}

// Where an address leads, and whether that's in place of a herd that it asked for.
pub data Arrival { place: Place, is_refused: Bool }

// `name` is none for the plain address.
pub fn arrive(name: Text?, today: Date, progress: Progress) -> Arrival {
  // Nobody is sent to another herd in silence, or told of a refusal that didn't happen.
  claim result.is_refused == (name is some(asked) and place_named(asked, today) != result.place)
  claim if name is some(asked) and place_named(asked, today) is some(place) {
    result.is_refused == not progress.is_open(place)
  }

  claim if name is none or result.is_refused { result.place == :trail(progress.frontier()) }

  if name is some(asked) and place_named(asked, today) is some(place) and progress.is_open(place) {
    return Arrival { place, is_refused: false }
  }

  Arrival { place: :trail(progress.frontier()), is_refused: name is not none }
}

// A link or a reload never leads to another herd, however late it comes. It works two days early
// too, for a friend whose calendar is behind.
pub proof fn names_lead_back(place: Place, today: Date) {
  spec is_due = if place is :daily(day) { day.day_number() <= today.day_number() + 2 } else { true }
  claim if is_due { place_named(name_of(place), today) == place }

  if place is :friend(dared) { dare.reads_back(dared) }
}
