// How the page's address names a herd, as the value of `?herd=`.
import time { Date }
import ./dare { Dare }
import ./trail { Place, Stop }

// Two players' calendars can be this many days apart at the same moment.
const days_open_early = 2

pub fn name_of(place: Place) -> Text {
  match place {
    :trail(stop) => "{stop}"
    :daily(day) => "{day}"
    :friend(dared) => dared.name()
  }
}

// Returns none if there's no such herd, or if its date is too far ahead.
pub fn place_named(name: Str, today: Date) -> Place? {
  claim if name == "daily" { result == :daily(today) }
  claim if result is some(:daily(day)) { day.day_number() <= today.day_number() + 2 }

  if name == "daily" { return :daily(today) }
  if Date.parse(name) is some(day) {
    return if day.day_number() <= today.day_number() + days_open_early { :daily(day) } else { none }
  }

  if name.to_int() is some(number) { return :trail(try Stop.of(number)) }
  :friend(try Dare.named(name))
}

// A link or a reload never leads to another herd, however late it comes. It works two days early
// too, for a friend whose calendar is behind.
pub proof fn names_lead_back(place: Place, today: Date) {
  spec is_due = if place is :daily(day) { day.day_number() <= today.day_number() + 2 } else { true }
  claim if is_due { place_named(name_of(place), today) == place }
}
